// The thief stands on the origin, with one hand held up like a waiter's. `swing` moves his legs,
// from -1 to 1.
pub view Thief(swing: F64 = 0.0) {
  <g class="thief">
    <path class="leg" d="M-3,-18 L{-4.0 + 8.0 * swing},-1 h5"/>
    <path class="leg" d="M3,-18 L{4.0 - 8.0 * swing},-1 h5"/>
    <path class="cape" d="M-5,-41 Q-20,-30 {-19.0 - 3.0 * swing.abs()},-11 Q-10,-16 -3,-14 Z"/>
    <path class="arm" d="M6,-37 Q20,-35 26,-49"/>
    <path class="glove" d="M21,-51 H33"/>
    <rect class="jersey" x="-9" y="-42" width="18" height="26" rx="7"/>
    <path class="stripes" d="M-8,-35.5 H8 M-9,-29 H9 M-8,-22.5 H8"/>
    <circle class="face" cy="-50" r="10"/>
    <path
      class="mask"
      d="M-10.5,-55 H10.5 V-49.5 Q5,-47 1,-50 Q-4,-47 -10.5,-49.5 L-15,-47 L-14,-55 Z"
    />
    <circle class="eye" cx="-2.6" cy="-52" r="1.7"/>
    <circle class="eye" cx="5.4" cy="-52" r="1.7"/>
    <path class="mustache" d="M1.5,-45.5 q-3,2.6 -6,-0.4 M1.5,-45.5 q3,2.6 6,-0.4"/>
    <g transform="rotate(-8 0 -57)">
      <path class="hat" d="M-14,-56 V-59 H-8 L-9.5,-76 H9.5 L8,-59 H14 V-56 Z"/>
      <path class="band" d="M-8,-61.5 H8"/>
    </g>
  </g>
}
