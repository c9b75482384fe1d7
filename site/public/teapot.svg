<svg xmlns="http://www.w3.org/2000/svg" viewBox="-52 -52 104 104">
  <g fill="#f7cb4d" stroke="#2b2438" stroke-width="3" stroke-linejoin="round">
    <path d="M26,-10 C50,-20 52,18 24,20" fill="none" stroke="#d9a520" stroke-width="8"/>
    <path d="M-24,20 C-40,16 -36,-4 -49,-16 L-41,-18 C-32,-12 -34,-2 -24,-4 Z"/>
    <circle cy="-32" r="5"/>
    <path d="M-19,-20 Q0,-36 19,-20 Z"/>
    <path d="M-20,-20 C-36,-10 -36,22 -18,32 H18 C36,22 36,-10 20,-20 Z"/>
  </g>
  <path d="M-32,-4 H32 V14 Q16,20 0,12 Q-16,20 -32,14 Z" fill="#2b2438"/>
  <g fill="#fff"><circle cx="-13" cy="5" r="5"/><circle cx="13" cy="5" r="5"/></g>
</svg>
