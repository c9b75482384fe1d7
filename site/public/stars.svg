<svg xmlns="http://www.w3.org/2000/svg" width="700" height="560" fill="#dfe4ff">
  <circle cx="246" cy="315" r="0.7" opacity="0.45"/>
  <circle cx="410" cy="495" r="0.7" opacity="0.2"/>
  <circle cx="73" cy="25" r="0.9" opacity="0.45"/>
  <circle cx="301" cy="65" r="0.7" opacity="0.45"/>
  <circle cx="554" cy="373" r="0.9" opacity="0.2"/>
  <circle cx="113" cy="273" r="0.7" opacity="0.2"/>
  <circle cx="661" cy="271" r="0.9" opacity="0.2"/>
  <circle cx="173" cy="322" r="0.9" opacity="0.45"/>
  <circle cx="386" cy="93" r="1.2" opacity="0.3"/>
  <circle cx="692" cy="402" r="1.2" opacity="0.2"/>
  <circle cx="187" cy="258" r="0.9" opacity="0.3"/>
  <circle cx="96" cy="312" r="0.7" opacity="0.3"/>
  <circle cx="591" cy="324" r="1.2" opacity="0.2"/>
  <circle cx="428" cy="438" r="1.2" opacity="0.3"/>
  <circle cx="446" cy="467" r="0.7" opacity="0.2"/>
  <circle cx="317" cy="270" r="0.7" opacity="0.2"/>
  <circle cx="52" cy="478" r="1.2" opacity="0.3"/>
  <circle cx="536" cy="552" r="1.2" opacity="0.3"/>
  <circle cx="356" cy="153" r="1.2" opacity="0.2"/>
  <circle cx="73" cy="427" r="0.7" opacity="0.45"/>
  <circle cx="652" cy="456" r="0.9" opacity="0.2"/>
  <circle cx="369" cy="451" r="1.2" opacity="0.45"/>
  <circle cx="333" cy="208" r="0.9" opacity="0.2"/>
  <circle cx="68" cy="239" r="0.9" opacity="0.45"/>
  <circle cx="635" cy="248" r="0.7" opacity="0.3"/>
  <circle cx="186" cy="302" r="0.9" opacity="0.2"/>
  <circle cx="48" cy="370" r="1.2" opacity="0.2"/>
  <circle cx="297" cy="339" r="0.7" opacity="0.3"/>
  <circle cx="300" cy="334" r="0.7" opacity="0.45"/>
  <circle cx="425" cy="84" r="0.9" opacity="0.45"/>
</svg>
