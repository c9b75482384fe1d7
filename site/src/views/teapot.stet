import ../street { Grade }

pub table grade_name(grade: Grade) -> Str {
  1    => "Tin"
  2    => "Clay"
  3    => "Enamel"
  4    => "Willow"
  5    => "Rose"
  6    => "Imperial"
  else => "Gold"
}

const handle = "M26,-10 C50,-20 52,18 24,20"
pub const sparkle = "M0,-9 Q1,-1 9,0 Q1,1 0,9 Q-1,1 -9,0 Q-1,-1 0,-9 Z"

// A pot that's 100 units wide, around the origin. Each grade is a little grander than the last.
pub view Teapot(grade: Grade) {
  <g class="teapot grade-{grade}">
    <path class="handle-edge" d={handle}/>
    <path class="handle" d={handle}/>
    <path d="M-24,20 C-40,16 -36,-4 -49,-16 L-41,-18 C-32,-12 -34,-2 -24,-4 Z"/>
    if grade >= 3 {
      <path class.gilt={grade >= 4} d="M-16,30 L-21,38 H21 L16,30 Z"/>
    }
    if grade >= 6 {
      <path class="gilt" d="M-7,-27 L-10,-41 L-4,-36 L0,-44 L4,-36 L10,-41 L7,-27 Z"/>
    } else if grade >= 2 {
      <circle class.gilt={grade >= 4} cy="-32" r="4.5"/>
    }
    <path
      class.gilt={grade >= 5}
      d="M-19,-20 Q0,-36 19,-20 Z"
      transform={if grade == 1 { "rotate(-9 -19 -20)" }}
    />
    <path d="M-20,-20 C-36,-10 -36,22 -18,32 H18 C36,22 36,-10 20,-20 Z"/>
    if grade == 1 {
      <path class="dent" d="M30,-2 L22,2 L26,7 L21,12"/>
    } else {
      <path class="shine" d="M-20,-8 Q-26,3 -23,14"/>
    }
    if grade >= 5 {
      <path class="sparkle" d={sparkle} transform="translate(34 -30)"/>
    }
    if grade >= 7 {
      <path class="sparkle" d={sparkle} transform="translate(-31 -33) scale(0.8)"/>
    }
    <text y="20">"{grade}"</text>
  </g>
}

pub view TeapotIcon(grade: Grade) {
  <svg class="icon" viewBox="-52 -52 104 100" aria-hidden="true"><Teapot grade={grade}/></svg>
}
