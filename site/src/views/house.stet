// The pieces that the street is drawn from. Houses are 100 units apart.
import ../gesture { Point, middle_of }
import ../route { Visit }
import ../street { Grade, House }

pub const spacing = 100.0

pub fn translate(point: Point) -> Text {
  "translate({(point.x * spacing).to_fixed(1)} {(point.y * spacing).to_fixed(1)})"
}

const roofs = [
  "M-36,-11 L0,-37 L36,-11 Z",
  "M-35,-11 L-22,-32 H22 L35,-11 Z",
  "M-34,-11 L-27,-26 L0,-36 L27,-26 L34,-11 Z",
]

// A house around the origin, with `children` on its front wall.
pub view Cottage(house: House, visit: Visit, children: view()) {
  // These only have to look as if they followed no pattern.
  roof = (house.row * 5 + house.column * house.column + house.row * house.column) % roofs.size
  paint = (house.row * 3 + house.column * 5 + house.row / 2) % 4

  <g class="cottage {visit.name} paint-{paint}">
    <ellipse class="shadow" cy="29" rx="37" ry="5"/>
    <rect
      class="chimney"
      x={if paint % 2 == 0 { 14 } else { -23 }}
      y="-37"
      width="9"
      height="18"
      rx="1"
    />
    <rect class="wall" x="-31" y="-13" width="62" height="42" rx="2"/>
    <path class="roof" d={roofs[roof]}/>
    match visit {
      :visited => <path class="hat" d="M-9,-15 V-18 H-5.5 L-6.5,-29 H6.5 L5.5,-18 H9 V-15 Z"/>
      :skipped => <text class="snore" x="-9" y="-16">
        "z" <tspan dy="-4">"z"</tspan> <tspan dy="-4">"z"</tspan>
      </text>
      :unknown => <circle class="attic" cy="-21" r="3.5"/>
    }
    children()
  </g>
}

// The left window shows the grade on the Before map, and the right one the grade on the After map.
pub view Windows(before: Grade?, after: Grade?) {
  <Pane grade={before} x={-14.5}/>
  <Pane grade={after} x={14.5}/>
  <path class="then" d="M-1.6,4.5 L2.2,8.5 L-1.6,12.5 Z"/>
}

view Pane(grade: Grade?, x: F64) {
  <g class="pane grade-{grade else 0}" transform="translate({x} 8.5)">
    <rect x="-11.5" y="-15" width="23" height="30" rx="3"/>
    if grade is some(written) { <text y="8.5">"{written}"</text> }
  </g>
}

// The road that the thief took from one house to the next, which goes underneath them.
pub view Road(from: House, to: House, ...line) {
  (start, end) = (middle_of(from), middle_of(to))

  <line
    x1={start.x * spacing}
    y1={start.y * spacing}
    x2={end.x * spacing}
    y2={end.y * spacing}
    ...
  />
}

pub view Arrowhead(from: House, to: House, ...path) {
  <path d="M-8,-12 L11,0 L-8,12 L-4,0 Z" transform={along_lane(from, to)} .../>
}

// A line that sets out from a house, and ends in a cross. It keeps to the right of its lane, and
// further over if it has to pass an arrow.
pub view StruckStep(from: House, to: House, passes_arrow: Bool = false) {
  <g class="struck-step" transform={along_lane(from, to)}>
    <path
      d="M-24,0 H5 M-1,-6 L11,6 M-1,6 L11,-6"
      transform="translate(0 {if passes_arrow { 22 } else { 10 }})"
    />
  </g>
}

// Puts the origin halfway between two houses, facing the second.
fn along_lane(from: House, to: House) -> Text {
  degrees = if from.row == to.row {
    90 - 90 * (to.column - from.column)
  } else {
    90 * (to.row - from.row)
  }

  "{translate(middle_of(from).toward(middle_of(to), 0.5))} rotate({degrees})"
}
