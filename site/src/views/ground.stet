// The lanes, trees and lamps that the houses stand among.
import ../gesture { Point }
import ../street { Street, column_name }
import ./house { spacing, translate }

// The room around the houses' own squares, for the letters and the numbers.
const margin = 16.0

// The picture is a square. These are where it begins and its size, in the units of its drawing.
pub const picture_start = -spacing / 2.0 - margin

pub fn picture_size(street: Street) -> F64 { F64(street.width) * spacing + 1.5 * margin }

pub fn view_box(street: Street) -> Text {
  "{picture_start} {picture_start} {picture_size(street)} {picture_size(street)}"
}

pub view Ground(street: Street) {
  far = F64(street.width - 1) * spacing

  <g aria-hidden="true">
    for line in 0..street.width {
      at = F64(line) * spacing
      <path class="lane" d="M0,{at} H{far} M{at},0 V{far}"/>
      <text x={at} y="-49">{column_name(line)}</text>
      <text x="-53" y={at + 8.0}>"{line + 1}"</text>
    }
    for row in 1..street.width {
      for column in 1..street.width {
        <g transform={translate(Point { x: F64(column) - 0.5, y: F64(row) - 0.5 })}>
          if (row + column) % 2 == 0 { <Lamp/> } else { <Tree/> }
        </g>
      }
    }
  </g>
}

view Lamp() {
  <circle class="glow" cy="-8" r="17"/>
  <circle class="glow" cy="-8" r="9"/>
  <path class="post" d="M0,-5 V11 M-3,11 H3 M-4,-12 L0,-15 L4,-12"/>
  <path class="flame" d="M-3.5,-11.5 H3.5 L2,-5 H-2 Z"/>
}

view Tree() {
  <path class="post" d="M0,0 V11"/>
  <g class="leaves">
    <circle cx="-6" cy="-1" r="7"/>
    <circle cx="6" cy="-1" r="7"/>
    <circle cy="-8" r="8"/>
  </g>
}
