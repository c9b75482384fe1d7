// What a press or a drag on the street means.
import ./board { Move }
import ./route { Route }
import ./street { Direction, House, Street }

// A point on the street, counted in houses. The middle of A1 is at (0, 0).
pub data Point { x: F64, y: F64 }

// How far a house reaches from its middle. Beyond that is the lane, which belongs to neither of its
// houses, so a drag that wobbles doesn't draw and erase over and over.
const reach = 0.36

pub fn middle_of(house: House) -> Point { Point { x: F64(house.column), y: F64(house.row) } }

pub fn Point.toward(self, other: Point, share: F64) -> Point {
  Point { x: @x + (other.x - @x) * share, y: @y + (other.y - @y) * share }
}

pub fn Point.is_within(self, distance: F64, other: Point) -> Bool {
  (@x - other.x).abs() <= distance and (@y - other.y).abs() <= distance
}

pub fn nearest_house(street: Street, point: Point) -> House? {
  street.house_at(try point.y.round().to_int(), try point.x.round().to_int())
}

pub fn house_under(street: Street, point: Point) -> House? {
  house = try nearest_house(street, point)
  if point.is_within(reach, middle_of(house)) { house } else { none }
}

// The houses that a drag passes on its way to `to`, which a quick hand may have skipped over. There
// are none if it has cut a corner, since nothing says which way round was meant.
pub fn houses_passed(from: House, to: House) -> List<House> {
  if not from.is_in_line_with(to) { return [] }
  (rows, columns) = (to.row - from.row, to.column - from.column)
  count = (rows + columns).abs()
  List.filled_by(count, i => House {
    row: from.row + rows * (i + 1) / count,
    column: from.column + columns * (i + 1) / count,
  })
}

// Going against an arrow rubs it out, so that backing up takes a slip back.
pub fn step_move(route: Route, from: House, to: House) -> Move {
  if route.next(to) == from { :rub_out(:step(to, from)) } else { :write(:step(from, to)) }
}

// A tap rubs out an arrow, or changes a house's mark.
pub fn tap_move(street: Street, route: Route, point: Point) -> Move? {
  for from in street.houses() {
    to = route.next(from) else continue
    if point.is_within(0.18, middle_of(from).toward(middle_of(to), 0.5)) {
      return :rub_out(:step(from, to))
    }
  }

  next_mark(route, try house_under(street, point))
}

// A house on the route keeps its mark, so that picking it out never cuts the route.
pub fn next_mark(route: Route, house: House) -> Move? {
  if route.next(house) is not none or route.previous(house) is not none { return none }
  match route.visit(house) {
    :unknown => :write(:visited(house))
    :visited => :write(:skipped(house))
    :skipped => :rub_out(:skipped(house))
  }
}
