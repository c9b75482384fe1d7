// The houses, where they stand, and a grid that holds one value for each.

import json { Json }

pub const max_width = 6
pub const house_count = max_width * max_width

pub type Width = Int where 4 <= it <= max_width
pub type Line = Int where 0 <= it < max_width
pub type Grade = Int where 1 <= it <= max_width + 1

pub data House is Json { row: Line, column: Line }

// Houses are named as on a town plan, so B3 is in the second column and the third row.
pub fn House.name(self) -> Text { "{column_name(@column)}{@row + 1}" }

pub fn column_name(column: Line) -> Str { "ABCDEF"[column..column + 1] }

pub fn House.distance_to(self, other: House) -> Int {
  (@row - other.row).abs() + (@column - other.column).abs()
}

pub fn House.is_beside(self, other: House) -> Bool {
  claim result
    == ((@row == other.row and (@column == other.column + 1 or other.column == @column + 1))
      or (@column == other.column and (@row == other.row + 1 or other.row == @row + 1)))

  @distance_to(other) == 1
}

// Whether these are two different houses in one row or one column.
pub fn House.is_in_line_with(self, other: House) -> Bool {
  claim result == (self != other and (@row == other.row or @column == other.column))

  (@row == other.row) != (@column == other.column)
}

pub proof fn fits_in_a_street(houses: [House]) {
  require houses.all_distinct(house => house)
  claim houses.size <= house_count

  pigeonhole_in_range(houses, house => house.row * max_width + house.column, 0, house_count)
}

pub table Direction | rows: Int | columns: Int {
  north             | -1        | 0
  east              | 0         | 1
  south             | 1         | 0
  west              | 0         | -1
}

// A square of houses.
pub data Street { width: Width }

// There's one more grade than a row has houses. With no grade to spare, both maps would add up to
// the same total, and so no pot could ever have been improved.
pub fn Street.top_grade(self) -> Grade { @width + 1 }

pub fn Street.grades(self) -> List<Grade> {
  claim every grade: Grade { result.has(grade) == (grade <= @top_grade()) }
  claim result.all_distinct(grade => grade)

  var grades = List<Grade>()
  for grade in 1..=@top_grade() { grades.push(grade) }

  grades
}

pub fn Street.has(self, house: House) -> Bool { house.row < @width and house.column < @width }

pub fn Street.house_at(self, row: Int, column: Int) -> House? {
  if 0 <= row < @width and 0 <= column < @width { House { row, column } } else { none }
}

pub fn Street.next_door(self, house: House, direction: Direction) -> House? {
  @house_at(house.row + direction.rows, house.column + direction.columns)
}

// The houses in reading order.
pub fn Street.houses(self) -> List<House> {
  claim every house: House { result.has(house) == @has(house) }
  claim result.size <= house_count

  var houses = List<House>()
  for row in 0..@width {
    invariant houses.size <= row * max_width

    for column in 0..@width {
      invariant houses.size <= row * max_width + column

      houses.push(House { row, column })
    }
  }

  houses
}

pub fn Street.neighbors(self, house: House) -> List<House> {
  claim every other: House {
    result.has(other) == (@has(other) and house.is_beside(other))
  }

  claim result.all_distinct(other => other)

  Direction.all.filter_map(direction => @next_door(house, direction))
}

// A grid has room for the widest street, so that any house is a valid place in it.
pub type Grid<T> { cells: List<T> }
  claim @cells.size == max_width * max_width

pub fn Grid.filled<T: Copy>(value: T) -> Grid<T> {
  Grid { cells: List.filled(max_width * max_width, value) }
}

pub fn Grid.at(self, house: House) -> read T { @cells[house.row * max_width + house.column] }

pub fn Grid.set(edit self, house: House, take value: T) {
  @cells[house.row * max_width + house.column] = value
}

pub proof fn grids_are_equal<T>(a: Grid<T>, b: Grid<T>) {
  require every house: House { identical(a.at(house), b.at(house)) }
  claim identical(a, b)

  prove every cell in 0..a.cells.size { identical(a.cells[cell], b.cells[cell]) } by {
    house = House { row: cell / max_width, column: cell % max_width }
    prove identical(a.at(house), b.at(house))
  }
}
