// A puzzle, a night's work that was checked by hand, and short ways to write others.
import ./heist { Heist, Time }
import ./setter { set_puzzle }
import ./sheet { Place, Sheet }
import ./street { Grade, Grid, House, Street }

pub const small_street = Street { width: 4 }

// Mews case 1, which the page opens with.
pub const first_case = set_puzzle(:mews, 1)

// D1, D3 and A2 are visited, and yet end the night with the grade that they began with.
pub const sample_before = "2134 4312 1523 3451"
pub const sample_after = "5324 4235 1543 3451"
pub const sample_round = "A1 B1 C1 D1 D2 D3 C3 C2 B2 A2"

pub fn sample_heist() -> Heist {
  heist_of(sample_before, sample_after, sample_round) else panic("the sample keeps the rules")
}

pub fn heist_of(before: Str, after: Str, round: Str) -> Heist? {
  Heist.of(small_street, full_map(before), full_map(after), houses(round))
}

pub fn at(name: Str) -> House {
  House { row: Int(name[1] - '1'), column: Int(name[0] - 'A') }
}

pub fn houses(names: Str) -> List<House> { names.words().list().map(name => at(name)) }

// Rows are separated by spaces, and a dot is a blank.
pub fn partial_map(rows: Str) -> Grid<Grade?> {
  var map = Grid<Grade?>.filled(none)
  for row, digits in rows.words().list() {
    for column, digit in digits.bytes {
      if digit != '.' { map.set(House { row, column }, Int(digit - '0')) }
    }
  }

  map
}

fn full_map(rows: Str) -> Grid<Grade> {
  written = partial_map(rows)
  var map = Grid<Grade>.filled(1)
  for house in small_street.houses() {
    map.set(house, written.at(house) else panic("the map is full"))
  }

  map
}

// A sheet with these maps, and with a line drawn through each list of houses.
pub fn sheet_of(before: Str = "", after: Str = "", lines: [Str] = []) -> Sheet {
  var sheet = Sheet { street: small_street, before: partial_map(before), after: partial_map(after) }
  for line in lines {
    stops = houses(line)
    for stop in 1..stops.size { sheet.write(:step(stops[stop - 1], stops[stop])) }
  }

  sheet
}

pub fn before_at(name: Str) -> Place { Place { time: :before, house: at(name) } }

pub fn after_at(name: Str) -> Place { Place { time: :after, house: at(name) } }

// The opposite of `partial_map`.
pub fn map_text(sheet: Sheet, time: Time) -> Text {
  cells = sheet.street.houses()
    .map(house => sheet.grade(Place { time, house }).map(grade => "{grade}") else ".")
  cells.chunks(sheet.street.width).list().map(row => row.join("")).join(" ")
}
