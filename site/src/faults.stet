// Finds the rules that a sheet visibly breaks. It never looks at the answer, so it gives none away.
import ./board { Board }
import ./deduction { is_in_line }
import ./heist {
  Heist, has_one_loop, is_one_loop, is_sound_map, moved_pots_gain_one, the_rest_are_unchanged,
  stop_after,
}
import ./sheet { Place, Sheet, places }
import ./street { Grade, Grid, House, Street, max_width }

pub type Fault =
  | repeated(place: Place, grade: Grade)
  | wrong_gain(from: House, to: House, taken: Grade, left: Grade)
  | top_grade_taken(from: House, to: House)
  | lowest_grade_left(from: House, to: House)
  | changed_but_skipped(house: House)
  | left_out_of_loop(house: House)

pub fn faults_in(sheet: Sheet) -> List<Fault> {
  // If nothing that's written is wrong, nothing is red, whatever is struck.
  claim every heist: Heist {
    if sheet.fits_as_written(heist) { result.is_empty() }
  }

  // A player who seems to have finished, and hasn't, is shown where to look.
  claim every board: Board {
    if board.sheet == sheet and is_full(sheet) and not board.is_solved() { not result.is_empty() }
  }

  claim every fault in result { is_drawn(sheet, fault) }

  houses = sheet.street.houses()
  round = sheet.route.closed_loop(sheet.street)
  prove every heist: Heist {
    if sheet.fits_as_written(heist) and round is some(closed) {
      every house: House {
        if heist.visits(house) { closed.has(house) }
      }
    }
  } by {
    if round is some(closed) { has_one_loop(heist, closed) }
  }

  faults = places(sheet.street).filter_map(place => repeat_at(sheet, place))
    + houses.filter_map(house => fault_in_step(sheet, house))
    + houses.filter_map(house => fault_in_visit(sheet, house, round))
  prove every board: Board {
    if board.sheet == sheet and is_full(sheet) and faults.is_empty() { board.is_solved() }
  } by {
    if round is some(closed) { is_solved_if_faultless(board, closed) }
  }

  faults
}

// Neither map has a blank, and a loop has been closed.
spec fn is_full(sheet: Sheet) -> Bool {
  sheet.route.is_closed(sheet.street) and every house: House {
    if sheet.street.has(house) {
      sheet.before.at(house) is not none and sheet.after.at(house) is not none
    }
  }
}

// The fault belongs to a pot, an arrow or a house that's on the page.
spec fn is_drawn(sheet: Sheet, fault: Fault) -> Bool {
  any house: House {
    sheet.street.has(house)
      and (fault.is_at_place(Place { time: :before, house })
        or fault.is_at_place(Place { time: :after, house })
        or (fault.is_at_step(house) and sheet.route.next(house) is not none)
        or fault.is_at_house(house))
  }
}

// What's written keeps every rule, so it's a heist.
proof fn is_solved_if_faultless(board: Board, round: List<House>) {
  require is_full(board.sheet)
    and board.sheet.route.has_loop(round)
    and round.all_distinct(house => house)
  require every place: Place {
    if board.sheet.street.has(place.house) { repeat_at(board.sheet, place) is none }
  }

  require every house: House {
    if board.sheet.street.has(house) {
      fault_in_step(board.sheet, house) is none
        and fault_in_visit(board.sheet, house, round) is none
    }
  }

  claim board.is_solved()

  sheet = board.sheet
  prove every stop in 0..round.size {
    sheet.route.next(round[stop]) == round[stop_after(stop, round.size)]
  }

  prove every house: House {
    if sheet.street.has(house) {
      repeat_at(sheet, Place { time: :before, house }) is none
        and repeat_at(sheet, Place { time: :after, house }) is none
    }
  }

  (before, after) = (without_blanks(sheet.before), without_blanks(sheet.after))
  prove is_sound_map(sheet.street, before) and is_sound_map(sheet.street, after)
  prove is_one_loop(sheet.street, round)
  prove moved_pots_gain_one(before, after, round)
  prove the_rest_are_unchanged(sheet.street, before, after, round)
  heist = Heist.of(sheet.street, before, after, round) else return
  prove sheet.tells(heist)
}

fn without_blanks(map: Grid<Grade?>) -> Grid<Grade> {
  claim never panics
  claim every house: House { result.at(house) == (map.at(house) else 1) }

  var full = Grid<Grade>.filled(1)
  for house in Street { width: max_width }.houses() { full.set(house, map.at(house) else 1) }

  full
}

fn repeat_at(sheet: Sheet, place: Place) -> Fault? {
  claim every heist: Heist {
    if sheet.fits_as_written(heist) { result is none }
  }

  grade = try sheet.grade(place)
  if is_in_line(sheet, place, grade) { :repeated(place, grade) } else { none }
}

fn fault_in_step(sheet: Sheet, from: House) -> Fault? {
  claim every heist: Heist {
    if sheet.fits_as_written(heist) { result is none }
  }

  to = try sheet.route.next(from)
  (taken, left) = (sheet.before.at(from), sheet.after.at(to))
  if taken == sheet.street.top_grade() { return :top_grade_taken(from, to) }
  if left == 1 { return :lowest_grade_left(from, to) }
  if try left == (try taken) + 1 { none } else { :wrong_gain(from, to, try taken, try left) }
}

fn fault_in_visit(sheet: Sheet, house: House, round: List<House>?) -> Fault? {
  (was, now) = (sheet.before.at(house), sheet.after.at(house))
  has_changed = was is not none and now is not none and was != now
  visit = sheet.route.visit(house)
  if visit == :skipped and has_changed { return :changed_but_skipped(house) }
  if (try round).has(house) { return none }
  if visit == :visited or has_changed { :left_out_of_loop(house) } else { none }
}

pub fn Fault.is_at_place(self, place: Place) -> Bool { self is :repeated(at, _) and at == place }

pub fn Fault.is_at_step(self, start: House) -> Bool {
  match self {
    :wrong_gain(from, _, _, _) | :top_grade_taken(from, _) | :lowest_grade_left(from, _) =>
      from == start
    else => false
  }
}

pub fn Fault.is_at_house(self, house: House) -> Bool {
  self == :changed_but_skipped(house) or self == :left_out_of_loop(house)
}

// Puts red into words, for a screen reader.
pub fn with_warning(description: Str, is_red: Bool) -> Text {
  if is_red { "{description}, breaks a rule" } else { description }
}

pub fn Fault.text(self) -> Text {
  match self {
    :repeated(place, grade) => {
      map = "the {place.time.title} map"
      "The {grade} at {place.house.name()} is repeated in its row or column of {map}."
    }
    :wrong_gain(from, to, taken, left) => {
      journey = "The {taken} from {from.name()} would reach {to.name()} as a {taken + 1}"
      "{journey}, but the After map has a {left} there."
    }
    :top_grade_taken(from, _) => "The pot at {from.name()} can't be improved, so he'd leave it be."
    :lowest_grade_left(_, to) => "The pot at {to.name()} ends as a 1, so he can't have polished it."
    :changed_but_skipped(house) => "The pot at {house.name()} changed, so he can't have skipped it."
    :left_out_of_loop(house) => "He makes just one loop, and yours leaves out {house.name()}."
  }
}
