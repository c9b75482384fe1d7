// Finds the rules that a sheet visibly breaks. It never looks at the answer, so it gives none away.
import ./deduction { is_in_line }
import ./sheet { Place, Sheet, places }
import ./street { Grade, House }

pub type Fault =
  | repeated(place: Place, grade: Grade)
  | wrong_gain(from: House, to: House, taken: Grade, left: Grade)
  | top_grade_taken(from: House, to: House)
  | lowest_grade_left(from: House, to: House)
  | changed_but_skipped(house: House)
  | left_out_of_loop(house: House)

pub fn faults_in(sheet: Sheet) -> List<Fault> {
  houses = sheet.street.houses()
  round = sheet.route.closed_loop(sheet.street)
  places(sheet.street).filter_map(place => repeat_at(sheet, place))
    + houses.filter_map(house => fault_in_step(sheet, house))
    + houses.filter_map(house => fault_in_visit(sheet, house, round))
}

fn repeat_at(sheet: Sheet, place: Place) -> Fault? {
  grade = try sheet.grade(place)
  if is_in_line(sheet, place, grade) { :repeated(place, grade) } else { none }
}

fn fault_in_step(sheet: Sheet, from: House) -> Fault? {
  to = try sheet.route.next(from)
  (taken, left) = (sheet.before.at(from), sheet.after.at(to))
  if taken == sheet.street.top_grade() { return :top_grade_taken(from, to) }
  if left == 1 { return :lowest_grade_left(from, to) }
  if try left == (try taken) + 1 { none } else { :wrong_gain(from, to, try taken, try left) }
}

fn fault_in_visit(sheet: Sheet, house: House, round: List<House>?) -> Fault? {
  (was, now) = (sheet.before.at(house), sheet.after.at(house))
  has_changed = was is not none and now is not none and was != now
  visit = sheet.route.visit(house)
  if visit == :skipped and has_changed { return :changed_but_skipped(house) }
  if (try round).has(house) { return none }
  if visit == :visited or has_changed { :left_out_of_loop(house) } else { none }
}

pub fn Fault.is_at_place(self, place: Place) -> Bool { self is :repeated(at, _) and at == place }

pub fn Fault.is_at_step(self, start: House) -> Bool {
  match self {
    :wrong_gain(from, _, _, _) | :top_grade_taken(from, _) | :lowest_grade_left(from, _) =>
      from == start
    else => false
  }
}

pub fn Fault.is_at_house(self, house: House) -> Bool {
  self == :changed_but_skipped(house) or self == :left_out_of_loop(house)
}

pub fn Fault.text(self) -> Text {
  match self {
    :repeated(place, grade) => {
      map = "the {place.time.title} map"
      "The {grade} at {place.house.name()} is repeated in its row or column of {map}."
    }
    :wrong_gain(from, to, taken, left) => {
      journey = "The {taken} from {from.name()} would reach {to.name()} as a {taken + 1}"
      "{journey}, but the After map has a {left} there."
    }
    :top_grade_taken(from, _) => "The pot at {from.name()} can't be improved, so he'd leave it be."
    :lowest_grade_left(_, to) => "The pot at {to.name()} ends as a 1, so he can't have polished it."
    :changed_but_skipped(house) => "The pot at {house.name()} changed, so he can't have skipped it."
    :left_out_of_loop(house) => "He makes just one loop, and yours leaves out {house.name()}."
  }
}
