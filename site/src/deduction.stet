// The reasoning that solves a puzzle. Each deduction adds one fact, and uses only what's already
// written on the sheet, so the same rules can test a set of clues and explain a hint.
import ./heist { Heist, has_one_loop }
import ./route { Visit }
import ./sheet { Fact, Place, Sheet }
import ./street { Grade, House }

pub type Reason =
  // The same pot has been graded on the other map.
  | same_pot(twin: Place)
  | only_grade_left
  // Only one grade suits both of the pot's places.
  | only_grade_for_both(twin: Place)
  | pot_changed
  | no_way_out
  | no_way_in
  // The only way in and the only way out are through the same neighbor.
  | dead_end(neighbor: House)
  | only_way_out
  | only_way_in
  | outside_the_loop

pub data Deduction { fact: Fact, reason: Reason }

// Why the thief can't have taken a step.
pub type Obstacle =
  | skipped
  | already_left
  | already_entered
  | turns_back
  | wrong_grade
  | closes_too_soon
  // The player has struck it, and nothing else is in its way.
  | struck

// The fact is true of every heist that fits the sheet, so it's no guess.
pub spec fn follows_from(sheet: Sheet, fact: Fact) -> Bool {
  every heist: Heist {
    if sheet.fits(heist) { fact.is_true_of(heist) }
  }
}

// Whether this grade could still be written here, going by this map alone.
pub fn could_hold(sheet: Sheet, place: Place, grade: Int) -> Bool {
  claim every heist: Heist {
    if sheet.fits(heist)
        and sheet.street.has(place.house)
        and heist.grade(place.time, place.house) == grade {
      result
    }
  }

  if sheet.grade(place) is some(written) { return grade == written }
  if not 1 <= grade <= sheet.street.top_grade() { return false }
  if grade == impossible_if_visited(sheet, place) { return false }
  not is_in_line(sheet, place, grade) and not sheet.is_struck(:grade(place, grade))
}

// Grades don't wrap around, so the thief never takes the top grade, and never leaves the lowest.
pub fn impossible_if_visited(sheet: Sheet, place: Place) -> Grade? {
  claim every heist: Heist {
    if sheet.fits(heist) { result != heist.grade(place.time, place.house) }
  }

  // A visited house both gives a pot and is given one.
  prove every heist: Heist {
    if heist.visits(place.house) {
      heist.next(place.house) is not none and heist.previous(place.house) is not none
    }
  }

  if sheet.route.visit(place.house) != :visited { return none }
  if place.time == :before { sheet.street.top_grade() } else { 1 }
}

pub fn is_in_line(sheet: Sheet, place: Place, grade: Int) -> Bool {
  claim if result {
    any other: House {
      place.house.is_in_line_with(other)
        and sheet.grade(Place { time: place.time, house: other }) == grade
    }
  }

  claim every other: House {
    if sheet.street.has(other)
        and place.house.is_in_line_with(other)
        and sheet.grade(Place { time: place.time, house: other }) == grade {
      result
    }
  }

  map = if place.time == :before { sheet.before } else { sheet.after }
  House { row, column } = place.house
  for line in 0..sheet.street.width {
    if line != column and map.at(House { row, column: line }) == grade { return true }
    if line != row and map.at(House { row: line, column }) == grade { return true }
  }

  false
}

// A pot that's carried gains a grade, and one that stays gains none.
pub type Gain = Int where 0 <= it <= 1

// Where a pot is on the other map, and how much higher its grade is there.
pub data Twin { place: Place, gain: Int }

pub fn twin_of(sheet: Sheet, place: Place) -> Twin? {
  claim every heist: Heist {
    if sheet.fits(heist) and sheet.street.has(place.house) and result is some(twin) {
      sheet.street.has(twin.place.house)
        and heist.grade(twin.place.time, twin.place.house)
          == heist.grade(place.time, place.house) + twin.gain
    }
  }

  house = place.house
  if sheet.route.visit(house) == :skipped {
    return Twin { place: Place { time: place.time.other(), house }, gain: 0 }
  }

  match place.time {
    :before => Twin { place: after(try sheet.route.next(house)), gain: 1 }
    :after => Twin { place: before(try sheet.route.previous(house)), gain: -1 }
  }
}

fn before(house: House) -> Place { Place { time: :before, house } }

fn after(house: House) -> Place { Place { time: :after, house } }

pub fn options(sheet: Sheet, place: Place) -> List<Grade> {
  claim every grade: Grade {
    result.has(grade) == (grade <= sheet.street.top_grade() and could_hold(sheet, place, grade))
  }

  claim result.all_distinct(grade => grade)

  // A struck grade is no pencil mark.
  claim if sheet.grade(place) is none {
    every grade in result { not sheet.is_struck(:grade(place, grade)) }
  }

  sheet.street.grades().filter(grade => could_hold(sheet, place, grade))
}

pub fn deduce_grade(sheet: Sheet, place: Place) -> Deduction? {
  require sheet.street.has(place.house)
  claim if result is some(found) { follows_from(sheet, found.fact) }

  if sheet.grade(place) is not none { return none }
  grades = options(sheet, place)
  prove every heist: Heist {
    if sheet.fits(heist) { grades.has(heist.grade(place.time, place.house)) }
  }

  if twin_of(sheet, place) is some(twin) {
    [grade] =
      grades.filter(grade => could_hold(sheet, twin.place, grade + twin.gain)) else return none
    if sheet.grade(twin.place) is not none {
      return Deduction { fact: :grade(place, grade), reason: :same_pot(twin.place) }
    }

    if grades.size > 1 {
      return Deduction { fact: :grade(place, grade), reason: :only_grade_for_both(twin.place) }
    }
  }

  [only] = grades else return none
  Deduction { fact: :grade(place, only), reason: :only_grade_left }
}

// Whether a pot could have been at `from` before, and at `to` after, this many grades better.
pub fn could_be_one_pot(sheet: Sheet, from: House, to: House, gain: Gain) -> Bool {
  claim result == any grade: Grade {
    grade <= sheet.street.top_grade()
      and could_hold(sheet, before(from), grade)
      and could_hold(sheet, after(to), grade + gain)
  }

  claim every heist: Heist {
    if sheet.fits(heist)
        and sheet.street.has(from)
        and sheet.street.has(to)
        and heist.after.at(to) == heist.before.at(from) + gain {
      result
    }
  }

  for grade in 1..=sheet.street.top_grade() {
    if could_hold(sheet, before(from), grade) and could_hold(sheet, after(to), grade + gain) {
      return true
    }
  }

  false
}

pub fn obstacle(sheet: Sheet, from: House, to: House) -> Obstacle? {
  claim if result is not none {
    every heist: Heist {
      if sheet.fits(heist) { heist.next(from) != to }
    }
  }

  route = sheet.route
  if route.next(from) == to { return none }
  if route.visit(from) == :skipped or route.visit(to) == :skipped { return :skipped }
  if route.next(to) == from { return :turns_back }
  if route.next(from) is not none { return :already_left }
  if route.previous(to) is not none { return :already_entered }
  if not could_be_one_pot(sheet, from, to, 1) { return :wrong_grade }
  if closes_too_soon(sheet, from, to) { return :closes_too_soon }
  if sheet.is_struck(:step(from, to)) { return :struck }
  none
}

// Whether this step would close a loop that leaves out a visited house.
pub fn closes_too_soon(sheet: Sheet, from: House, to: House) -> Bool {
  claim if result {
    every heist: Heist {
      if sheet.fits(heist) { heist.next(from) != to }
    }
  }

  if sheet.route.previous(from) is none or sheet.route.next(to) is none { return false }
  trail = sheet.route.trail(to)
  prove every heist: Heist {
    if sheet.fits(heist) and trail.last() == from and heist.next(from) == to {
      every house: House {
        if heist.visits(house) { trail.has(house) }
      }
    }
  } by {
    has_one_loop(heist, trail)
  }

  trail.last() == from
    and sheet.street.houses()
      .any(house => sheet.route.visit(house) == :visited and not trail.has(house))
}

pub fn ways_out(sheet: Sheet, house: House) -> List<House> {
  claim every heist: Heist {
    if sheet.fits(heist) and heist.next(house) is some(to) { result.has(to) }
  }

  claim every to: House {
    result.has(to)
      == (sheet.street.has(to) and house.is_beside(to) and obstacle(sheet, house, to) is none)
  }

  claim result.all_distinct(to => to)

  sheet.street.neighbors(house).filter(to => obstacle(sheet, house, to) is none)
}

pub fn ways_in(sheet: Sheet, house: House) -> List<House> {
  claim every heist: Heist {
    if sheet.fits(heist) and heist.previous(house) is some(from) { result.has(from) }
  }

  claim every from: House {
    result.has(from)
      == (sheet.street.has(from) and house.is_beside(from) and obstacle(sheet, from, house) is none)
  }

  claim result.all_distinct(from => from)

  sheet.street.neighbors(house).filter(from => obstacle(sheet, from, house) is none)
}

pub fn deduce_route(sheet: Sheet, house: House) -> Deduction? {
  require sheet.street.has(house)
  claim if result is some(found) { follows_from(sheet, found.fact) }

  match sheet.route.visit(house) {
    :unknown => deduce_visit(sheet, house)
    :visited => deduce_step(sheet, house)
    :skipped => none
  }
}

fn deduce_visit(sheet: Sheet, house: House) -> Deduction? {
  require sheet.street.has(house) and sheet.route.visit(house) == :unknown
  claim if result is some(found) { follows_from(sheet, found.fact) }

  if not could_be_one_pot(sheet, house, house, 0) {
    return Deduction { fact: :visited(house), reason: :pot_changed }
  }

  skipped = Fact.skipped(house)
  if sheet.route.closed_loop(sheet.street) is some(houses) {
    prove every heist: Heist {
      if sheet.fits(heist) { not heist.visits(house) }
    } by {
      has_one_loop(heist, houses)
    }

    return Deduction { fact: skipped, reason: :outside_the_loop }
  }

  exits = ways_out(sheet, house)
  if exits.is_empty() { return Deduction { fact: skipped, reason: :no_way_out } }
  entries = ways_in(sheet, house)
  if exits is [neighbor] and entries == exits {
    return Deduction { fact: skipped, reason: :dead_end(neighbor) }
  }

  settled_by_entries(house, :unknown, entries)
}

fn deduce_step(sheet: Sheet, house: House) -> Deduction? {
  require sheet.street.has(house) and sheet.route.visit(house) == :visited
  claim if result is some(found) { follows_from(sheet, found.fact) }

  if sheet.route.next(house) is none and ways_out(sheet, house) is [to] {
    return Deduction { fact: :step(house, to), reason: :only_way_out }
  }

  deduce_arrival(sheet, house)
}

// What follows from the ways into a house alone. It's the last thing that `deduce_route` tries.
pub fn deduce_arrival(sheet: Sheet, house: House) -> Deduction? {
  require sheet.street.has(house)
  claim if result is some(found) { follows_from(sheet, found.fact) }
  claim if result is not none { deduce_route(sheet, house) is not none }

  if sheet.route.previous(house) is not none { return none }
  settled_by_entries(house, sheet.route.visit(house), ways_in(sheet, house))
}

// It's given the ways in, since they're slow to find and a dead end needs them too.
fn settled_by_entries(house: House, visit: Visit, entries: [House]) -> Deduction? {
  match (visit, entries) {
    (:unknown, []) => Deduction { fact: :skipped(house), reason: :no_way_in }
    (:visited, [from]) => Deduction { fact: :step(from, house), reason: :only_way_in }
    else => none
  }
}
