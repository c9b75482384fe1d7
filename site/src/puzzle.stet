// A puzzle is a heist, and clues that lead to it and to no other.
import ./decoys { has_second_map, has_second_round, needs_both_sides }
import ./heist { Heist, has_one_loop }
import ./progress { covers, is_stuck }
import ./sheet { Place, Sheet }
import ./street { House }
import ./solver
import ./turns { needs_turns }

// Each side has to be worked on, left, and come back to.
pub const least_turns = 4

pub type Puzzle {
  pub readonly heist: Heist,
  pub readonly clues: Sheet,
  // The fewest turns at the maps and the route in which the solver's deductions can finish.
  pub readonly turns: Int,
}
  // The clues are true, and give away nothing of the route.
  claim @clues.fits(@heist) and every house: House { @clues.route.visit(house) == :unknown }
  claim @clues.strikes.is_empty()
  // There's only one answer.
  claim every other: Heist {
    if @clues.fits(other) { is_same_night(other, @heist) }
  }
  claim is_never_stuck(@clues, @heist)
  // Rule 5: no order of the deductions finishes without going back and forth.
  claim @turns >= 4 and needs_turns(@clues, @heist, @turns)
  // However far ahead a player reasons, neither side's own rules settle it.
  claim has_second_map(@heist, @clues, :before) and has_second_map(@heist, @clues, :after)
  claim has_second_round(@heist, @clues)

// Whatever is added to the clues, so long as it's true, there's a deduction to make until the end.
pub spec fn is_never_stuck(clues: Sheet, heist: Heist) -> Bool {
  opaque

  every sheet: Sheet {
    if covers(sheet, clues, heist) and is_stuck(sheet, :maps) and is_stuck(sheet, :route) {
      sheet.tells(heist)
    }
  }
}

// The same maps and the same route. A round can be listed from any of its houses.
pub spec fn is_same_night(a: Heist, b: Heist) -> Bool {
  a.street == b.street and every house: House {
    if a.street.has(house) {
      a.before.at(house) == b.before.at(house)
        and a.after.at(house) == b.after.at(house)
        and a.next(house) == b.next(house)
    }
  }
}

// Makes the puzzle whose clues are the heist's grades at these places. Returns none unless
// deduction alone solves it, and has to alternate between the maps and the route to do so.
pub fn Puzzle.of(heist: Heist, given: [Place]) -> Puzzle? {
  clues = clues_at(heist, given)
  if not is_solvable(heist, clues) or not needs_both_sides(heist, clues) { return none }
  turns = solver.fewest_turns(clues)
  if turns < least_turns { return none }
  Puzzle { heist, clues, turns }
}

pub fn clues_at(heist: Heist, given: [Place]) -> Sheet {
  claim result.fits(heist) and every house: House { result.route.visit(house) == :unknown }
  claim result.strikes.is_empty()

  var clues = Sheet { street: heist.street }
  for place in given {
    if heist.street.has(place.house) {
      clues.set_grade(place, heist.grade(place.time, place.house))
    }
  }

  clues
}

pub fn is_solvable(heist: Heist, clues: Sheet) -> Bool {
  require clues.street == heist.street
  claim if result {
    every other: Heist {
      if clues.fits(other) { is_same_night(other, heist) }
    }
  }

  claim if result { is_never_stuck(clues, heist) }

  sheet = solver.work_through(clues, :maps).sheet
  if not sheet.tells(heist) { return false }
  prove every other: Heist {
    if sheet.fits(other) { is_same_night(other, heist) }
  } by {
    has_one_answer(sheet, heist, other)
  }

  true
}

proof fn has_one_answer(sheet: Sheet, heist: Heist, other: Heist) {
  require sheet.street == heist.street and sheet.tells(heist) and sheet.fits(other)
  claim is_same_night(other, heist)

  has_one_loop(other, heist.round)
}
