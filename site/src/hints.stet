// Chooses the next thing to tell a player who's stuck.
import ./board { Board, Move }
import ./deduction { Deduction, Reason, deduce_grade, deduce_route, follows_from }
import ./progress { covers, is_deducible, is_stuck }
import ./sheet { Fact, Place, Sheet, places }
import ./street { House }

pub type Hint = mistake(fact: Fact) | wrong_strike(fact: Fact) | next(deduction: Deduction)

pub fn Hint.fact(self) -> Fact {
  match self {
    :mistake(fact) | :wrong_strike(fact) => fact
    :next(found) => found.fact
  }
}

// What the hint offers to do.
pub fn Hint.move(self) -> Move {
  claim result is not :strike(_)

  match self {
    :mistake(fact) => :rub_out(fact)
    :wrong_strike(fact) => :lift(fact)
    :next(found) => :write(found.fact)
  }
}

// The house that the reasoning starts from.
pub fn Hint.subject(self) -> House {
  if self is :next(found) and found.reason == :only_way_in and found.fact is :step(_, to) {
    return to
  }

  @fact().house()
}

// A mistake comes first, since anything that's deduced from one may be wrong too. After that comes
// the easiest deduction, and among equals the one that's nearest to where the player is looking.
pub fn hint_for(board: Board, near: House) -> Hint? {
  claim if result is some(:next(found)) { follows_from(board.sheet, found.fact) }

  // A hint never leads a player astray, or has them rub out something that's right.
  claim if result is some(:next(found)) { found.fact.is_true_of(board.puzzle.heist) }
  claim if result is some(:mistake(fact)) { not fact.is_true_of(board.puzzle.heist) }
  claim if result is some(:wrong_strike(fact)) { fact.is_true_of(board.puzzle.heist) }

  // Nothing is deduced from a board that has a mistake or a wrong strike.
  claim if result is some(:next(_)) { board.sheet.fits(board.puzzle.heist) }

  // There's always a hint to give, and it's always news.
  claim result is not none or board.is_solved()
  claim if result is some(:next(found)) {
    is_deducible(board.sheet, found.fact) and not board.sheet.has(found.fact)
  }

  claim if result is some(:mistake(fact)) { board.sheet.has(fact) }
  claim if result is some(:wrong_strike(fact)) { board.sheet.is_struck(fact) }

  // The move that it offers is never refused.
  claim if result is some(hint) { board.allows(hint.fact()) }
  claim if result is some(:wrong_strike(fact)) { board.can_strike(fact) }

  if board.first_mistake() is some(fact) { return :mistake(fact) }

  // Only a wrong pot can hide a wrong strike, so by now each one is in sight.
  if board.first_wrong_strike() is some(fact) { return :wrong_strike(fact) }
  useful = deductions(board.sheet).filter(found => not is_idle(board.sheet, found))
  prove covers(board.sheet, board.puzzle.clues, board.puzzle.heist)
  prove if useful.is_empty() {
    is_stuck(board.sheet, :maps) and is_stuck(board.sheet, :route)
  }

  :next(try useful.min_by(found => (effort(found.reason), found.fact.house().distance_to(near))))
}

// Once the loop is closed, marking a house as skipped only helps if it still has a blank.
fn is_idle(sheet: Sheet, found: Deduction) -> Bool {
  house = found.fact.house()
  found.reason == :outside_the_loop
    and sheet.before.at(house) is not none
    and sheet.after.at(house) is not none
}

// Every deduction that can be made straight away.
pub fn deductions(sheet: Sheet) -> List<Deduction> {
  claim every found in result { follows_from(sheet, found.fact) }
  claim every found in result {
    is_deducible(sheet, found.fact) and not sheet.has(found.fact)
  }

  claim every place: Place {
    if sheet.street.has(place.house) and deduce_grade(sheet, place) is some(found) {
      result.has(found)
    }
  }

  claim every house: House {
    if sheet.street.has(house) and deduce_route(sheet, house) is some(found) { result.has(found) }
  }

  places(sheet.street).filter_map(place => deduce_grade(sheet, place))
    + sheet.street.houses().filter_map(house => deduce_route(sheet, house))
}

table effort(reason: Reason) -> Int {
  :same_pot(_) or :outside_the_loop       => 0
  :only_grade_left or :pot_changed        => 1
  :only_way_out or :only_way_in           => 2
  :no_way_out or :no_way_in               => 3
  :dead_end(_) or :only_grade_for_both(_) => 4
}
