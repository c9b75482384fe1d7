// Answers a player who asks about one house.
import ./board { Board }
import ./deduction {
  Deduction, could_be_one_pot, could_hold, deduce_arrival, deduce_grade, deduce_route, follows_from,
  obstacle,
}
import ./hints { Hint, hint_for }
import ./sheet { Fact, Panel, Place, Sheet }
import ./street { House }
import ./wording { Explanation, explain, explain_quoting }

// A deduction about this house, from the panel that the player is on if it has one. It's made from
// the board without its mistakes, and one is pointed out only when they bear on every deduction.
pub fn hint_about(board: Board, house: House, panel: Panel) -> Hint? {
  require board.sheet.street.has(house)
  spec sheet = board.sheet
  spec heist = board.puzzle.heist
  spec right = board.without_mistakes().sheet

  // It has nothing to say only when no panel has a deduction about the house. Then it points out no
  // mistake, though it may find a deduction that one was hiding.
  spec is_dry = every tried: Panel { deduce_on(sheet, tried, house) is none }
  claim if result is none { is_dry }
  claim if is_dry {
    result is none or (result is some(:next(_)) and not sheet.fits(heist))
  }

  claim if sheet.fits(heist) and first_deduction(sheet, house, panel) is some(found) {
    result == :next(found)
  }

  // What it deduces is about that house, is news, and never leads a player astray.
  claim if result is some(:next(found)) {
    Hint.next(found).subject() == house
      and follows_from(sheet, found.fact)
      and found.fact.is_true_of(heist)
      and not sheet.has(found.fact)
  }

  // It builds on no mistake, and no mistake keeps back a deduction that doesn't rest on it.
  claim if result is some(:next(found)) {
    deductions_on(right, found.fact.panel(), house).has(found)
      and is_unaffected(sheet, right, found)
  }

  claim every tried: Panel {
    every found in deductions_on(right, tried, house) {
      if is_unaffected(sheet, right, found) { result is some(:next(_)) }
    }
  }

  // What it calls a mistake is one, and the move that it offers is never refused.
  claim if result is some(:mistake(fact)) { sheet.has(fact) and not fact.is_true_of(heist) }
  claim if result is some(:wrong_strike(fact)) {
    sheet.is_struck(fact) and fact.is_true_of(heist) and board.can_strike(fact)
  }

  claim if result is some(hint) { board.allows(hint.fact()) }

  panels = [panel, :map(:before), :map(:after), :street]
  corrected = board.without_mistakes().sheet
  sound = panels.filter_map(tried => deduce_soundly(board.sheet, corrected, tried, house))
  prove if sheet.fits(heist) { sound.first() == first_deduction(sheet, house, panel) }
  if sound.first() is some(found) { return :next(found) }
  if panels.all(tried => deduce_on(board.sheet, tried, house) is none) { return none }
  prove not sheet.fits(heist)
  hint_for(board, house)
}

// The reasons come from the board without its mistakes, as the deduction did.
pub fn explanation_on(board: Board, hint: Hint) -> Explanation {
  explain(board.without_mistakes().sheet, hint)
}

spec fn first_deduction(sheet: Sheet, house: House, panel: Panel) -> Deduction? {
  require sheet.street.has(house)

  if deduce_on(sheet, panel, house) is some(found) { return found }
  if deduce_grade(sheet, Place { time: :before, house }) is some(found) { return found }
  if deduce_grade(sheet, Place { time: :after, house }) is some(found) { return found }
  deduce_route(sheet, house)
}

fn deduce_on(sheet: Sheet, panel: Panel, house: House) -> Deduction? {
  require sheet.street.has(house)
  claim if result is some(found) {
    found.fact.panel() == panel and Hint.next(found).subject() == house
  }

  claim if result is some(found) {
    follows_from(sheet, found.fact) and not sheet.has(found.fact) and is_open(sheet, found.fact)
  }

  match panel {
    :map(time) => deduce_grade(sheet, Place { time, house })
    :street => deduce_route(sheet, house)
  }
}

// The panel's first deduction that holds both with the sheet's mistakes and without them.
fn deduce_soundly(sheet: Sheet, corrected: Sheet, panel: Panel, house: House) -> Deduction? {
  require corrected.street.has(house)
  claim if identical(sheet, corrected) { result == deduce_on(sheet, panel, house) }
  claim if result is some(found) {
    deductions_on(corrected, panel, house).has(found) and is_unaffected(sheet, corrected, found)
  } else {
    every found in deductions_on(corrected, panel, house) {
      not is_unaffected(sheet, corrected, found)
    }
  }

  claim if result is some(found) {
    found.fact.panel() == panel
      and Hint.next(found).subject() == house
      and follows_from(corrected, found.fact)
  }

  deductions_on(corrected, panel, house)
    .first_where(found => is_unaffected(sheet, corrected, found))
}

// A mistake can bear on the ways out of a house and not on the ways in, so the street may have two.
fn deductions_on(sheet: Sheet, panel: Panel, house: House) -> List<Deduction> {
  require sheet.street.has(house)
  claim result.first() == deduce_on(sheet, panel, house)
  claim every found in result {
    found.fact.panel() == panel
      and Hint.next(found).subject() == house
      and follows_from(sheet, found.fact)
  }

  arrival = if panel == :street { deduce_arrival(sheet, house) } else { none }
  [deduce_on(sheet, panel, house), arrival].filter_map(found => found)
}

// Whether none of the sheet's mistakes bears on a deduction that was made without them. One does if
// it rules out the move, or changes a pot or a pencil mark that the explanation quotes.
fn is_unaffected(sheet: Sheet, corrected: Sheet, found: Deduction) -> Bool {
  is_open(sheet, found.fact)
    and explain_quoting(corrected, sheet, :next(found)) == explain(corrected, :next(found))
}

// Whether the sheet has yet to settle this, either way.
fn is_open(sheet: Sheet, fact: Fact) -> Bool {
  match fact {
    :grade(place, grade) => sheet.grade(place) is none and could_hold(sheet, place, grade)
    :step(from, to) => sheet.route.next(from) is none and obstacle(sheet, from, to) is none
    :visited(house) => sheet.route.visit(house) == :unknown
    :skipped(house) =>
      sheet.route.visit(house) == :unknown and could_be_one_pot(sheet, house, house, 0)
  }
}
