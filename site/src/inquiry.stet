// Answers a player who asks about one house.
import ./board { Board }
import ./deduction { Deduction, deduce_grade, deduce_route, follows_from }
import ./hints { Hint, hint_for }
import ./sheet { Panel, Place, Sheet }
import ./street { House }
import ./wording { explain }

// A deduction about this house, from the panel that the player is on if it has one. A mistake is
// pointed out only when every such deduction rests on one.
pub fn hint_about(board: Board, house: House, panel: Panel) -> Hint? {
  require board.sheet.street.has(house)
  spec sheet = board.sheet
  spec heist = board.puzzle.heist

  // It has nothing to say just when no panel has a deduction about the house.
  claim (result is none) == every tried: Panel { deduce_on(sheet, tried, house) is none }
  claim if sheet.fits(heist) and first_deduction(sheet, house, panel) is some(found) {
    result == :next(found)
  }

  // What it deduces is about that house, is news, and never leads a player astray.
  claim if result is some(:next(found)) {
    Hint.next(found).subject() == house
      and follows_from(sheet, found.fact)
      and found.fact.is_true_of(heist)
      and not sheet.has(found.fact)
  }

  // It builds on no mistake, and no mistake keeps back a deduction that doesn't rest on it.
  claim if result is some(:next(found)) {
    stands_on(board.without_mistakes().sheet, sheet, house, found)
  }

  claim every tried: Panel {
    if deduce_on(sheet, tried, house) is some(found)
        and stands_on(board.without_mistakes().sheet, sheet, house, found) {
      result is some(:next(_))
    }
  }

  // What it calls a mistake is one, and the move that it offers is never refused.
  claim if result is some(:mistake(fact)) { sheet.has(fact) and not fact.is_true_of(heist) }
  claim if result is some(:wrong_strike(fact)) {
    sheet.is_struck(fact) and fact.is_true_of(heist) and board.can_strike(fact)
  }

  claim if result is some(hint) { board.allows(hint.fact()) }

  possible = [panel, :map(:before), :map(:after), :street].filter_map(
    tried => deduce_on(board.sheet, tried, house)
  )
  prove possible.first() == first_deduction(sheet, house, panel)
  if possible.is_empty() { return none }
  corrected = board.without_mistakes().sheet
  sound = possible.first_where(found => stands_on(corrected, board.sheet, house, found))
  :next(sound else return hint_for(board, house))
}

spec fn first_deduction(sheet: Sheet, house: House, panel: Panel) -> Deduction? {
  require sheet.street.has(house)

  if deduce_on(sheet, panel, house) is some(found) { return found }
  if deduce_grade(sheet, Place { time: :before, house }) is some(found) { return found }
  if deduce_grade(sheet, Place { time: :after, house }) is some(found) { return found }
  deduce_route(sheet, house)
}

fn deduce_on(sheet: Sheet, panel: Panel, house: House) -> Deduction? {
  require sheet.street.has(house)
  claim if result is some(found) {
    found.fact.panel() == panel and Hint.next(found).subject() == house
  }

  claim if result is some(found) {
    follows_from(sheet, found.fact) and not sheet.has(found.fact)
  }

  match panel {
    :map(time) => deduce_grade(sheet, Place { time, house })
    :street => deduce_route(sheet, house)
  }
}

// Whether a deduction from the sheet owes nothing to its mistakes. The words are compared too,
// since even a true deduction can be explained by a wrong pot, or by pencil marks that a wrong
// strike cut.
fn stands_on(corrected: Sheet, sheet: Sheet, house: House, found: Deduction) -> Bool {
  require corrected.street.has(house)

  deduce_on(corrected, found.fact.panel(), house) == found
    and explain(corrected, :next(found)) == explain(sheet, :next(found))
}
