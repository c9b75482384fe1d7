// Answers a player who asks about one house.
import ./board { Board }
import ./deduction {
  Deduction, could_be_one_pot, could_hold, deduce_arrival, deduce_grade, deduce_route, follows_from,
  obstacle,
}
import ./evidence { evidence_for }
import ./hints { Hint, hint_for }
import ./sheet { Fact, Panel, Place, Sheet }
import ./street { House }

// A deduction about this house, from the panel that the player is on if it has one. It's made from
// the board without its mistakes, and one is pointed out only when they bear on every deduction.
pub fn hint_about(board: Board, house: House, panel: Panel) -> Hint? {
  require board.sheet.street.has(house)
  spec sheet = board.sheet
  spec heist = board.puzzle.heist
  spec corrected = board.without_mistakes().sheet

  // It has nothing to say only when no panel has a deduction about the house. Then it points out no
  // mistake, though it may find a deduction that one was hiding.
  spec is_dry = first_deduction(sheet, house, panel) is none
  claim if result is none { is_dry }
  claim if is_dry {
    result is none or (result is some(:next(_)) and not sheet.fits(heist))
  }

  claim if sheet.fits(heist) and first_deduction(sheet, house, panel) is some(found) {
    result == :next(found)
  }

  // What it deduces is about that house, is news, and never leads a player astray.
  claim if result is some(:next(found)) {
    Hint.next(found).subject() == house
      and follows_from(sheet, found.fact)
      and found.fact.is_true_of(heist)
      and not sheet.has(found.fact)
  }

  // It builds on no mistake, and no mistake keeps back a deduction that doesn't rest on it.
  claim if result is some(:next(found)) {
    deductions_about(corrected, house, panel).has(found) and is_unaffected(sheet, corrected, found)
  }

  claim every found in deductions_about(corrected, house, panel) {
    if is_unaffected(sheet, corrected, found) { result is some(:next(_)) }
  }

  // What it calls a mistake is one, and the move that it offers is never refused.
  claim if result is some(:mistake(fact)) { sheet.has(fact) and not fact.is_true_of(heist) }
  claim if result is some(:wrong_strike(fact)) {
    sheet.is_struck(fact) and fact.is_true_of(heist) and board.can_strike(fact)
  }

  claim if result is some(hint) { board.allows(hint.fact()) }

  corrected = board.without_mistakes().sheet
  sound = deductions_about(corrected, house, panel)
    .first_where(found => is_unaffected(board.sheet, corrected, found))
  if sound is some(found) { return :next(found) }
  if deductions_about(board.sheet, house, panel).is_empty() { return none }
  hint_for(board, house)
}

spec fn first_deduction(sheet: Sheet, house: House, panel: Panel) -> Deduction? {
  require sheet.street.has(house)

  on_own_panel = match panel {
    :map(time) => deduce_grade(sheet, Place { time, house })
    :street => deduce_route(sheet, house)
  }

  if on_own_panel is some(found) { return found }
  if deduce_grade(sheet, Place { time: :before, house }) is some(found) { return found }
  if deduce_grade(sheet, Place { time: :after, house }) is some(found) { return found }
  deduce_route(sheet, house)
}

// The deductions about a house, in the order that they're tried by a player on this panel. A
// mistake can bear on the ways out of a house and not on the ways in, so the street may have two.
fn deductions_about(sheet: Sheet, house: House, panel: Panel) -> List<Deduction> {
  require sheet.street.has(house)
  claim result.first() == first_deduction(sheet, house, panel)
  claim if result.first() is some(found) { is_open(sheet, found.fact) }
  claim every found in result {
    Hint.next(found).subject() == house and follows_from(sheet, found.fact)
  }

  before = deduce_grade(sheet, Place { time: :before, house })
  after = deduce_grade(sheet, Place { time: :after, house })
  (route, arrival) = (deduce_route(sheet, house), deduce_arrival(sheet, house))
  in_order = match panel {
    :map(:before) => [before, after, route, arrival]
    :map(:after) => [after, before, route, arrival]
    :street => [route, arrival, before, after]
  }

  in_order.filter_map(found => found)
}

// Whether none of the sheet's mistakes bears on a deduction that was made without them. One does if
// it rules out the move, fills its place, or changes a pot or pencil mark that "Why?" would quote.
fn is_unaffected(sheet: Sheet, corrected: Sheet, found: Deduction) -> Bool {
  is_open(sheet, found.fact)
    and evidence_for(corrected, found)
      .quotes()
      .all(quote => quote.grades(sheet) == quote.grades(corrected))
}

// Whether the sheet has yet to settle this, either way.
fn is_open(sheet: Sheet, fact: Fact) -> Bool {
  match fact {
    :grade(place, grade) => sheet.grade(place) is none and could_hold(sheet, place, grade)
    :step(from, to) => sheet.route.next(from) is none and obstacle(sheet, from, to) is none
    :visited(house) => sheet.route.visit(house) == :unknown
    :skipped(house) =>
      sheet.route.visit(house) == :unknown and could_be_one_pot(sheet, house, house, 0)
  }
}
