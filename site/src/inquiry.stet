// Answers a player who asks about one house.
import ./board { Board }
import ./deduction { Deduction, deduce_grade, deduce_route }
import ./hints { Hint, hint_for }
import ./sheet { Panel, Place, Sheet }
import ./street { House }
import ./wording { explain }

// A deduction about this house, from the panel that the player is on if it has one. A mistake is
// pointed out only when every such deduction rests on one.
pub fn hint_about(board: Board, house: House, panel: Panel) -> Hint? {
  require board.sheet.street.has(house)

  possible = [panel, :map(:before), :map(:after), :street].filter_map(
    tried => deduce_on(board.sheet, tried, house)
  )
  if possible.is_empty() { return none }
  corrected = board.without_mistakes().sheet
  sound = possible.first_where(found => stands_on(corrected, board.sheet, house, found))
  :next(sound else return hint_for(board, house))
}

fn deduce_on(sheet: Sheet, panel: Panel, house: House) -> Deduction? {
  require sheet.street.has(house)

  match panel {
    :map(time) => deduce_grade(sheet, Place { time, house })
    :street => deduce_route(sheet, house)
  }
}

// Whether a deduction from the sheet owes nothing to its mistakes. The words are compared too,
// since even a true deduction can be explained by a wrong pot, or by pencil marks that a wrong
// strike cut.
fn stands_on(corrected: Sheet, sheet: Sheet, house: House, found: Deduction) -> Bool {
  require corrected.street.has(house)

  deduce_on(corrected, found.fact.panel(), house) == found
    and explain(corrected, :next(found)) == explain(sheet, :next(found))
}
