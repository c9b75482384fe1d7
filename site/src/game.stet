// The case that's open, and where the player is in it.
import ./board { Board, Move }
import ./faults { faults_in }
import ./heist { Time }
import ./setter { set_puzzle }
import ./sheet { Place }
import ./street { Direction, Grade, House }
import extra/undo { History }

// One house is picked out on all three panels, and the keys act on it in just one of them.
pub type Panel = map(time: Time) | street

const first_puzzle = set_puzzle(:mews, 1)

pub var board = Board(first_puzzle)
pub var cursor = House { row: 0, column: 0 }
pub var panel = Panel.map(:before)

pub var shows_pencil = false
var history = History<Board>.new()

pub live can_undo = @history.can_undo()
pub live can_redo = @history.can_redo()
pub live sheet = @board.sheet
pub live faults = faults_in(@sheet)
pub live is_solved = @board.is_solved()
pub live selected: Place? = if @panel is :map(time) and not @is_solved { Place { time, house: @cursor } } else { none }
pub live can_grade = @selected is some(place) and not @board.is_clue(place)

pub fn select(to_panel: Panel, house: House) {
  @panel = to_panel
  @cursor = house
}

pub fn move_cursor(direction: Direction) {
  @cursor = @sheet.street.next_door(@cursor, direction) else return
}

// Returns whether the move changed anything. A move that `joins_last` is undone with the one before.
pub fn play(move: Move, joins_last: Bool = false) -> ignorable Bool {
  if @is_solved { return false }
  before = copy @board
  @board.play(move)
  if @board == before { return false }
  if not joins_last { @history.record(before) }
  true
}

pub fn undo() { @history.undo(edit @board) }

pub fn redo() { @history.redo(edit @board) }

pub fn start_over() { @history.change(edit @board, it => it = Board(it.puzzle)) }

pub fn toggle_pencil() { @shows_pencil = not @shows_pencil }

pub fn write_grade(grade: Grade) {
  if @selected is some(place) { play(:write(:grade(place, grade))) }
}

pub fn rub_out_grade() {
  place = @selected else return
  grade = @sheet.grade(place) else return
  play(:rub_out(:grade(place, grade)))
}
