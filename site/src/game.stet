// The case that's open, and where the player is in it.
import storage
import extra/undo { History }
import ./board { Board, Move }
import ./casebook { Case, Casebook }
import ./faults { faults_in }
import ./puzzle { Puzzle }
import ./setter { set_puzzle }
import ./sheet { Fact, Panel, Place }
import ./street { Direction, Grade, House }

// This stands in, unseen, until the first case is opened.
const placeholder = set_puzzle(:mews, 1)

pub var case: Case? = none
pub var board = Board(placeholder)

// One house is picked out on all three panels, and the keys act on it in just one of them.
pub var cursor = House { row: 0, column: 0 }
pub var panel = Panel.map(:before)

pub var shows_pencil = false
pub var is_striking = false
var history = History<Board>.new()

live saved = storage.slot("casebook", Casebook {}, on.outside_change: adopt_saved_work())

pub live book = @saved.value
pub live can_undo = @history.can_undo()
pub live can_redo = @history.can_redo()
pub live sheet = @board.sheet
pub live faults = faults_in(@sheet)
pub live is_solved = @board.is_solved()
pub live is_untouched = @board.entries().is_empty() and @sheet.strikes.is_empty()

pub live selected: Place? = if @panel is :map(time) and not @is_solved {
  Place { time, house: @cursor }
} else {
  none
}

pub live can_grade = @selected is some(place) and not @board.is_clue(place)

pub fn open(opened: Case, take puzzle: Puzzle) {
  @case = opened
  @board = @book.board_for(opened, puzzle)
  @history.clear()
  @is_striking = false
  first_blank = @sheet.street.houses().first_where(house => @sheet.before.at(house) is none)
  select(:map(:before), first_blank else House { row: 0, column: 0 })
  @saved.change(it => it.latest = opened)
}

fn save() {
  open_case = @case else return
  current = @board
  @saved.change(it => it.record(open_case, current))
}

// If another tab has worked on this case, Undo here would wipe that work out, so it starts afresh.
fn adopt_saved_work() {
  theirs = @book.board_for(@case else return, @board.puzzle)
  if theirs == @board or (theirs.is_solved() and @is_solved) { return }
  @board = theirs
  @history.clear()
}

pub fn select(to_panel: Panel, house: House) {
  @panel = to_panel
  @cursor = house
}

pub fn move_cursor(direction: Direction) {
  @cursor = @sheet.street.next_door(@cursor, direction) else return
}

// Returns whether the move changed anything. A move that `joins_last` is undone with the one
// before.
pub fn play(move: Move, joins_last: Bool = false) -> ignorable Bool {
  if @is_solved { return false }
  before = copy @board
  @board.play(move)
  if @board == before { return false }
  if not joins_last { @history.record(before) }
  save()
  true
}

pub fn undo() {
  if @history.undo(edit @board) { save() }
}

pub fn redo() {
  if @history.redo(edit @board) { save() }
}

pub fn start_over() {
  @history.change(edit @board, it => it = Board(it.puzzle))
  save()
}

pub fn toggle_pencil() { @shows_pencil = not @shows_pencil }

pub fn toggle_strike() { @is_striking = not @is_striking }

pub fn enter_grade(grade: Grade) {
  fact = Fact.grade(@selected else return, grade)
  play(if @is_striking { @board.strike_move(fact) } else { :write(fact) })
}

pub fn rub_out_grade() {
  place = @selected else return
  grade = @sheet.grade(place) else return
  play(:rub_out(:grade(place, grade)))
}
