// The case that's open, and where the player is in it.
import ./board { Board, Move }
import ./faults { faults_in }
import ./heist { Time }
import ./setter { set_puzzle }
import ./sheet { Place }
import ./street { Direction, Grade, House }

// One house is picked out on all three panels, and the keys act on it in just one of them.
pub type Panel = map(time: Time) | street

const first_puzzle = set_puzzle(:mews, 1)

pub var board = Board(first_puzzle)
pub var cursor = House { row: 0, column: 0 }
pub var panel = Panel.map(:before)

pub live sheet = @board.sheet
pub live faults = faults_in(@sheet)
pub live is_solved = @board.is_solved()
pub live selected: Place? = if @panel is :map(time) { Place { time, house: @cursor } } else { none }
pub live can_grade = @selected is some(place) and not @board.is_clue(place) and not @is_solved

pub fn select(to_panel: Panel, house: House) {
  @panel = to_panel
  @cursor = house
}

pub fn move_cursor(direction: Direction) {
  @cursor = @sheet.street.next_door(@cursor, direction) else return
}

pub fn play(move: Move) {
  if not @is_solved { @board.play(move) }
}

pub fn write_grade(grade: Grade) {
  if @selected is some(place) { play(:write(:grade(place, grade))) }
}

pub fn rub_out_grade() {
  place = @selected else return
  grade = @sheet.grade(place) else return
  play(:rub_out(:grade(place, grade)))
}
