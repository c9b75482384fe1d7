// Drawing on the street, by pointer or by key.
//
// A stroke begins when the street is pressed. It ends when it's let go or interrupted, when another
// case opens, or when a solved case comes back into play. Until then the street has to stay where
// it is, or the pointer would cross the wrong houses. So the page keeps its size, and the focus
// stays.
import page { Rect }
import ./board { Move }
import ./game
import ./gesture { Point }
import ./sheet { Fact }
import ./street { Direction, House }

// A press that strays further than this many houses is a drag, even if it draws nothing.
const tap_distance = 0.25

data Stroke {
  pointer: Int,
  start: Point,
  // The house that the pointer was last at. The cursor won't do, since the keys can move that.
  house: House,
  is_tap: Bool = true,
  has_drawn: Bool = false,
  // These were measured as it began.
  page_box: Rect?,
  controls_box: Rect?,
}

var stroke: Stroke? = none

// The sizes to keep. A page that got shorter would scroll or lose its scroll bar, and on a phone
// the controls are above the street.
pub live held_page: Rect? = @stroke?.page_box
pub live held_controls: Rect? = @stroke?.controls_box

// Taking the focus can scroll the page.
pub fn focus_unless_down(id: Str) {
  if @stroke is none { Window.focus(id) }
}

pub fn press(pointer: Int, start: Point) {
  if @stroke is some(held) and held.pointer != pointer { return }
  house = gesture.nearest_house(game.sheet.street, start) else return
  game.select(:street, house)
  @stroke = Stroke {
    pointer,
    start,
    house,
    page_box: page.rect(".page"),
    controls_box: page.rect(".controls"),
  }
}

pub fn drag(pointer: Int, point: Point) {
  var held = @stroke else return
  if held.pointer != pointer { return }
  if not point.is_within(tap_distance, held.start) { held.is_tap = false }
  if not held.is_tap and gesture.house_under(game.sheet.street, point) is some(target) {
    var from = held.house
    for to in gesture.houses_passed(held.house, target) {
      if game.play(step_move(from, to), joins_last: held.has_drawn) { held.has_drawn = true }
      from = to
    }

    held.house = target
    game.select(:street, target)
  }

  @stroke = held
}

fn step_move(from: House, to: House) -> Move {
  if game.is_striking { return game.board.strike_move(:step(from, to)) }
  gesture.step_move(game.sheet.route, from, to)
}

pub fn release(pointer: Int) {
  held = @stroke else return
  if held.pointer != pointer { return }
  @stroke = none
  if held.is_tap {
    game.play(gesture.tap_move(game.sheet.street, game.sheet.route, held.start) else return)
  }
}

// A stroke is interrupted by any command, or by the browser taking the pointer away. What it has
// drawn stays.
pub fn interrupt() { @stroke = none }

task end_when_another_case_opens {
  restart on game.case

  @stroke = none
}

// The stroke that solves a case goes on holding the page still, and isn't heard to end if it's let
// go outside the page.
task end_when_back_in_play {
  run while not game.is_solved

  @stroke = none
}

pub fn step(direction: Direction) {
  to = game.sheet.street.next_door(game.cursor, direction) else return
  game.play(step_move(game.cursor, to))
  game.select(:street, to)
}

pub fn mark() {
  game.play(gesture.next_mark(game.sheet.route, game.cursor) else return)
}

// Rubs out the step from the house at the cursor, or else the step to it, or else its mark.
pub fn rub_out() {
  (sheet, house) = (game.sheet, game.cursor)
  fact: Fact = if sheet.route.next(house) is some(to) {
    :step(house, to)
  } else if sheet.route.previous(house) is some(from) {
    :step(from, house)
  } else {
    sheet.mark_at(house) else return
  }

  game.play(:rub_out(fact))
}
