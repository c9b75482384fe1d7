// The keys that act at the cursor.
import ./game
import ./pen
import ./street { Direction, Grade }

// Returns false if the key means nothing here.
pub fn press_at_cursor(event: KeyEvent) -> Bool {
  if event.ctrl or event.meta or event.alt or game.is_solved { return false }
  if direction_of(event.key) is some(direction) {
    if event.shift and game.panel == :street {
      pen.step(direction)
    } else {
      game.move_cursor(direction)
    }

    focus_cursor()
  } else if event.key.to_int() is some(number) and Grade.of(number) is some(grade) {
    game.enter_grade(grade)
  } else if event.key is "Backspace" | "Delete" | "0" {
    if game.panel == :street { pen.rub_out() } else { game.rub_out_grade() }
  } else {
    return false
  }

  true
}

table direction_of(key: Str) -> Direction? {
  "ArrowUp"    => :north
  "ArrowRight" => :east
  "ArrowDown"  => :south
  "ArrowLeft"  => :west
  else         => none
}

pub fn focus_cursor() {
  pen.focus_unless_down(match game.panel {
    :map(time) => "plot-{time.name}-{game.cursor.name()}"
    :street => "street"
  })
}
