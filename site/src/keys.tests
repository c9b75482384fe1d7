import test_tabs { css }
import ./playing { open_game }

with test_tabs

table Key | keys: Str {
  before  | "b"
  street  | "s"
  after   | "a"
  hint    | "h"
  pencil  | "p"
  undo    | "ctrl+z"
  redo    | "ctrl+shift+z"
  right   | "right"
  down    | "down"
  draw    | "shift+down"
  mark    | "space"
  enter   | "enter"
  grade   | "3"
  rub_out | "delete"
}

// Space and Enter go to what has the focus, and the other keys to what's picked out.
test "whatever keys are pressed, what's picked out has the focus" (pressed: [Key; 12]) {
  set_time_limit(120s)
  tab = open_game()
  tab.press("b")
  for key in pressed {
    tab.press(key.keys)
    expect tab.is_focused(css(".plot.selected, #street:has(.cursor.active)"))
  }
}
