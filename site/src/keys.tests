import random
import test_tabs { css }
import ./playing { open_game }

with test_tabs

const keys = [
  "b", "s", "a", "h", "shift+h", "p", "x", "ctrl+z", "ctrl+shift+z", "up", "down", "left", "right",
  "shift+down", "shift+left", "space", "enter", "3", "delete",
]

// Space and Enter go to what has the focus, and the other keys to what's picked out.
test "whatever keys are pressed, what's picked out has the focus" {
  set_time_limit(5m)
  tab = open_game()
  tab.press("b")
  var rng = random.new(1)
  for _ in 0..600 {
    tab.press(keys[rng.below(keys.size)])
    expect tab.is_focused(css(".plot.selected, #street:has(.cursor.active)"))
  }
}
