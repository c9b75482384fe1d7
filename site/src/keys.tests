import random
import test_tabs { BrowserTab, css, open_tab }
import ./playing { enter, hint_button, open_game, plot, said, wait_for_case }

with test_tabs

const keys = [
  "b", "s", "a", "h", "shift+h", "p", "x", "ctrl+z", "ctrl+shift+z", "up", "down", "left", "right",
  "shift+down", "shift+left", "space", "enter", "3", "delete",
]

// Space and Enter go to what has the focus, and the other keys to what's picked out.
test "whatever keys are pressed, what's picked out has the focus" {
  set_time_limit(5m)
  tab = open_game()
  tab.press("b")
  var rng = random.new(1)
  for _ in 0..600 {
    tab.press(keys[rng.below(keys.size)])
    expect tab.is_focused(css(".plot.selected, #street:has(.cursor.active)"))
  }
}

// Holds down a key, or keys such as "shift+h", while the last one repeats.
fn hold(tab: BrowserTab, chord: Str, repeats: Int) {
  held = chord.split('+').list()
  for key in held { tab.key_down(key) }

  for _ in 0..repeats { tab.key_repeat(held[held.size - 1]) }

  for key in held.reversed() { tab.key_up(key) }
}

test "holding H counts as one press, while a held arrow key and Ctrl+Z repeat" {
  tab = open_game()
  hold(tab, "h", 30)
  expect said(tab) == ["The maps have run dry for now. Look at A2 on the street."]
  expect tab.texts(hint_button) == ["Why?"] and tab.is_disabled("Start over")
  tab.press("h")
  expect said(tab) == ["A2 began with a 2 and ended with a 4. The pot changed, so he called there."]
  tab.click(plot("before", "A1"))
  hold(tab, "right", 2)
  expect tab.count(css("#plot-before-D1.selected")) == 1
  for grade in ["1", "2", "3", "4"] { tab.press(grade) }

  hold(tab, "ctrl+z", 2)
  expect tab.name_of(plot("before", "D1")) == "Before D1: 1"
}

// What the game shows after each of four presses. The first finds a mistake at another house.
fn screens_after(focus: Str, chord: Str, repeats: Int) -> List<Text> {
  tab = open_tab("/", browser: "with {repeats} repeats")
  wait_for_case(tab)
  enter(tab, "before", "A1", 1)
  tab.click(plot("before", "D1"))
  tab.focus(focus)
  var screens = List<Text>()
  for _ in 0..4 {
    hold(tab, chord, repeats)
    screens.push(tab.texts(css("main")).join(""))
  }

  screens
}

test "any key that asks for a hint does just the same when it's held as when it's pressed" {
  set_time_limit(5m)
  (focus, chord) = each(
    (plot("before", "D1"), "h"),
    (plot("before", "D1"), "shift+h"),
    (hint_button, "enter"),
    (hint_button, "space"),
    ("Hint here", "enter"),
    ("Hint here", "space"),
  )
  pressed = screens_after(focus, chord, 0)
  expect pressed[0].contains("Something has gone astray.")
  expect screens_after(focus, chord, 4) == pressed
}
