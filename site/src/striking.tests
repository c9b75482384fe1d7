// Striking, as a player meets it.
import test_tabs { BrowserTab, css }
import ./playing { enter, open_game, plot, wait_for_case }

with test_tabs

fn open_striking() -> BrowserTab {
  tab = open_game()
  tab.click("Strike")
  tab
}

fn is_striking(tab: BrowserTab) -> Bool { tab.attribute("Strike", "aria-pressed") == "true" }

fn before(tab: BrowserTab, house: Str) -> Text { tab.name_of(plot("before", house)) }

fn reload(tab: BrowserTab) {
  tab.reload()
  wait_for_case(tab)
}

// Presses the Hint button, by whatever it's called now, and reads the note.
fn ask(tab: BrowserTab, button: Str) -> List<Text> {
  tab.click(button)
  tab.texts(css(".note p, .note li"))
}

test "Strike is turned by its button or X, and is off whenever a case opens" {
  tab = open_game()
  expect not is_striking(tab) and tab.count(css(".shelf.striking")) == 0
  tab.press("x")
  expect is_striking(tab) and tab.count(css(".shelf.striking")) == 1
  tab.click("Strike")
  expect not is_striking(tab)
  tab.press("x")
  tab.click("Later case")
  wait_for_case(tab)
  expect not is_striking(tab)
}

test "a digit strikes a grade from a blank, which is then no pencil mark, and again lifts it" {
  tab = open_striking()
  (struck, red) = (css("#plot-before-B4 s"), css(".faulty, .alarm, .fault"))
  tab.click(plot("before", "B4"))
  for key in ["5", "2"] { tab.press(key) }

  expect before(tab, "B4") == "Before B4: blank, not 2 or 5" and tab.texts(struck) == ["2", "5"]
  expect tab.name_of(plot("after", "B4")) == "After B4: blank"
  tab.click("Pencil")
  expect before(tab, "B4") == "Before B4: blank, could be 4, not 2 or 5"
  expect tab.texts(css("#plot-before-B4 .pencil span")) == ["4"] and tab.count(red) == 0
  tab.press("4")
  expect before(tab, "B4") == "Before B4: blank, nothing fits, not 2, 4 or 5"
  expect tab.texts(struck) == ["2", "4", "5"] and tab.count(red) == 0
  tab.press("4")
  expect before(tab, "B4") == "Before B4: blank, could be 4, not 2 or 5"
  saved = tab.stored(:local, "casebook")
  tab.press_in(plot("before", "C1"), "2")
  expect before(tab, "C1") == "Before C1: 4, a clue" and tab.stored(:local, "casebook") == saved
}

test "a pot lifts its own strike and hides the others, through a reload, Start over and Undo" {
  tab = open_striking()
  for grade in [2, 5] { enter(tab, "before", "B4", grade) }

  tab.click("Strike")
  tab.click("Grade 5")
  expect before(tab, "B4") == "Before B4: 5" and tab.count(css(".plot s")) == 0
  reload(tab)
  tab.click(plot("before", "B4"))
  tab.click("Rub out")
  expect before(tab, "B4") == "Before B4: blank, not 2"
  tab.click("Start over")
  expect before(tab, "B4") == "Before B4: blank"
  tab.click("Undo")
  expect before(tab, "B4") == "Before B4: blank, not 2"
}

test "with Strike on, a filled plot takes no strike, and Delete and Rub out take only the pot" {
  tab = open_striking()
  enter(tab, "before", "B4", 2)
  for key in "x 4 x 2 5 4".words() { tab.press(key) }

  expect before(tab, "B4") == "Before B4: 4"
  for _ in 0..2 {
    tab.press("delete")
    tab.click("Rub out")
    expect before(tab, "B4") == "Before B4: blank, not 2"
  }
}

test "each strike and each lift is one move for Undo" {
  tab = open_striking()
  for key in "1 2 1 6".words() { tab.press(key) }

  for name in ["blank, not 1 or 2", "blank, not 1", "blank"] {
    tab.click("Undo")
    expect before(tab, "A1") == "Before A1: {name}"
  }

  expect tab.is_disabled("Undo") and tab.is_disabled("Start over")
}

test "two tabs share their strikes, but not the switch" {
  (first, second) = (open_striking(), open_game())
  enter(first, "before", "B4", 2)
  expect before(second, "B4") == "Before B4: blank, not 2" and not is_striking(second)
  second.click("Strike")
  enter(second, "before", "B4", 5)
  expect before(first, "B4") == "Before B4: blank, not 2 or 5" and first.is_disabled("Undo")
  enter(first, "before", "B4", 2)
  expect before(second, "B4") == "Before B4: blank, not 5"
}

test "a hint builds on a struck grade, and writes its pot though Strike is on" {
  tab = open_striking()
  enter(tab, "before", "A1", 1)
  expect ask(tab, "Hint") == ["Look at A1 on the Before map."]
  expect ask(tab, "Why?")
    == ["The row and column of A1 already have 2, 4 and 5. You struck 1. That leaves 3."]
  tab.click("Write it in")
  expect before(tab, "A1") == "Before A1: 3" and is_striking(tab)
}

test "a hint finds a wrong pot, and then the wrong strike that it hid" {
  tab = open_striking()
  enter(tab, "before", "A1", 3)
  tab.click("Strike")
  tab.click("Grade 1")
  tab.click("Hint")
  expect ask(tab, "Why?") == ["A1 isn't a 1 on the Before map."]
  tab.click("Rub it out")
  expect ask(tab, "Hint") == ["Something has gone astray. Look again at A1 on the Before map."]
  expect ask(tab, "Why?") == ["You were too quick to strike 3 from A1 on the Before map."]
  tab.click("Rub it out")
  expect before(tab, "A1") == "Before A1: blank"
}
