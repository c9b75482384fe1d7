// Striking, as a player meets it.
import test_tabs { BrowserTab, css }
import ./playing {
  announcement, answer_to, drag_through, enter, open_game, plot, read_route, read_struck_steps,
  solve_first_case, street, tap, wait_for_case,
}

with test_tabs

fn open_striking() -> BrowserTab {
  tab = open_game()
  tab.click("Strike")
  tab
}

fn is_striking(tab: BrowserTab) -> Bool { tab.attribute("Strike", "aria-pressed") == "true" }

fn before(tab: BrowserTab, house: Str) -> Text { tab.name_of(plot("before", house)) }

fn reload(tab: BrowserTab) {
  tab.reload()
  wait_for_case(tab)
}

test "Strike is turned by its button or X, and is off whenever a case opens" {
  tab = open_game()
  expect not is_striking(tab) and tab.count(css(".shelf.striking")) == 0
  tab.press("x")
  expect is_striking(tab) and tab.count(css(".shelf.striking")) == 1
  tab.click("Strike")
  expect not is_striking(tab)
  tab.press("x")
  tab.click("Later case")
  wait_for_case(tab)
  expect not is_striking(tab)
}

test "a digit strikes a grade from a blank, which is then no pencil mark, and again lifts it" {
  tab = open_striking()
  (struck, red) = (css("#plot-before-B4 s"), css(".faulty, .alarm, .fault"))
  tab.click(plot("before", "B4"))
  for key in ["5", "2"] { tab.press(key) }

  expect before(tab, "B4") == "Before B4: blank, not 2 or 5" and tab.texts(struck) == ["2", "5"]
  expect tab.name_of(plot("after", "B4")) == "After B4: blank"
  tab.click("Pencil")
  expect before(tab, "B4") == "Before B4: blank, could be 4, not 2 or 5"
  expect tab.texts(css("#plot-before-B4 .pencil span")) == ["4"] and tab.count(red) == 0
  tab.press("4")
  expect before(tab, "B4") == "Before B4: blank, nothing fits, not 2, 4 or 5"
  expect tab.texts(struck) == ["2", "4", "5"] and tab.count(red) == 0
  tab.press("4")
  expect before(tab, "B4") == "Before B4: blank, could be 4, not 2 or 5"
  saved = tab.stored(:local, "casebook")
  tab.press_in(plot("before", "C1"), "2")
  expect before(tab, "C1") == "Before C1: 4, a clue" and tab.stored(:local, "casebook") == saved
}

test "a pot lifts its own strike and hides the others, through a reload, Start over and Undo" {
  tab = open_striking()
  for grade in [2, 5] { enter(tab, "before", "B4", grade) }

  tab.click("Strike")
  tab.click("Grade 5")
  expect before(tab, "B4") == "Before B4: 5" and tab.count(css(".plot s")) == 0
  reload(tab)
  tab.click(plot("before", "B4"))
  tab.click("Rub out")
  expect before(tab, "B4") == "Before B4: blank, not 2"
  tab.click("Start over")
  expect before(tab, "B4") == "Before B4: blank"
  tab.click("Undo")
  expect before(tab, "B4") == "Before B4: blank, not 2"
}

test "with Strike on, a filled plot takes no strike, and Delete and Rub out take only the pot" {
  tab = open_striking()
  enter(tab, "before", "B4", 2)
  for key in "x 4 x 2 5 4".words() { tab.press(key) }

  expect before(tab, "B4") == "Before B4: 4"
  for _ in 0..2 {
    tab.press("delete")
    tab.click("Rub out")
    expect before(tab, "B4") == "Before B4: blank, not 2"
  }
}

test "each strike and each lift is one move for Undo" {
  tab = open_striking()
  for key in "1 2 1 6".words() { tab.press(key) }

  for name in ["blank, not 1 or 2", "blank, not 1", "blank"] {
    tab.click("Undo")
    expect before(tab, "A1") == "Before A1: {name}"
  }

  expect tab.is_disabled("Undo") and tab.is_disabled("Start over")
}

test "two tabs share their strikes, but not the switch" {
  (first, second) = (open_striking(), open_game())
  enter(first, "before", "B4", 2)
  expect before(second, "B4") == "Before B4: blank, not 2" and not is_striking(second)
  second.click("Strike")
  enter(second, "before", "B4", 5)
  expect before(first, "B4") == "Before B4: blank, not 2 or 5" and first.is_disabled("Undo")
  enter(first, "before", "B4", 2)
  expect before(second, "B4") == "Before B4: blank, not 5"
}

test "a hint builds on a struck grade, and writes its pot though Strike is on" {
  tab = open_striking()
  enter(tab, "before", "A1", 1)
  expect answer_to(tab, "Hint") == ["Look at A1 on the Before map."]
  expect answer_to(tab, "Why?")
    == ["The row and column of A1 already have 2, 4 and 5. You struck 1. That leaves 3."]
  tab.click("Write it in")
  expect before(tab, "A1") == "Before A1: 3" and is_striking(tab)
}

test "a hint finds a wrong pot, and then the wrong strike that it hid" {
  tab = open_striking()
  enter(tab, "before", "A1", 3)
  tab.click("Strike")
  tab.click("Grade 1")
  tab.click("Hint")
  expect answer_to(tab, "Why?") == ["A1 isn't a 1 on the Before map."]
  tab.click("Rub it out")
  expect answer_to(tab, "Hint")
    == ["Something has gone astray. Look again at A1 on the Before map."]
  expect answer_to(tab, "Why?") == ["You were too quick to strike 3 from A1 on the Before map."]
  tab.click("Rub it out")
  expect before(tab, "A1") == "Before A1: blank"
  tab.click("Strike")
  drag_through(tab, "A2 B2")
  expect answer_to(tab, "Hint") == ["Something has gone astray. Look again at A2 on the street."]
  expect answer_to(tab, "Why?") == ["You were too quick to strike the step from A2 to B2."]
  tab.click("Rub it out")
  expect read_struck_steps(tab) == "" and read_route(tab) == ""
}

test "a hint builds on struck steps, and draws its arrow though Strike is on" {
  tab = open_striking()
  tap(tab, "A2")
  drag_through(tab, "A2 A1")
  drag_through(tab, "A2 A3")
  expect answer_to(tab, "Hint") == ["The maps have run dry for now. Look at A2 on the street."]
  expect answer_to(tab, "Why?") == [
    "He called at A2, and can only have gone on to B2.",
    "Not to A1: you struck it.",
    "Not to A3: you struck it.",
  ]
  tab.click("Write it in")
  expect read_route(tab) == "A2>B2" and read_struck_steps(tab) == "A2>A1 A2>A3"
}

test "a drag strikes each step that it takes as one move, and an arrow lifts just its own strike" {
  tab = open_striking()
  drag_through(tab, "B2 B1 B2 A2")
  expect read_route(tab) == "" and read_struck_steps(tab) == "B1>B2 B2>A2 B2>B1"
  expect announcement(tab) == "A2: 2 before, 4 after, unknown, not from B2"
  tab.press("right")
  expect announcement(tab) == "B2: 1 before, blank after, unknown, not from B1, not to B1 or A2"
  tab.click("Undo")
  expect read_struck_steps(tab) == "" and tab.is_disabled("Undo")
  tab.click("Redo")
  expect read_struck_steps(tab) == "B1>B2 B2>A2 B2>B1"
  tab.click("Strike")
  drag_through(tab, "B2 A2")
  expect announcement(tab) == "A2: 2 before, 4 after, comes from B2, breaks a rule"
  expect read_struck_steps(tab) == "B1>B2 B2>B1"
}

test "a step is struck against an arrow but not along it, and a solved case shows no strike" {
  set_time_limit(120s)
  tab = open_game()
  drag_through(tab, "A1 A2")
  tab.click("Strike")
  drag_through(tab, "A1 A2")
  expect read_route(tab) == "A1>A2" and read_struck_steps(tab) == ""
  tab.press("shift+up")
  expect announcement(tab) == "A1: blank before, blank after, leads to A2, not from A2"
  enter(tab, "before", "B4", 2)
  strikes = css("main .struck-step, main s")
  expect tab.count(strikes) == 2
  tab.click("Strike")
  solve_first_case(tab)
  expect tab.is_visible("Case closed") and tab.count(strikes) == 0
}

test "striking a step again lifts it, by a drag or by the keys" {
  tab = open_striking()
  drag_through(tab, "A1 D1")
  drag_through(tab, "B1 C1 C2")
  expect read_struck_steps(tab) == "A1>B1 C1>C2 C1>D1"
  for key in "up shift+down shift+left".words() { tab.press(key) }

  expect read_struck_steps(tab) == "A1>B1 C1>D1 C2>B2"
  expect tab.name_of(street).contains("Shift with an arrow strikes a step")
}

test "with Strike on, taps, Space and Delete work on arrows and marks, and leave the strikes" {
  tab = open_game()
  drag_through(tab, "A1 C1")
  tab.click("Strike")
  drag_through(tab, "C1 A1 A2")
  tap(tab, "A1", east: 50.0)
  tap(tab, "A1", east: 50.0)
  expect read_route(tab) == "B1>C1"
  tap(tab, "A2")
  tab.press("space")
  expect announcement(tab) == "A2: 2 before, 4 after, skipped, not from A1, breaks a rule"
  for key in "delete delete up right delete delete".words() { tab.press(key) }

  reload(tab)
  expect read_route(tab) == "" and tab.count(css("#street .cottage.unknown")) == 16
  expect read_struck_steps(tab) == "A1>A2 B1>A1 C1>B1"
}
