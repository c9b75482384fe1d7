import test_tabs { BrowserTab, css, open_blank_tab }
import ./playing {
  answer_to, drag_through, enter, note, open_game, plot, read_map, read_route, tap, wait_for_case,
}
import ./windows { is_in_window, windows }

with test_tabs

test "the maps open with their clues" {
  tab = open_game()
  expect read_map(tab, "before") == "..4. 2135 5314 ...3"
  expect read_map(tab, "after") == ".5.1 4..5 ...4 1..3"
  expect tab.name_of(plot("after", "B1")) == "After B1: 5, a clue"
  expect tab.count(css(".plot.clue")) == 17
}

fn explain_next_move(tab: BrowserTab) -> Text {
  tab.click("Hint")
  answer_to(tab, "Why?")[0]
}

test "the first moves in README.md can be made, and are those that Hint would give" {
  tab = open_game("/?street=mews&case=1")
  expect explain_next_move(tab).ends_with("The pot changed, so he called there.")
  tap(tab, "A2")
  expect explain_next_move(tab) == "He called at A2, and can only have come from A1."
  drag_through(tab, "A1 A2")
  expect explain_next_move(tab).ends_with("so A1 began with a 3.")
  tab.click(plot("before", "A1"))
  tab.press("3")
  expect read_route(tab) == "A1>A2" and read_map(tab, "before") == "3.4. 2135 5314 ...3"
}

test "a grade is written from the shelf, changed and rubbed out, on one map only" {
  tab = open_game()
  enter(tab, "after", "A1", 3)
  expect read_map(tab, "after") == "35.1 4..5 ...4 1..3"
  expect read_map(tab, "before") == "..4. 2135 5314 ...3"
  tab.click("Grade 2")
  expect tab.name_of(plot("after", "A1")) == "After A1: 2"
  tab.click("Rub out")
  expect tab.name_of(plot("after", "A1")) == "After A1: blank"
}

test "the keys move and write, but can't leave the map, change a clue or go off the scale" {
  tab = open_game()
  for key in ["up", "left", "3", "right", "6", "right", "1", "backspace", "right", "right", "1"] {
    tab.press(key)
  }

  expect read_map(tab, "before") == "3.41 2135 5314 ...3"
  expect tab.is_focused(plot("before", "D1"))
  tab.press("left")
  expect tab.is_disabled("Grade 1")
}

test "the shelf fades the grades that are in line, and a repeat is marked at both ends" {
  tab = open_game()
  tab.click(plot("before", "A1"))
  expect tab.texts(css(".shelf .taken text")) == ["2", "4", "5"]
  tab.click("Grade 5")
  expect tab.count(css(".plot.faulty")) == 2
  expect tab.count(css("#plot-before-A1.faulty, #plot-before-A3.faulty")) == 2
}

test "the help opens by its button or its key, and keys pressed in it don't reach the maps" {
  tab = open_game("/?street=crescent&case=1")
  tab.click("How to play")
  expect tab.has_text(css("dialog"), "Grades run from 1 to 6")
  tab.press("1")
  tab.click("To the case")
  expect tab.count(css("dialog")) == 0 and tab.is_disabled("Undo")
  tab.press("?")
  expect tab.count(css("dialog")) == 1
}

test "the help says that both sides are needed, and not that neither can be finished alone" {
  tab = open_game()
  tab.click("How to play")
  expect tab.is_visible("You need both the maps and the route, and you never have to guess.")
  expect not tab.has_text(css("dialog"), "Neither the maps nor the route can be finished alone")
}

test "the help explains striking, shows its sign and lists its key" {
  tab = open_game()
  tab.click("How to play")
  expect tab.is_visible("Striking out") and tab.count(css("dialog .struck-step")) == 1
  expect tab.has_text(css("dialog"), "Turn Strike on or off")
}

test "the help explains Hint here, and lists its key" {
  tab = open_game()
  tab.click("How to play")
  expect tab.has_text(css("dialog"), "To ask about one house, pick it out and press Hint here.")
  expect tab.texts(css("dialog dt")).has("Hint here")
}

test "the largest street fits a phone, a tablet and a small laptop" {
  tab = open_game("/?street=square&case=1")
  for (width, height) in [(340, 700), (768, 1024), (920, 700), (1366, 680)] {
    tab.resize(width, height)
    expect not tab.overflows_horizontally(css("html"))
  }

  for part in [css(".shelf"), note] { expect is_in_window(tab.bounding_box(part), 1366, 680) }
}

test "a hint that's been explained fits a tablet on its side" {
  tab = open_game()
  tab.resize(1024, 768)
  tab.click("Hint")
  tab.click("Why?")
  expect not tab.overflows_horizontally(css("html"))
}

test "a long case number fits a phone" {
  tab = open_game("/?street=mews&case=20270109")
  tab.resize(360, 640)
  expect not tab.overflows_horizontally(css("html"))
}

const widths = Set.of(windows.map(window => window.0))

// The widths at which one of these boxes is too narrow for what's in it. The window is a short one,
// since that narrows the maps and the desk.
fn spills(tab: BrowserTab, boxes: [Str]) -> List<Int> {
  var found = List<Int>()
  for width in widths {
    tab.resize(width, 600)
    if boxes.any(box => tab.overflows_horizontally(css(box))) { found.push(width) }
  }

  found
}

test "at any width, the largest case fits the page, and the desk holds each stage of a hint" {
  set_time_limit(120s)
  tab = open_blank_tab()
  tab.set_reduced_motion(true)
  tab.store(:local, "casebook", `{"solved": [{"level": "square", "number": 999999999}]}`)
  tab.visit("/?street=square&case=999999999")
  wait_for_case(tab)
  expect spills(tab, ["html", ".verdict"]) == []
  for button in ["Start over", "Hint", "Why?"] {
    tab.click(button)
    expect spills(tab, ["html", "section.desk"]) == []
  }
}

test "on a touch screen, where buttons are larger, the desk's icons stay in one row" {
  set_time_limit(120s)
  tab = open_blank_tab()
  tab.add_touch_screen()
  tab.visit("/")
  wait_for_case(tab)
  for button in ["Hint", "Why?"] { tab.click(button) }

  expect spills(tab, ["section.desk"]) == []
  for width in widths {
    tab.resize(width, 600)
    icons = tab.bounding_boxes(css(".tools > .icon"))
    expect icons.all(icon => icon.y == icons[0].y and icon.width >= 24.0)
  }
}

test "the page survives random use" {
  set_time_limit(120s)
  open_game().run_random_steps(60)
}
