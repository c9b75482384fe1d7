import test_tabs { css }
import ./playing { enter, open_game, plot, read_map }

with test_tabs

test "the maps open with their clues" {
  tab = open_game()
  expect read_map(tab, "before") == "..4. 2135 5314 ...3"
  expect read_map(tab, "after") == ".5.1 4..5 ...4 1..3"
  expect tab.name_of(plot("after", "B1")) == "After B1: 5, a clue"
  expect tab.count(css(".plot.clue")) == 17
}

test "a grade is written from the shelf, changed and rubbed out, on one map only" {
  tab = open_game()
  enter(tab, "after", "A1", 3)
  expect read_map(tab, "after") == "35.1 4..5 ...4 1..3"
  expect read_map(tab, "before") == "..4. 2135 5314 ...3"
  tab.click("Grade 2")
  expect tab.name_of(plot("after", "A1")) == "After A1: 2"
  tab.click("Rub out")
  expect tab.name_of(plot("after", "A1")) == "After A1: blank"
}

test "the keys move and write, but can't leave the map, change a clue or go off the scale" {
  tab = open_game()
  for key in ["up", "left", "3", "right", "6", "right", "1", "backspace", "right", "right", "1"] {
    tab.press(key)
  }

  expect read_map(tab, "before") == "3.41 2135 5314 ...3"
  expect tab.is_focused(plot("before", "D1"))
  tab.press("left")
  expect tab.is_disabled("Grade 1")
}

test "the shelf fades the grades that are in line, and a repeat is marked at both ends" {
  tab = open_game()
  tab.click(plot("before", "A1"))
  expect tab.texts(css(".shelf .taken text")) == ["2", "4", "5"]
  tab.click("Grade 5")
  expect tab.count(css(".plot.faulty")) == 2
  expect tab.count(css("#plot-before-A1.faulty, #plot-before-A3.faulty")) == 2
}

test "the help opens by its button or its key, and keys pressed in it don't reach the maps" {
  tab = open_game("/?street=crescent&case=1")
  tab.click("How to play")
  expect tab.has_text(css("dialog"), "Grades run from 1 to 6")
  tab.press("1")
  tab.click("To the case")
  expect tab.count(css("dialog")) == 0 and tab.is_disabled("Undo")
  tab.press("?")
  expect tab.count(css("dialog")) == 1
}

test "the largest street fits a phone, a tablet and a small laptop" {
  tab = open_game("/?street=square&case=1")
  for (width, height) in [(340, 700), (768, 1024), (920, 700), (1366, 680)] {
    tab.resize(width, height)
    expect not tab.overflows_horizontally(css("html"))
  }

  for part in [".shelf", ".note"] {
    box = tab.bounding_box(css(part))
    expect box.y + box.height <= 680.0
  }
}

test "a hint that's been explained fits a tablet on its side" {
  tab = open_game()
  tab.resize(1024, 768)
  tab.click("Hint")
  tab.click("Why?")
  expect not tab.overflows_horizontally(css("html"))
}

test "a long case number fits a phone" {
  tab = open_game("/?street=mews&case=20270109")
  tab.resize(360, 640)
  expect not tab.overflows_horizontally(css("html"))
}

test "the page survives random use" {
  set_time_limit(120s)
  open_game().run_random_steps(60)
}
