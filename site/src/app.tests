import test_tabs { css }
import ./playing { enter, open_game, plot, read_map }

with test_tabs

test "the maps open with their clues" {
  tab = open_game()
  expect read_map(tab, "before") == "..4. 2135 5314 ...3"
  expect read_map(tab, "after") == ".5.1 4..5 ...4 1..3"
  expect tab.name_of(plot("after", "B1")) == "After B1: 5, a clue"
  expect tab.count(css(".plot.clue")) == 17
}

test "a grade is written from the shelf, changed and rubbed out, on one map only" {
  tab = open_game()
  enter(tab, "after", "A1", 3)
  expect read_map(tab, "after") == "35.1 4..5 ...4 1..3"
  expect read_map(tab, "before") == "..4. 2135 5314 ...3"
  tab.click("Grade 2")
  expect tab.name_of(plot("after", "A1")) == "After A1: 2"
  tab.click("Rub out")
  expect tab.name_of(plot("after", "A1")) == "After A1: blank"
}

test "the keys move and write, but can't leave the map, change a clue or go off the scale" {
  tab = open_game()
  for key in ["up", "left", "3", "right", "6", "right", "1", "backspace", "right", "right", "1"] {
    tab.press(key)
  }

  expect read_map(tab, "before") == "3.41 2135 5314 ...3"
  expect tab.is_focused(plot("before", "D1"))
  tab.press("left")
  expect tab.is_disabled("Grade 1")
}

test "the shelf fades the grades that are in line, and a repeat is marked at both ends" {
  tab = open_game()
  tab.click(plot("before", "A1"))
  expect tab.texts(css(".shelf .taken text")) == ["2", "4", "5"]
  tab.click("Grade 5")
  expect tab.count(css(".plot.faulty")) == 2
  expect tab.count(css("#plot-before-A1.faulty, #plot-before-A3.faulty")) == 2
}
