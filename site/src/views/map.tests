import test_tabs
import ../playing { enter, open_game, plot, tap }

with test_tabs

test "a blank's name has its pencil marks, for as long as they show" {
  tab = open_game()
  tab.click("Pencil")
  expect tab.name_of(plot("before", "A1")) == "Before A1: blank, could be 1 or 3"
  expect tab.name_of(plot("before", "B4")) == "Before B4: blank, could be 2, 4 or 5"
  expect tab.name_of(plot("after", "C3")) == "After C3: blank, could be 1, 2, 3 or 5"
  expect tab.name_of(plot("before", "C1")) == "Before C1: 4, a clue"
  tab.click("Pencil")
  expect tab.name_of(plot("before", "B4")) == "Before B4: blank"
}

test "the pencil marks in a name follow the route" {
  tab = open_game()
  tab.click("Pencil")
  expect tab.name_of(plot("before", "C4")) == "Before C4: blank, could be 2 or 5"
  tap(tab, "C4")
  expect tab.name_of(plot("before", "C4")) == "Before C4: blank, could be 2"
}

test "a blank with no pencil marks says that nothing fits" {
  tab = open_game()
  tab.click("Pencil")
  enter(tab, "before", "A1", 1)
  enter(tab, "before", "B1", 2)
  expect tab.name_of(plot("before", "D1")) == "Before D1: blank, nothing fits"
}

test "each red pot's name says that it breaks a rule, until it's mended" {
  tab = open_game()
  enter(tab, "before", "A1", 2)
  enter(tab, "after", "C1", 5)
  expect tab.name_of(plot("before", "A1")) == "Before A1: 2, breaks a rule"
  expect tab.name_of(plot("before", "A2")) == "Before A2: 2, a clue, breaks a rule"
  expect tab.name_of(plot("after", "C1")) == "After C1: 5, breaks a rule"
  expect tab.name_of(plot("after", "B1")) == "After B1: 5, a clue, breaks a rule"
  expect tab.name_of(plot("after", "D2")) == "After D2: 5, a clue"
  tab.click("Undo")
  expect tab.name_of(plot("after", "B1")) == "After B1: 5, a clue"
}
