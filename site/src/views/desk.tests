import test_tabs { css }
import ../playing {
  drag_through, enter, open_game, plot, point_at, read_map, read_route, said, tap,
}

with test_tabs

test "the desk counts the blanks and the steps" {
  tab = open_game()
  expect tab.texts(css(".progress dd")) == ["6 blank", "9 blank", "0 steps"]
  enter(tab, "after", "A1", 3)
  drag_through(tab, "A1 A2 B2 B1")
  expect tab.texts(css(".progress dd")) == ["6 blank", "8 blank", "3 steps"]
  expect tab.count(css(".map.before .trace")) == 3
  drag_through(tab, "B1 A1")
  expect tab.texts(css(".progress dd"))[2] == "loop of 4"
}

test "a broken rule is put into words until it's mended" {
  tab = open_game()
  enter(tab, "before", "A1", 4)
  expect said(tab) == ["The 4 at A1 is repeated in its row or column of the Before map."]
  tab.click("Grade 3")
  expect said(tab)[0].starts_with("When the maps run dry")
}

test "a whole drag is one step to undo, and a move that changes nothing is none" {
  tab = open_game()
  expect tab.is_disabled("Undo") and tab.is_disabled("Redo")
  enter(tab, "before", "A1", 3)
  tab.click("Grade 3")
  drag_through(tab, "C4 C3 C2")
  tab.click("Undo")
  expect read_route(tab) == "" and read_map(tab, "before") == "3.4. 2135 5314 ...3"
  tab.press("ctrl+z")
  expect tab.is_disabled("Undo")
  tab.click("Redo")
  tab.press("ctrl+shift+z")
  expect read_route(tab) == "C3>C2 C4>C3" and tab.is_disabled("Redo")
}

test "Undo in the middle of a drag ends the drag" {
  tab = open_game()
  point_at(tab, "A1")
  tab.pointer_down()
  point_at(tab, "B1")
  tab.press("ctrl+z")
  point_at(tab, "C1")
  tab.pointer_up()
  expect read_route(tab) == "" and tab.count(css(".cottage.unknown")) == 16
}

test "starting over can be undone" {
  tab = open_game()
  expect tab.is_disabled("Start over")
  enter(tab, "before", "A1", 3)
  tab.click("Start over")
  expect read_map(tab, "before") == "..4. 2135 5314 ...3"
  tab.click("Undo")
  expect read_map(tab, "before") == "3.4. 2135 5314 ...3"
}

test "the pencil shows what fits, and follows the route" {
  tab = open_game()
  options = css("#plot-after-B2 .pencil span")
  expect tab.texts(options) == []
  tab.click("Pencil")
  expect tab.texts(options) == ["1", "2", "3"]
  tap(tab, "B2")
  expect tab.texts(options) == ["2", "3"]
}

test "a letter moves to the same house on another panel, where the pot's other place is ringed" {
  tab = open_game()
  drag_through(tab, "B2 A2")
  tab.press("a")
  expect tab.is_focused(plot("after", "A2"))
  expect tab.count(css(".twin")) == 1 and tab.count(css("#plot-before-B2.twin")) == 1
}
