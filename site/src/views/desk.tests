import test_tabs { BrowserTab, css }
import ../playing {
  desk, drag_through, enter, note, open_game, open_on_phone, plot, point_at, read_map, read_route,
  said, tap,
}
import ../windows { is_in_window }

with test_tabs

test "the desk counts the blanks and the steps" {
  tab = open_game()
  expect tab.texts(css(".progress dd")) == ["6 blank", "9 blank", "0 steps"]
  enter(tab, "after", "A1", 3)
  drag_through(tab, "A1 A2 B2 B1")
  expect tab.texts(css(".progress dd")) == ["6 blank", "8 blank", "3 steps"]
  expect tab.count(css(".map.before .trace")) == 3
  drag_through(tab, "B1 A1")
  expect tab.texts(css(".progress dd"))[2] == "loop of 4"
}

test "a broken rule is put into words until it's mended" {
  tab = open_game()
  enter(tab, "before", "A1", 4)
  expect said(tab) == ["The 4 at A1 is repeated in its row or column of the Before map."]
  tab.click("Grade 3")
  expect said(tab)[0].starts_with("When the maps run dry")
}

test "a whole drag is one step to undo, and a move that changes nothing is none" {
  tab = open_game()
  expect tab.is_disabled("Undo") and tab.is_disabled("Redo")
  enter(tab, "before", "A1", 3)
  tab.click("Grade 3")
  drag_through(tab, "C4 C3 C2")
  tab.click("Undo")
  expect read_route(tab) == "" and read_map(tab, "before") == "3.4. 2135 5314 ...3"
  tab.press("ctrl+z")
  expect tab.is_disabled("Undo")
  tab.click("Redo")
  tab.press("ctrl+shift+z")
  expect read_route(tab) == "C3>C2 C4>C3" and tab.is_disabled("Redo")
}

test "starting over can be undone" {
  tab = open_game()
  expect tab.is_disabled("Start over")
  enter(tab, "before", "A1", 3)
  tab.click("Start over")
  expect read_map(tab, "before") == "..4. 2135 5314 ...3"
  tab.click("Undo")
  expect read_map(tab, "before") == "3.4. 2135 5314 ...3"
}

test "the pencil shows what fits, and follows the route" {
  tab = open_game()
  options = css("#plot-after-B2 .pencil span")
  expect tab.texts(options) == []
  tab.click("Pencil")
  expect tab.texts(options) == ["1", "2", "3"]
  tap(tab, "B2")
  expect tab.texts(options) == ["2", "3"]
}

test "a letter moves to the same house on another panel, where the pot's other place is ringed" {
  tab = open_game()
  drag_through(tab, "B2 A2")
  tab.press("a")
  expect tab.is_focused(plot("after", "A2"))
  expect tab.count(css(".twin")) == 1 and tab.count(css("#plot-before-B2.twin")) == 1
}

fn expect_under_after_map(tab: BrowserTab) {
  (box, map) = (tab.bounding_box(desk), tab.bounding_box(css(".map.after")))
  expect box.x == map.x and box.width == map.width and box.y > map.y + map.height
  expect tab.texts(css(".progress dd")) == ["6 blank", "9 blank", "0 steps"]
}

test "in a low window, the desk lies along the foot for as long as a hint shows" {
  set_time_limit(120s)
  tab = open_on_phone("/", 915, 412)
  expect_under_after_map(tab)
  tab.press("h")
  (box, words) = (tab.bounding_box(desk), tab.bounding_box(note))
  (before, after) = (tab.bounding_box(css(".map.before")), tab.bounding_box(css(".map.after")))
  expect box.x == before.x and box.x + box.width == after.x + after.width
  expect box.y + box.height == 408.0
  expect words.x + words.width <= tab.bounding_box(css(".tools")).x
  expect not tab.is_visible(css(".progress"))
  for _ in 0..2 { tab.press("h") }

  expect_under_after_map(tab)
}

test "with no hint, the desk stays in a narrow window only if that's at least 560 px high" {
  set_time_limit(120s)
  tab = open_on_phone("/?street=square&case=1", 375, 560)
  expect tab.bounding_box(css("html")).y == 0.0 and is_in_window(tab.bounding_box(desk), 375, 560)
  tab.resize(375, 559)
  (box, street) = (tab.bounding_box(desk), tab.bounding_box(css(".street")))
  expect box.y >= street.y + street.height and box.y >= 559.0
}
