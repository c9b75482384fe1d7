import test_tabs { css }
import ../playing {
  announcement, drag_through, enter, open_game, point_at, read_route, street, tap,
}

with test_tabs

test "a house's windows show its grades from both maps" {
  tab = open_game()
  expect tab.texts(css("#house-A2 .pane text")) == ["2", "4"]
  enter(tab, "after", "B2", 3)
  expect tab.texts(css("#house-B2 .pane text")) == ["1", "3"]
}

test "a drag draws steps, fills in the houses that it hurried past, and is taken back by backing up" {
  tab = open_game()
  drag_through(tab, "C4 C1 B1 A1 B1")
  expect read_route(tab) == "C1>B1 C2>C1 C3>C2 C4>C3"
}

test "each arrowhead points along its step, on the street and on both maps" {
  tab = open_game()
  drag_through(tab, "A1 B1 B2 A2 A1")
  arrows = List.filled_by(
    4,
    i => tab.attribute(css(".step:nth-child({i + 1}) .arrowhead"), "transform") else "",
  )
  for map in ["before", "after"] {
    for i, arrow in arrows {
      expect tab.attribute(css(".map.{map} .trace:nth-child({i + 1})"), "transform") == arrow
    }
  }

  expect arrows == [
    "translate(50.0 0.0) rotate(0)", "translate(100.0 50.0) rotate(90)",
    "translate(0.0 50.0) rotate(-90)", "translate(50.0 100.0) rotate(180)",
  ]
}

test "a drag that cuts a corner or leaves the street draws nothing, and marks nothing" {
  tab = open_game()
  drag_through(tab, "A1 B2")
  drag_through(tab, "D1 E1")
  expect read_route(tab) == "" and tab.count(css(".cottage.unknown")) == 16
}

test "a drag that has cut a corner goes on from where the pointer is" {
  tab = open_game()
  drag_through(tab, "B3 C4 C3 C2")
  expect read_route(tab) == "C3>C2 C4>C3"
}

test "a drag that has cut a corner leaves alone the arrows that it never touched" {
  tab = open_game()
  drag_through(tab, "D1 A1")
  drag_through(tab, "A1 B2 B3 D3 D1")
  expect read_route(tab) == "B1>A1 C1>B1 D1>C1 B2>B3 D2>D1 B3>C3 C3>D3 D3>D2"
}

test "taps mark a house as visited, then skipped, then neither" {
  tab = open_game()
  for mark in ["visited", "skipped", "unknown"] {
    tap(tab, "B2")
    expect tab.count(css("#house-B2 .cottage.{mark}")) == 1
  }
}

test "a tap rubs out an arrow, but leaves a house on the route alone" {
  tab = open_game()
  drag_through(tab, "A1 C1")
  tap(tab, "B1")
  expect read_route(tab) == "A1>B1 B1>C1"
  tap(tab, "B1", east: 50.0)
  expect read_route(tab) == "A1>B1"
}

test "a step or a mark that breaks a rule turns red" {
  tab = open_game()
  drag_through(tab, "B2 A2")
  drag_through(tab, "C3 C2")
  expect tab.count(css(".step.faulty")) == 1 and tab.count(css(".step:first-child.faulty")) == 1
  drag_through(tab, "A2 B2")
  tap(tab, "A2")
  tap(tab, "A2")
  expect tab.count(css(".alarm")) == 1 and tab.count(css("#house-A2 .alarm")) == 1
}

test "the keys can draw, mark and rub out" {
  tab = open_game()
  tab.focus(street)
  for key in ["shift+right", "shift+down", "shift+right", "shift+left", "down", "space"] {
    tab.press(key)
  }

  expect read_route(tab) == "A1>B1 B1>B2"
  expect tab.texts(css("[aria-live]")).has("B3: 3 before, blank after, visited")
  for key in ["delete", "up", "up", "delete"] { tab.press(key) }

  expect read_route(tab) == "A1>B1" and tab.count(css("#street .cottage.visited")) == 2
}

test "a house is announced with the arrow into it and the arrow out of it" {
  tab = open_game()
  drag_through(tab, "A1 B1 C1")
  expect announcement(tab) == "C1: 4 before, blank after, comes from B1"
  tab.press("left")
  expect announcement(tab) == "B1: blank before, 5 after, comes from A1, leads to C1"
  tab.press("delete")
  expect announcement(tab) == "B1: blank before, 5 after, comes from A1"
  tab.press("delete")
  expect announcement(tab) == "B1: blank before, 5 after, unknown"
}

test "both ends of a red arrow are announced as breaking a rule" {
  tab = open_game()
  drag_through(tab, "B2 A2")
  expect announcement(tab) == "A2: 2 before, 4 after, comes from B2, breaks a rule"
  tab.press("right")
  expect announcement(tab) == "B2: 1 before, blank after, leads to A2, breaks a rule"
}

test "a house that's ringed in red is announced as breaking a rule" {
  tab = open_game()
  tap(tab, "A2")
  tap(tab, "A2")
  expect announcement(tab) == "A2: 2 before, 4 after, skipped, breaks a rule"
}

test "a ringed house between two red arrows says so just once" {
  tab = open_game()
  drag_through(tab, "A4 B4 B3 A3 A4")
  drag_through(tab, "C2 D2 D3")
  tab.press("up")
  expect tab.count(css("#house-D2 .alarm")) == 1
  expect tab.count(css(".step:nth-child(-n+2).faulty")) == 2
  expect announcement(tab) == "D2: 5 before, 5 after, comes from C2, leads to D3, breaks a rule"
}

test "Delete rubs out either kind of mark" {
  tab = open_game()
  for key in "s space right space space delete left delete".words() { tab.press(key) }

  expect tab.count(css("#street .cottage.unknown")) == 16 and tab.is_enabled("Undo")
}

test "Delete at either end of an arrow rubs it out, and brings back the marks that it hid" {
  tab = open_game()
  for key in ["s", "right", "space", "left", "space"] { tab.press(key) }

  for keys in ["shift+right left delete", "shift+right delete"] {
    for key in keys.words() { tab.press(key) }

    expect read_route(tab) == "" and tab.count(css("#house-A1 .visited, #house-B1 .visited")) == 2
  }
}

test "a second finger is ignored, and an interrupted touch keeps what it drew" {
  tab = open_game()
  tab.finger_down(street, 0.0, 0.0)
  tab.finger_down(street, 300.0, 300.0, finger: 2)
  tab.finger_move(street, 200.0, 300.0, finger: 2)
  tab.finger_move(street, 100.0, 0.0)
  tab.cancel_touch()
  point_at(tab, "C1")
  expect read_route(tab) == "A1>B1"
  drag_through(tab, "C3 C4")
  expect read_route(tab) == "A1>B1 C3>C4"
}
