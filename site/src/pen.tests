import random
import test_tabs { BrowserTab, css }
import ./playing {
  drag_through, fill_first_maps, open_game, point_at, read_route, said, wait_for_case,
}
import ./samples { small_street }
import ./street { House }

with test_tabs

// The arrows that a pointer leaves as it moves straight from one house to another. It follows no
// road unless they share a row or a column.
fn sweep(edit arrows: List<(House, House)>, start: House, end: House) {
  if start.row != end.row and start.column != end.column { return }
  var from = start
  while from != end {
    to = House {
      row: from.row + (end.row - from.row).clamp(-1, 1),
      column: from.column + (end.column - from.column).clamp(-1, 1),
    }

    if arrows.has((to, from)) {
      arrows.retain(arrow => arrow != (to, from))
    } else {
      arrows.retain(arrow => arrow.0 != from and arrow.1 != to)
      arrows.push((from, to))
    }

    from = to
  }
}

fn as_read(arrows: [(House, House)]) -> Text {
  arrows
    .sorted_by(arrow => (arrow.0.row, arrow.0.column))
    .map(((from, to)) => "{from.name()}>{to.name()}")
    .join(" ")
}

test "a drag draws on just the roads that the pointer follows, wherever it goes and whatever moves the cursor" {
  set_time_limit(120s)
  (tab, houses) = (open_game(), small_street.houses())
  var rng = random.new(1), arrows = List<(House, House)>()
  for _ in 0..15 {
    stops = rng.sample(houses, 8)
    point_at(tab, stops[0].name())
    tab.pointer_down()
    for stop in 1..stops.size {
      if rng.chance(0.2) { tab.press(["up", "down", "left", "right"][rng.below(4)]) }
      point_at(tab, stops[stop].name())
      sweep(edit arrows, stops[stop - 1], stops[stop])
    }

    tab.pointer_up()
    expect read_route(tab) == as_read(arrows)
  }
}

test "Undo in the middle of a drag ends the drag" {
  tab = open_game()
  point_at(tab, "A1")
  tab.pointer_down()
  point_at(tab, "B1")
  tab.press("ctrl+z")
  point_at(tab, "C1")
  tab.pointer_up()
  expect read_route(tab) == "" and tab.count(css(".cottage.unknown")) == 16
}

test "so does a hint or any other command, and what the drag had drawn stays" {
  key = each("h", "p")
  tab = open_game()
  point_at(tab, "A1")
  tab.pointer_down()
  point_at(tab, "A2")
  tab.press(key)
  point_at(tab, "B2")
  tab.pointer_up()
  expect read_route(tab) == "A1>A2"
  if key == "h" { expect said(tab) == ["Look at A1 on the Before map."] }
}

test "a drag ends when another case opens" {
  tab = open_game()
  tab.click("Later case")
  wait_for_case(tab)
  point_at(tab, "A1")
  tab.pointer_down()
  tab.back()
  wait_for_case(tab)
  point_at(tab, "B1")
  tab.pointer_up()
  expect tab.address() == "/?street=mews&case=1"
  expect read_route(tab) == "" and tab.count(css(".cottage.unknown")) == 16
}

test "the drag that solved a case doesn't go on when another tab starts it over" {
  set_time_limit(120s)
  tab = open_game()
  fill_first_maps(tab)
  drag_through(tab, "B4 C4 C3 C2 C1 B1 A1 A2 B2 B3")
  point_at(tab, "B3")
  tab.pointer_down()
  point_at(tab, "B4")
  expect tab.is_visible("Case closed")
  tab.store(:local, "casebook", `{"unfinished": [[{"level": "mews", "number": 1}, []]]}`)
  point_at(tab, "C4")
  tab.pointer_up()
  expect read_route(tab) == "" and tab.count(css(".cottage.unknown")) == 16
}
