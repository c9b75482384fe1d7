import test_tabs { BrowserTab, css, wait }
import ./playing {
  drag_through, fill_first_maps, first_after, first_before, first_round, open_game, plot, read_map,
  read_route, said, solve_first_case,
}
import ./samples { houses }

with test_tabs

const caption = css(".caption")

// The pots in the windows, a row at a time, with a dot where there's none.
fn read_windows(tab: BrowserTab) -> Text {
  rows = [1, 2, 3, 4].map(row => {
    ["A", "B", "C", "D"]
      .map(column => tab.texts(css("#home-{column}{row} .pot text")).first() else ".")
      .join("")
  })

  rows.join(" ")
}

test "full maps don't close the case, and nor does the round drawn backward" {
  set_time_limit(120s)
  tab = open_game()
  fill_first_maps(tab)
  expect said(tab) == ["Both maps are full. Now close the loop."]
  drag_through(tab, "B3 B2 A2 A1 B1 C1 C2 C3 C4 B4 B3")

  // Only the step from A2 to A1 happens to gain a grade this way round.
  expect tab.count(css(".verdict")) == 0 and tab.count(css(".step.faulty")) == 9
}

test "closing the case plays the night through, from one map to the other" {
  set_time_limit(120s)
  tab = open_game()
  tab.set_frame_rate(10)
  solve_first_case(tab)
  expect tab.has_text(css(".verdict"), "From 17 clues, you traced him to 10 of the 16 houses.")
  expect tab.texts(caption) == ["Dusk. He wipes his feet at B3, and takes their 3."]
  wait(900ms)
  expect read_windows(tab) == "3241 2135 5.14 1423" and tab.texts(css(".loose text")) == ["3"]
  wait(500ms)
  expect tab.texts(css(".loose text")) == ["4"]
  wait(17s)
  expect read_windows(tab) == first_after and tab.count(css(".loose, #stage .thief")) == 0
  tab.click("Watch again")
  expect tab.has_text(caption, "Dusk.") and tab.is_visible("Pause")
}

const thief = css("#stage > g:has(> .thief)")

// Where something is drawn, in the units that put houses 100 apart.
fn position(tab: BrowserTab, target: Str) -> (F64, F64) {
  transform = tab.attribute(target, "transform") else ""
  (x, some(y)) =
    transform.cut(')').0.replace("translate(", "").cut(' ') else panic("it isn't placed")
  (x.to_float() else panic("x is {x}"), y.to_float() else panic("y is {y}"))
}

test "the thief is drawn at each house in turn, and on the road between them" {
  set_time_limit(120s)
  tab = open_game()
  tab.set_frame_rate(10)
  solve_first_case(tab)
  for call, house in houses(first_round) {
    tab.type("Calls made", "{call}")
    expect position(tab, thief) == (100.0 * F64(house.column), 100.0 * F64(house.row))
  }

  // His fourth call is at C3, and from there he goes north to C2.
  tab.type("Calls made", "3")
  tab.click("Play")
  wait(1200ms)
  (x, y) = position(tab, thief)
  expect x == 200.0 and 100.0 < y < 200.0
  (pot_x, pot_y) = position(tab, css(".loose .pot"))
  expect pot_x == x - 17.0 and (pot_y - (y - 36.0)).abs() < 0.2
}

test "the replay can be paused, and moved to any call" {
  set_time_limit(120s)
  tab = open_game()
  solve_first_case(tab)
  tab.click("Pause")
  wait(5s)
  expect tab.value("Calls made") == "0"
  tab.type("Calls made", "3")
  expect tab.texts(caption) == ["At C3 he leaves the pot, now a 3, and takes their 1."]
  expect read_windows(tab) == "3241 2135 5..4 1453"
  expect tab.texts(css(".loose text")) == ["1", "3"] and tab.count(css(".step.walked")) == 3
  expect tab.count(css(".handled")) == 2
    and tab.count(css("#plot-before-C3.handled, #plot-after-C3.handled")) == 2
}

test "a solved case can't be spoiled by a stray key, but can be played again" {
  set_time_limit(120s)
  tab = open_game()
  solve_first_case(tab)
  tab.press_in(plot("before", "A1"), "1")
  expect read_map(tab, "before") == first_before
  tab.click("Start over")
  drag_through(tab, "A1 A2")
  expect read_route(tab) == "A1>A2" and read_map(tab, "before") == "..4. 2135 5314 ...3"
}

test "a quick drag that overshoots the closing step leaves the case solved" {
  set_time_limit(120s)
  tab = open_game()
  fill_first_maps(tab)
  drag_through(tab, "B2 B4 C4 C1 A1 A2 C2")
  expect tab.is_visible("Case closed")
}

test "the replay waits to be started if the player has asked for less motion" {
  set_time_limit(120s)
  tab = open_game()
  tab.set_reduced_motion(true)
  solve_first_case(tab)
  wait(3s)
  expect tab.is_visible("Play") and tab.value("Calls made") == "0"
}
