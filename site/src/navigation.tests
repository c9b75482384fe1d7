import test_tabs { css, open_blank_tab, wait }
import ./playing {
  drag_through, enter, first_after, open_game, read_map, read_route, solve_first_case, tap,
  wait_for_case,
}

with test_tabs

const lane_clues = ".... ..31 13.. ..1."

test "a link opens its case, and a bad one falls back to the latest" {
  tab = open_game("/?street=lane&case=1")
  expect read_map(tab, "before") == lane_clues
  expect tab.title() == "The Improving Thief: Lane, case 1"
  tab.visit("/?street=lane&case=-4")
  wait_for_case(tab)
  expect tab.address() == "/?street=lane&case=1" and read_map(tab, "before") == lane_clues
}

test "the links go to the next case and the one before, up to the last number" {
  tab = open_game("/?street=lane&case=999999998")
  tab.click("Later case")
  wait_for_case(tab)
  expect tab.address() == "/?street=lane&case=999999999"
  expect tab.attribute(css("[aria-label='Later case']"), "href") is none
  tab.click("Earlier case")
  wait_for_case(tab)
  expect tab.address() == "/?street=lane&case=999999998"
}

test "the largest street has seven grades" {
  tab = open_game()
  tab.click("Square, 6 by 6")
  wait_for_case(tab)
  expect read_map(tab, "before") == "..6... .5.... ...... 7..3.. ...... ...4.."
  expect tab.texts(css(".shelf text")) == ["1", "2", "3", "4", "5", "6", "7"]
}

test "each case keeps its own work, through Back and a reload, and Undo stays within a case" {
  tab = open_game()
  enter(tab, "before", "A1", 3)
  drag_through(tab, "A1 A2")
  tab.click("Lane, 4 by 4")
  wait_for_case(tab)
  expect read_map(tab, "before") == lane_clues and read_route(tab) == "" and tab.is_disabled("Undo")
  tab.back()
  wait_for_case(tab)
  tab.reload()
  wait_for_case(tab)
  expect read_map(tab, "before") == "3.4. 2135 5314 ...3" and read_route(tab) == "A1>A2"
}

test "a mark that's hidden by an arrow is still there after a reload" {
  tab = open_game()
  tap(tab, "A2")
  drag_through(tab, "A2 B2")
  tab.reload()
  wait_for_case(tab)
  tap(tab, "A2", east: 50.0)
  expect read_route(tab) == ""
  expect tab.count(css("#house-A2 .visited")) == 1 and tab.count(css("#house-B2 .unknown")) == 1
}

test "Undo, Redo and Start over are all saved" {
  for (buttons, first_row) in [("Undo", "3.4."), ("Undo,Redo", "324."), ("Start over", "..4.")] {
    tab = open_game()
    enter(tab, "before", "A1", 3)
    enter(tab, "before", "B1", 2)
    for button in buttons.split(',') { tab.click(button) }

    tab.reload()
    wait_for_case(tab)
    expect read_map(tab, "before") == "{first_row} 2135 5314 ...3"
    tab.close()
  }
}

test "changing one's mind while a case loads ends on the last choice" {
  tab = open_game()
  tab.click("Square, 6 by 6")
  tab.press("3")
  tab.click("Mews, 4 by 4")
  wait(1s)
  expect read_map(tab, "before") == "..4. 2135 5314 ...3" and tab.count(css(".loading")) == 0
}

test "a solved case stays solved, and the next one follows it" {
  set_time_limit(120s)
  tab = open_game()
  solve_first_case(tab)
  tab.click("Next case")
  wait_for_case(tab)
  expect tab.texts(css(".cases .number")) == ["Case 2 unsolved"] and tab.is_visible("Hint")
  tab.click("Earlier case")
  wait_for_case(tab)
  expect tab.texts(css(".cases .number")) == ["Case 1 solved"]
  expect read_map(tab, "after") == first_after and tab.is_visible("Next case")
}

test "two tabs share a case's work, and neither disturbs the other's case" {
  (first, second) = (open_game(), open_game())
  third = open_game("/?street=lane&case=1")
  enter(first, "before", "A1", 3)
  enter(second, "before", "B1", 2)
  enter(third, "before", "A1", 5)
  expect read_map(first, "before") == "324. 2135 5314 ...3" and first.is_disabled("Undo")
  expect read_map(second, "before") == "324. 2135 5314 ...3" and second.is_enabled("Undo")
  expect read_map(third, "before") == "5... ..31 13.. ..1."
}

test "the game goes on when what's saved is damaged, or nothing can be saved" {
  tab = open_blank_tab()
  tab.store(:local, "casebook", `{"solved": "all of them"}`)
  tab.visit("/")
  wait_for_case(tab)
  tab.set_storage_full(true)
  enter(tab, "before", "A1", 3)
  enter(tab, "before", "B1", 2)
  expect read_map(tab, "before") == "324. 2135 5314 ...3"
}

// The page wrote this before there were strikes.
const earlier_casebook = [
  `{"latest":{"level":"mews","number":1},"solved":[],"unfinished":[[{"level":"mews","number":1},[`,
  `{"grade":[{"time":"before","house":{"row":0,"column":0}},3]},`,
  `{"step":[{"row":1,"column":0},{"row":1,"column":1}]},`,
  `{"visited":{"row":1,"column":0}},{"skipped":{"row":3,"column":3}}]]]}`,
]

test "work that an earlier version saved still opens" {
  tab = open_blank_tab()
  tab.store(:local, "casebook", earlier_casebook.join(""))
  tab.visit("/")
  wait_for_case(tab)
  expect read_map(tab, "before") == "3.4. 2135 5314 ...3" and read_route(tab) == "A2>B2"
  expect tab.count(css("#house-D4 .skipped")) == 1
}
