import test_tabs { BrowserTab, css }
import ./playing {
  answer_to, drag_through, enter, first_after, first_before, hint_button, open_game, plot, read_map,
  read_route, said, tap,
}

with test_tabs

test "a hint says where to look, then why, and only then makes the move" {
  tab = open_game()
  tab.click("Hint")
  expect said(tab) == ["The maps have run dry for now. Look at A2 on the street."]
  expect tab.count(css(".hinted")) == 1 and tab.count(css("#house-A2 .hinted")) == 1
  tab.click("Why?")
  expect said(tab) == ["A2 began with a 2 and ended with a 4. The pot changed, so he called there."]
  expect tab.count(css("#street .cottage.visited")) == 0
  tab.click("Write it in")
  expect tab.count(css("#house-A2 .visited")) == 1 and tab.count(css(".hinted")) == 0
  tab.click("Undo")
  expect tab.count(css("#street .cottage.visited")) == 0 and tab.is_visible("Hint")
}

test "a hint lists the neighbors that it rules out" {
  tab = open_game()
  tap(tab, "A2")
  tab.click("Hint")
  tab.click("Why?")
  expect said(tab) == [
    "He called at A2, and can only have come from A1.",
    "Not from B2: it began with a 1, not a 3.",
    "Not from A3: it began with a 5, not a 3.",
  ]
}

test "a hint goes away when the player moves first" {
  tab = open_game()
  tab.click("Hint")
  tab.click("Why?")
  enter(tab, "before", "A1", 3)
  expect tab.is_visible("Hint") and tab.count(css(".hinted")) == 0
}

test "Undo brings back the hint that a move sent away, at the stage that it had reached" {
  tab = open_game()
  for button in ["Hint", "Why?"] { tab.click(button) }

  enter(tab, "before", "A1", 3)
  expect said(tab)[0].starts_with("When the maps run dry")
  expect tab.count(css(".hinted")) == 0 and tab.texts(hint_button) == ["Hint"]
  expect answer_to(tab, "Undo")
    == ["A2 began with a 2 and ended with a 4. The pot changed, so he called there."]
  expect tab.count(css("#house-A2 .hinted")) == 1 and tab.texts(hint_button) == ["Write it in"]
}

test "Space marks the house that a hint has pointed out on the street" {
  tab = open_game()
  for key in ["b", "h", "space"] { tab.press(key) }

  expect tab.count(css("#house-A2 .visited")) == 1
}

test "Space leaves the street alone once a hint has pointed to a map" {
  tab = open_game()
  for key in ["s", "right", "right", "right", "space", "space", "h"] { tab.press(key) }

  expect said(tab) == ["Look at D1 on the Before map."]
  tab.press("space")
  expect tab.count(css("#house-D1 .skipped")) == 1
}

test "a wrong grade that breaks no rule yet is found by a hint" {
  tab = open_game()
  enter(tab, "after", "B3", 3)
  expect tab.count(css(".faulty")) == 0
  tab.click("Hint")
  expect said(tab) == ["Something has gone astray. Look again at B3 on the After map."]
  tab.click("Why?")
  expect said(tab) == ["B3 isn't a 3 on the After map."]
  tab.click("Rub it out")
  expect tab.name_of(plot("after", "B3")) == "After B3: blank"
}

test "a wrong step and a wrong mark are each found by a hint, and rubbed out" {
  tab = open_game()
  drag_through(tab, "A1 B1")
  tap(tab, "D4")
  tab.click("Hint")
  expect said(tab) == ["Something has gone astray. Look again at A1 on the street."]
  tab.click("Why?")
  expect said(tab) == ["He didn't go from A1 to B1."]
  tab.click("Rub it out")
  expect read_route(tab) == ""
  tab.click("Hint")
  tab.click("Why?")
  expect said(tab) == ["He didn't call at D4."]
  tab.click("Rub it out")
  expect tab.count(css("#street .cottage.unknown")) == 16
}

test "hints alone solve the case, and more presses then do nothing" {
  set_time_limit(120s)
  tab = open_game()
  for _ in 0..120 { tab.press("h") }

  expect read_map(tab, "before") == first_before and read_map(tab, "after") == first_after
  expect tab.is_visible("Case closed")
}
