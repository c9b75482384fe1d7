// Hint here, as a player meets it.
import test_tabs { BrowserTab, css, role }
import ./playing {
  answer_to, desk, drag_through, enter, first_round, hint_button, open_game, open_on_phone, plot,
  read_map, said, solve_first_case, tap, wait_for_case,
}

with test_tabs

const ring = css(".hinted")

fn hint_label(tab: BrowserTab) -> Text { tab.texts(hint_button).join("") }

fn strike(tab: BrowserTab, map: Str, house: Str, grade: Int) {
  tab.press("x")
  enter(tab, map, house, grade)
  tab.press("x")
}

test "one house can be asked about until nothing more follows" {
  tab = open_game()
  tab.click(plot("before", "A4"))
  expect answer_to(tab, "Hint here") == ["The maps have run dry for now. Look at A4 on the street."]
  expect tab.count(ring) == 1 and tab.count(css("#house-A4 .hinted")) == 1
  expect answer_to(tab, "Why?")
    == ["A4 ended with a 1, and no polished pot is that poor. So he skipped it."]
  tab.click("Write it in")
  tab.press("shift+h")
  expect said(tab) == ["Look at A4 on the Before map."] and tab.is_focused(plot("before", "A4"))
  tab.press("h")
  expect said(tab)
    == ["He skipped A4, and left its pot alone. A4 ended with a 1, so it began with a 1."]
  tab.press("h")
  expect tab.name_of(plot("before", "A4")) == "Before A4: 1"
  expect answer_to(tab, "Hint here") == ["Nothing more can be worked out about A4 for now."]
}

test "when nothing follows, nothing is ringed, and Hint is as it was" {
  tab = open_game()
  tab.click(plot("after", "B3"))
  expect answer_to(tab, "Hint here") == ["Nothing more can be worked out about B3 for now."]
  expect tab.count(ring) == 0 and tab.is_disabled("Undo")
  expect answer_to(tab, "Hint") == ["The maps have run dry for now. Look at A2 on the street."]
}

test "the map that the player is on comes first, and from the street the Before map does" {
  tab = open_game()
  strike(tab, "before", "A1", 1)
  strike(tab, "after", "A1", 2)
  expect answer_to(tab, "Hint here") == ["Look at A1 on the After map."]
  expect answer_to(tab, "Why?")
    == ["The row and column of A1 already have 1, 4 and 5. You struck 2. That leaves 3."]
  tab.press("s")
  expect answer_to(tab, "Hint here") == ["Look at A1 on the Before map."]
}

test "the street comes first when the player is on it, and otherwise last" {
  tab = open_game()
  strike(tab, "before", "A4", 4)
  tab.press("s")
  expect answer_to(tab, "Hint here") == ["Look at A4 on the street."]
  tab.click(plot("after", "A4"))
  expect answer_to(tab, "Hint here") == ["Look at A4 on the Before map."]
  expect answer_to(tab, "Why?")
    == ["The row and column of A4 already have 2, 3 and 5. You struck 4. That leaves 1."]
}

test "a step is about the house that its nudge names" {
  tab = open_game()
  tap(tab, "A2")
  tab.press("up")
  expect answer_to(tab, "Hint here") == ["Nothing more can be worked out about A1 for now."]
  tab.press("down")
  expect answer_to(tab, "Hint here") == ["The maps have run dry for now. Look at A2 on the street."]
  expect answer_to(tab, "Why?") == [
    "He called at A2, and can only have come from A1.",
    "Not from B2: it began with a 1, not a 3.",
    "Not from A3: it began with a 5, not a 3.",
  ]
}

test "a dead end is explained by the ways in, and then by the ways out" {
  tab = open_game("/?street=mews&case=4")
  tab.press_in(plot("before", "D4"), "s")
  expect answer_to(tab, "Hint here") == ["Look at D4 on the street."]
  expect answer_to(tab, "Why?") == [
    "He could only reach and leave D4 by way of D3. He never doubles back, so he skipped it.",
    "Not from C4: it began with a 1, not a 4.",
    "Not to C4: it ended with a 3, not a 4.",
  ]
}

test "a house outside the closed loop was skipped" {
  tab = open_game()
  drag_through(tab, first_round)
  expect said(tab) == ["The loop is closed. Follow the pots around it to finish the maps."]
  tab.click(plot("before", "D4"))
  tab.click("Hint here")
  expect answer_to(tab, "Why?") == ["The loop is closed without D4, so he skipped it."]
}

test "it replaces the hint that's showing, and never goes on" {
  tab = open_game()
  for button in ["Hint", "Why?"] { tab.click(button) }

  tab.click(plot("before", "D2"))
  for _ in 0..3 {
    expect answer_to(tab, "Hint here")
      == ["The maps have run dry for now. Look at D2 on the street."]
    expect hint_label(tab) == "Why?"
  }

  expect tab.is_disabled("Undo") and tab.is_disabled("Start over")
  tab.click("Why?")
  expect answer_to(tab, "Hint here")[0].contains("Look at D2") and hint_label(tab) == "Why?"
  tab.click(plot("after", "B3"))
  expect answer_to(tab, "Hint here") == ["Nothing more can be worked out about B3 for now."]
  expect tab.count(ring) == 0 and hint_label(tab) == "Hint"
}

test "a solved case has no Hint here, and Shift+H does nothing" {
  set_time_limit(120s)
  tab = open_game()
  expect tab.is_visible("Hint here")
  solve_first_case(tab)
  saved = tab.stored(:local, "casebook")
  tab.press("shift+h")
  expect tab.is_visible("Case closed") and not tab.is_visible("Hint here")
  expect tab.count(css(".hinted, .hinting")) == 0 and tab.stored(:local, "casebook") == saved
}

test "the words stay until the board changes, and neither Undo nor going back revives them" {
  tab = open_game()
  words: List<Text> = ["Nothing more can be worked out about B3 for now."]
  tab.click(plot("after", "B3"))
  tab.press("shift+h")
  for key in "down p x x delete".words() { tab.press(key) }

  expect said(tab) == words
  tab.press("4")
  expect said(tab) != words
  tab.click("Undo")
  expect said(tab) != words
  tab.press("up")
  expect answer_to(tab, "Hint here") == words
  tab.click("Later case")
  wait_for_case(tab)
  expect said(tab) != words
  tab.back()
  wait_for_case(tab)
  expect said(tab) != words
}

test "Undo brings back neither those words nor the hint that they replaced" {
  tab = open_game()
  tab.click("Hint")
  tab.click(plot("after", "B3"))
  expect answer_to(tab, "Hint here") == ["Nothing more can be worked out about B3 for now."]
  tab.click("Grade 2")
  expect answer_to(tab, "Undo") == [
    "Complete both maps with pots from the shelf, and drag from house to house to draw his round.",
  ]
  expect tab.count(ring) == 0 and hint_label(tab) == "Hint"
}

test "the words go when another tab changes the board" {
  (first, second) = (open_game(), open_game())
  expect answer_to(first, "Hint here") == ["Nothing more can be worked out about A1 for now."]
  enter(second, "before", "A1", 3)
  expect said(first)[0].starts_with("When the maps run dry")
}

test "the words are shown in place of a broken rule's" {
  tab = open_game()
  enter(tab, "before", "A1", 4)
  expect said(tab)[0].starts_with("The 4 at A1 is repeated")
  tab.click(plot("after", "C3"))
  expect answer_to(tab, "Hint here") == ["Nothing more can be worked out about C3 for now."]
}

test "a wrong strike is pointed out in place of what would follow from it, and only then" {
  tab = open_game()
  strike(tab, "before", "A1", 3)
  expect answer_to(tab, "Hint here")
    == ["Something has gone astray. Look again at A1 on the Before map."]
  expect answer_to(tab, "Why?") == ["You were too quick to strike 3 from A1 on the Before map."]
  expect hint_label(tab) == "Rub it out"
  tab.click(plot("before", "D2"))
  expect answer_to(tab, "Hint here") == ["Look at D2 on the street."]
}

test "a wrong pot that bears on the way out of a house doesn't hold back the way in" {
  tab = open_game()
  tap(tab, "A2")
  enter(tab, "after", "B3", 3)
  tab.click(plot("before", "A2"))
  tab.click("Hint here")
  expect tab.count(css("#house-A2 .hinted")) == 1
  expect answer_to(tab, "Why?") == [
    "He called at A2, and can only have come from A1.",
    "Not from B2: it began with a 1, not a 3.",
    "Not from A3: it began with a 5, not a 3.",
  ]
}

test "nor does a wrong strike" {
  tab = open_game("/?street=mews&case=2")
  tap(tab, "B1")
  tab.press("x")
  drag_through(tab, "B1 B2")
  for key in ["up", "shift+h"] { tab.press(key) }

  expect tab.count(css("#house-B1 .hinted")) == 1
  expect answer_to(tab, "Why?") == [
    "He called at B1, and can only have come from A1.",
    "Not from C1: it began with a 5, not a 3.",
    "Not from B2: it began with a 1, not a 3.",
  ]
}

test "a house with no way out is skipped for having no way in, once a mistake bears on the first" {
  tab = open_game("/?street=mews&case=2")
  tab.click(plot("before", "D1"))
  tab.click("Hint here")
  expect answer_to(tab, "Why?") == [
    "The pot from D1 has nowhere to go, so he skipped it.",
    "Not to D2: it ended with a 4, not a 2.",
    "Not to C1: it ended with a 1 or 5, not a 2.",
  ]
  strike(tab, "after", "C1", 5)
  tab.click(plot("before", "D1"))
  tab.click("Hint here")
  expect answer_to(tab, "Why?") == [
    "No pot could have come to D1, so he skipped it.",
    "Not from D2: it began with a 3, 4 or 5, not a 1.",
    "Not from C1: it began with a 5, not a 1.",
  ]
}

test "a wrong mark on a neighbor isn't given as a reason" {
  tab = open_game()
  for key in "s down right space space left space shift+h".words() { tab.press(key) }

  expect tab.count(css("#house-B2 .skipped")) == 1
  expect answer_to(tab, "Why?")[1] == "Not from B2: it began with a 1, not a 3."
}

test "a wrong pot that makes a skipped house's pot seem to have changed is pointed out" {
  tab = open_game()
  enter(tab, "before", "A1", 1)
  tab.click(plot("before", "D1"))
  expect answer_to(tab, "Hint here")
    == ["Something has gone astray. Look again at A1 on the Before map."]
}

test "asking about every house changes no pot, saved work, Undo or Redo" {
  set_time_limit(120s)
  tab = open_game()
  enter(tab, "before", "A1", 3)
  enter(tab, "before", "B1", 2)
  tab.click("Undo")
  saved = tab.stored(:local, "casebook")
  for row in 1..=4 {
    for column in ["A", "B", "C", "D"] {
      tab.click(plot("after", "{column}{row}"))
      for _ in 0..3 { tab.press("shift+h") }
    }
  }

  expect tab.stored(:local, "casebook") == saved
  expect read_map(tab, "before") == "3.4. 2135 5314 ...3"
  tab.click("Redo")
  expect read_map(tab, "before") == "324. 2135 5314 ...3"
  for _ in 0..2 { tab.click("Undo") }

  expect tab.is_disabled("Undo") and tab.is_disabled("Start over")
}

// A screen reader may not announce a status that appears together with its words.
test "on a phone, the status is there to be heard before it has anything to say" {
  set_time_limit(120s)
  tab = open_on_phone("/", 375, 667)
  enter(tab, "before", "A1", 3)
  expect tab.count(role(:status)) == 1 and not tab.screen().contains("When the maps run dry")
  expect tab.bounding_box(desk).height == tab.bounding_box(css(".tools")).height + 18.0
  tab.tap(plot("after", "B3"))
  tab.tap("Hint here")
  expect tab.texts(role(:status)) == ["Nothing more can be worked out about B3 for now."]
}
