// All of a hint has to be in sight, with no scrolling by hand.
import test_tabs { BoundingBox, BrowserTab, css }
import ./playing { hint_button, open_game, open_on_phone, plot, said, scroll_to_foot }

with test_tabs

const ring = css(".plot.hinted, .home:has(.hinted)")

fn is_in_window(box: BoundingBox, width: Int, height: Int) -> Bool {
  0.0 <= box.x <= F64(width) - box.width and 0.0 <= box.y <= F64(height) - box.height
}

// Expects the words, the Hint button and any ring to be in the window, with none over another.
fn expect_in_sight(tab: BrowserTab, width: Int, height: Int) {
  desk = tab.bounding_box(css("section.desk"))
  (words, button) = (tab.bounding_box(css(".note")), tab.bounding_box(hint_button))
  expect is_in_window(words, width, height) and is_in_window(button, width, height)
  expect not words.overlaps(button)
  if tab.count(ring) == 0 { return }
  ringed = tab.bounding_box(ring)
  expect is_in_window(ringed, width, height) and not ringed.overlaps(desk)
}

test "on a large phone held sideways, what Hint here and Hint say is in sight" {
  set_time_limit(120s)
  for (width, height) in [(915, 412), (932, 430)] {
    tab = open_on_phone("/", width, height)
    tab.tap(plot("after", "B3"))
    tab.press("shift+h")
    expect said(tab) == "Nothing more can be worked out about B3 for now."
    expect_in_sight(tab, width, height)
    tab.press("h")
    expect said(tab) == "The maps have run dry for now. Look at A2 on the street."
    expect tab.texts(hint_button) == ["Why?"] and tab.count(css("#house-A2 .hinted")) == 1
    expect_in_sight(tab, width, height)
  }
}

test "a hint that scrolls up to a map doesn't leave its words behind" {
  set_time_limit(120s)
  tab = open_on_phone("/", 915, 412)
  var heard = List<Text>()
  for press in 1..=8 {
    scroll_to_foot(tab)
    tab.tap(hint_button)
    heard.push(said(tab))
    if press % 3 != 0 { expect_in_sight(tab, 915, 412) }
  }

  expect heard[6..] == [
    "Look at A1 on the Before map.",
    "He carried a pot from A1 to A2, adding one grade. A2 ended with a 4, so A1 began with a 3.",
  ]
}

test "on a short laptop screen, every hint of a large case is in sight" {
  set_time_limit(10m)
  tab = open_game("/?street=square&case=2")
  tab.resize(1366, 650)
  for press in 1..=303 {
    tab.press("h")
    if press == 14 {
      expect said(tab) == "He called at D4, and can only have come from E4."
      expect tab.count(css(".note li")) == 3
    }

    if press % 3 != 0 { expect_in_sight(tab, 1366, 650) }
  }

  expect tab.is_visible("Case closed")
}
