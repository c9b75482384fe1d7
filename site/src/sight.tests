// All of a hint has to be in sight, with no scrolling by hand.
import json
import random
import test_tabs { BrowserTab, css, open_blank_tab }
import ./board { Board }
import ./casebook { Case, Casebook }
import ./hints { hint_for }
import ./playing {
  desk, hint_button, note, open_game, open_on_phone, plot, said, scroll_to_foot, wait_for_case,
}
import ./samples { at }
import ./setter { set_puzzle }
import ./windows { is_in_window, windows }

with test_tabs

const ring = css(".plot.hinted, .home:has(.hinted)")

// This is what "in sight" means. The desk, with its words and its Hint button, is all in the
// window, and so is the ring if there's a hint to go on with. None of them covers another.
fn expect_in_sight(tab: BrowserTab, width: Int, height: Int) {
  (words, button) = (tab.bounding_box(note), tab.bounding_box(hint_button))
  desk_box = tab.bounding_box(desk)
  expect [desk_box, words, button].all(box => is_in_window(box, width, height))
  expect not words.overlaps(button)
  if tab.texts(hint_button) == ["Hint"] { return }
  ringed = tab.bounding_box(ring)
  expect is_in_window(ringed, width, height) and not ringed.overlaps(desk_box)
}

test "on a phone, the house that a hint points at is brought clear of the desk" {
  set_time_limit(120s)
  tab = open_game("/?street=square&case=2")
  tab.resize(375, 667)
  expect tab.attribute("Strike", "aria-pressed") == "false"
  for _ in 0..7 { tab.click(hint_button) }

  expect said(tab)[0].contains("E5 on the street")
  expect_in_sight(tab, 375, 667)
  tab.click("Why?")
  expect tab.count(css("#house-E5 .hinted")) == 1
  expect_in_sight(tab, 375, 667)
}

test "on any phone, each nudge and explanation is in sight with what it points at, by button or key" {
  set_time_limit(5m)
  tab = open_game("/?street=lane&case=1")
  for (width, height) in [(375, 667), (320, 568), (375, 553), (667, 375)] {
    tab.resize(width, height)
    for turn in 0..8 {
      for _ in 0..2 {
        if turn % 2 == 0 { tab.press("h") } else { tab.click(hint_button) }
        expect tab.count(ring) == 1
        expect_in_sight(tab, width, height)
      }

      tab.press("h")
    }
  }
}

test "a hint doesn't move a page that already shows what it points at" {
  set_time_limit(120s)
  tab = open_game()
  tab.resize(1366, 680)
  for _ in 0..12 {
    tab.click(hint_button)
    expect tab.bounding_box(css("html")).y == 0.0
  }
}

test "on a phone, it's in reach with no scrolling, and brings its house clear of the desk" {
  set_time_limit(120s)
  tab = open_on_phone("/?street=square&case=2", 375, 667)
  tab.tap(plot("after", "F5"))
  button = tab.bounding_box("Hint here")
  expect tab.bounding_box(css("html")).y == 0.0 and is_in_window(button, 375, 667)
  expect button.width >= 44.0 and button.height >= 44.0
  tab.tap("Hint here")
  expect said(tab) == ["The maps have run dry for now. Look at F5 on the street."]
  expect tab.count(css("#house-F5 .hinted")) == 1
  expect_in_sight(tab, 375, 667)
}

test "on any phone, the words that nothing follows are in sight" {
  set_time_limit(120s)
  tab = open_on_phone("/", 375, 667)
  for (width, height) in [(375, 667), (320, 568), (375, 553), (667, 375)] {
    tab.resize(width, height)
    tab.tap(plot("before", "A1"))
    for key in ["3", "delete", "shift+h"] { tab.press(key) }

    expect tab.is_visible("Nothing more can be worked out about A1 for now.")
    expect_in_sight(tab, width, height)
  }
}

// A phone that's 600 px high and not yet scrolled, with a desk of this height at its foot.
fn phone_layout(desk_height: F64, ring_top: F64) -> Layout {
  Layout {
    window_height: 600.0,
    scrolled: 0.0,
    below_masthead: Rect { x: 0.0, y: 100.0, width: 400.0, height: 1200.0 },
    after_plots: Rect { x: 200.0, y: 120.0, width: 180.0, height: 180.0 },
    desk: Rect { x: 0.0, y: max(596.0 - desk_height, 100.0), width: 400.0, height: desk_height },
    ringed: Rect { x: 50.0, y: ring_top, width: 40.0, height: 40.0 },
  }
}

test "the page scrolls just far enough for the ring, unless the desk needs it to go further" {
  expect phone_layout(96.0, 450.0).distance_to_scroll() == 0.0
  expect phone_layout(96.0, 700.0).distance_to_scroll() == 250.0

  // The ring allows no more than 110 px, but this desk needs 114 to clear the masthead.
  expect phone_layout(610.0, 120.0).distance_to_scroll() == 114.0
}

test "on a large phone held sideways, what Hint here and Hint say is in sight" {
  set_time_limit(120s)
  for (width, height) in [(915, 412), (932, 430)] {
    tab = open_on_phone("/", width, height)
    tab.tap(plot("after", "B3"))
    tab.press("shift+h")
    expect said(tab) == ["Nothing more can be worked out about B3 for now."]
    expect_in_sight(tab, width, height)
    tab.press("h")
    expect said(tab) == ["The maps have run dry for now. Look at A2 on the street."]
    expect tab.texts(hint_button) == ["Why?"] and tab.count(css("#house-A2 .hinted")) == 1
    expect_in_sight(tab, width, height)
  }
}

test "a hint that scrolls up to a map doesn't leave its words behind" {
  set_time_limit(120s)
  tab = open_on_phone("/", 915, 412)
  var heard = List<Text>()
  for press in 1..=8 {
    scroll_to_foot(tab)
    tab.tap(hint_button)
    heard.push(said(tab)[0])
    if press % 3 != 0 { expect_in_sight(tab, 915, 412) }
  }

  expect heard[6..] == [
    "Look at A1 on the Before map.",
    "He carried a pot from A1 to A2, adding one grade. A2 ended with a 4, so A1 began with a 3.",
  ]
}

test "on a short laptop screen, every hint of a large case is in sight" {
  set_time_limit(10m)
  tab = open_game("/?street=square&case=2")
  tab.resize(1366, 650)
  for press in 1..=303 {
    tab.press("h")
    if press == 14 {
      expect said(tab) is ["He called at D4, and can only have come from E4.", _, _, _]
      expect not tab.bounding_box(css(".after .plots")).overlaps(tab.bounding_box(desk))
    }

    if press % 3 != 0 { expect_in_sight(tab, 1366, 650) }
  }

  expect tab.is_visible("Case closed")
}

// Here B4 has six reasons, which was the longest explanation in a search of 60 Square cases.
fn open_wordiest_case(has_touch_screen: Bool) -> BrowserTab {
  case = Case { level: :square, number: 42 }
  var board = Board(set_puzzle(case.level, case.number)), book = Casebook {}
  for _ in 0..45 {
    board.play((hint_for(board, at("A1")) else panic("it's unsolved")).move())
  }

  book.record(case, board)
  tab = open_blank_tab()
  if has_touch_screen { tab.add_touch_screen() }
  tab.store(:local, "casebook", json.encode(book))
  tab.visit("/?street=square&case=42")
  wait_for_case(tab)
  tab
}

fn ask_about_wordiest_house(tab: BrowserTab) {
  tab.focus(plot("before", "B4"))
  for key in ["s", "shift+h", "h"] { tab.press(key) }

  expect said(tab)[1..].size == 6
}

test "in any window, wherever it's scrolled to, all of whatever a hint says and rings is in sight" {
  set_time_limit(10m)
  has_touch_screen = each(false, true)
  tab = open_wordiest_case(has_touch_screen)
  var rng = random.new(if has_touch_screen { 1 } else { 2 })
  for (width, height) in windows {
    tab.resize(width, height)
    ask_about_wordiest_house(tab)
    expect_in_sight(tab, width, height)
    for _ in 0..5 {
      column = ["A", "B", "C", "D", "E", "F"][rng.below(6)]
      tab.focus(plot(["before", "after"][rng.below(2)], "{column}{1 + rng.below(6)}"))
      for (button, key) in [("Hint here", "shift+h"), (hint_button, "h")] {
        tab.scroll_by(css("main"), 0.0, [-5000.0, 150.0, 5000.0][rng.below(3)])
        if rng.chance(0.5) { tab.click(button) } else { tab.press(key) }
        expect_in_sight(tab, width, height)
      }
    }
  }
}

test "in a window that can't hold them all, the words and the button come before the ring" {
  set_time_limit(120s)
  tab = open_wordiest_case(true)
  for (width, height) in [(320, 400), (360, 250), (667, 250), (915, 250)] {
    tab.resize(width, height)
    ask_about_wordiest_house(tab)
    expect is_in_window(tab.bounding_box(desk), width, height)
  }
}
