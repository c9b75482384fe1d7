// The street has to stay under the hand that's drawing on it.
import random
import test_tabs { BrowserTab, css }
import ./gesture { Point }
import ./playing {
  desk, drag_through, fill_first_maps, hint_button, open_on_phone, read_route, read_struck_steps,
  said, scroll_to_foot, tap,
}
import ./samples { small_street }
import ./windows { common_windows, is_in_window }

with test_tabs

// A test scrolls whatever it aims at into sight, so fingers are aimed at the whole page.
const whole = css(".page")

fn middle_on_page(tab: BrowserTab, house: Str) -> Point {
  (box, origin) = (tab.bounding_box(css("#house-{house} .cottage")), tab.bounding_box(whole))
  Point { x: box.x + box.width / 2.0 - origin.x, y: box.y + box.height * 0.6 - origin.y }
}

// Slides a finger between two houses in this many stretches, and expects the street to keep still.
fn slide(tab: BrowserTab, from: Str, to: Str, stretches: Int = 1) {
  (start, end) = (middle_on_page(tab, from), middle_on_page(tab, to))
  before = tab.bounding_box(css(".street"))
  tab.finger_down(whole, start.x, start.y)
  for done in 1..=stretches {
    point = start.toward(end, F64(done) / F64(stretches))
    tab.finger_move(whole, point.x, point.y)
    expect tab.bounding_box(css(".street")) == before
  }

  tab.finger_up()
}

test "at the foot of the page, drawing the step that a hint has explained adds just that arrow" {
  set_time_limit(5m)
  for (width, height) in [(390, 844), (375, 667), (820, 1180)] {
    tab = open_on_phone("/", width, height)
    for _ in 0..26 { tab.tap(hint_button) }

    expect said(tab)[0] == "He called at A2, and can only have gone on to B2."
    scroll_to_foot(tab)
    slide(tab, "A2", "B2")
    expect read_route(tab) == "A1>A2 B1>A1 C1>B1 A2>B2"
    tab.click("Start over")
    tab.close()
  }
}

test "at any speed, a drag down the street doesn't rub out its own arrow" {
  set_time_limit(120s)
  tab = open_on_phone("/", 390, 844)
  for stretches in [1, 2, 6] {
    tap(tab, "A2")
    for button in ["Hint here", "Why?"] { tab.tap(button) }

    scroll_to_foot(tab)
    slide(tab, "A1", "A2", stretches: stretches)
    expect read_route(tab) == "A1>A2"
    tab.tap("Start over")
  }
}

fn are_in_reach(tab: BrowserTab, houses: [Str], width: Int, height: Int) -> Bool {
  desk_box = tab.bounding_box(desk)
  houses.all(house => {
    box = tab.bounding_box(css("#house-{house}"))
    is_in_window(box, width, height) and not box.overlaps(desk_box)
  })
}

fn signs(tab: BrowserTab) -> List<Text> {
  "{read_route(tab)} {read_struck_steps(tab)}".words().list().map(sign => copy sign)
}

test "in any window, whatever words come or go, a drag changes only the houses that it crosses" {
  set_time_limit(10m)
  tab = open_on_phone("/", 390, 844)
  var rng = random.new(1)
  for (width, height) in common_windows {
    tab.resize(width, height)
    var drags = 0
    while drags < 8 {
      for key in ["h h", "h", "shift+h h", "x", "ctrl+z"][rng.below(5)].words() { tab.press(key) }

      scroll_to_foot(tab)
      if rng.chance(0.3) { tab.scroll_by(css("main"), 0.0, -F64(rng.below(400))) }
      house = small_street.houses()[rng.below(16)]
      (from, to) = (house.name(), rng.sample(small_street.neighbors(house), 1)[0].name())
      if not are_in_reach(tab, [from, to], width, height) { continue }
      before = signs(tab)
      slide(tab, from, to)
      after = signs(tab)
      expect after.all(sign => before.has(sign) or sign == "{from}>{to}")
      expect before.all(sign => after.has(sign) or sign.contains(from) or sign.contains(to))
      drags += 1
    }

    tab.click("Start over")
  }
}

test "in any window, the drag that solves the case doesn't move the street either" {
  set_time_limit(5m)
  tab = open_on_phone("/", 820, 1180)
  fill_first_maps(tab)
  drag_through(tab, "B4 C4 C3 C2 C1 B1 A1 A2 B2 B3")
  for (width, height) in common_windows {
    tab.resize(width, height)
    scroll_to_foot(tab)
    while not are_in_reach(tab, ["B3", "B4"], width, height) {
      tab.scroll_by(css("main"), 0.0, -40.0)
    }

    slide(tab, "B3", "B4")
    expect tab.is_visible("Case closed")
    expect not tab.bounding_box(css(".replay")).overlaps(tab.bounding_box(css(".street")))
    tab.press("ctrl+z")
  }
}

test "an arrow key doesn't move the street during a drag" {
  set_time_limit(120s)
  tab = open_on_phone("/", 375, 667)
  scroll_to_foot(tab)
  (start, before) = (middle_on_page(tab, "B3"), tab.bounding_box(css(".street")))
  tab.finger_down(whole, start.x, start.y)
  tab.press("up")
  expect before.y < 0.0 and tab.bounding_box(css(".street")) == before
}
