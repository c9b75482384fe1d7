// The street has to stay under the hand that's drawing on it.
import test_tabs { BrowserTab }
import ./playing { hint_button, open_on_phone, read_route, said, scroll_to_foot, street, tap }
import ./gesture { middle_of }
import ./samples { at }

with test_tabs

// Slides a finger between two houses in this many stretches, and expects the street to keep still.
fn slide(tab: BrowserTab, from: Str, to: Str, stretches: Int = 1) {
  (start, end) = (middle_of(at(from)), middle_of(at(to)))
  before = tab.bounding_box(street)
  tab.finger_down(street, 100.0 * start.x, 100.0 * start.y)
  for done in 1..=stretches {
    point = start.toward(end, F64(done) / F64(stretches))
    tab.finger_move(street, 100.0 * point.x, 100.0 * point.y)
    expect tab.bounding_box(street) == before
  }

  tab.finger_up()
}

test "at the foot of the page, drawing the step that a hint has explained adds just that arrow" {
  set_time_limit(5m)
  for (width, height) in [(390, 844), (375, 667), (820, 1180)] {
    tab = open_on_phone("/", width, height)
    for _ in 0..26 { tab.tap(hint_button) }

    expect said(tab) == "He called at A2, and can only have gone on to B2."
    scroll_to_foot(tab)
    slide(tab, "A2", "B2")
    expect read_route(tab) == "A1>A2 B1>A1 C1>B1 A2>B2"
    tab.click("Start over")
    tab.close()
  }
}

test "at any speed, a drag down the street doesn't rub out its own arrow" {
  set_time_limit(120s)
  tab = open_on_phone("/", 390, 844)
  for stretches in [1, 2, 6] {
    tap(tab, "A2")
    for button in ["Hint here", "Why?"] { tab.tap(button) }

    scroll_to_foot(tab)
    slide(tab, "A1", "A2", stretches: stretches)
    expect read_route(tab) == "A1>A2"
    tab.tap("Start over")
  }
}
