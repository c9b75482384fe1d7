// Scrolls a hint into sight.
import page { Rect }

// Pixels to spare around a house or a plot, for its ring.
const clearance = 10.0

// Pixels between the desk and the window's edge, as in app.css.
const margin = 4.0

// Scrolls just far enough to show a hint's words, its button and whatever it rings. The desk rides
// up the page to stay above the foot of the window, and grows with the words, so it has to be
// measured once they're drawn. Each need below overrides those before it.
pub action bring_into_sight() {
  restart if running

  await next_draw()
  (some(desk), some(plots), some(table), some(whole)) = (
    page.rect(".desk"),
    page.rect(".after .plots"),
    page.rect("main"),
    page.rect("html"),
  ) else return
  height = F64(Window.size().1)
  highest_desk = height - margin - desk.height
  var distance = 0.0

  // It's better to lose the masthead than to have the desk ride up its column, over the After map.
  if desk.x > table.x + table.width / 2.0 {
    distance = max(min(foot(plots) + margin - desk.y, table.y - clearance), 0.0)
  }

  if page.rect(".hinted") is some(ringed) {
    is_above_desk = ringed.x < desk.x + desk.width and desk.x < ringed.x + ringed.width
    floor = if is_above_desk { highest_desk } else { height }
    distance = min(max(distance, foot(ringed) + clearance - floor), ringed.y - clearance)
  }

  // The desk can't ride up over the masthead, or follow the window down past its own place.
  distance = max(distance, table.y - highest_desk)
  if desk.y < 0.0 { distance = min(distance, desk.y - margin) }
  if distance == 0.0 { return }
  Window.scroll("html", 0, (distance - whole.y).round().to_int() else return)
}

fn foot(box: Rect) -> F64 { box.y + box.height }
