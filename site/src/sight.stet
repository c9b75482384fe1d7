// Scrolls just far enough to show a hint's words, its button and whatever it rings.
import page { Rect }

// Pixels to spare around a house or a plot, for its ring.
const clearance = 10.0

// Pixels between a sticky desk and the window's edge, as in views/desk.css.
const margin = 4.0

// The desk grows with its words, so the page is measured once they're drawn.
pub action bring_into_sight() {
  restart if running

  await next_draw()
  layout = measure() else return
  distance = layout.distance_to_scroll()
  if distance == 0.0 { return }
  Window.scroll("html", 0, (layout.scrolled + distance).round().to_int() else return)
}

// Where things are in the window.
data Layout {
  window_height: F64,
  // How far the page has been scrolled already.
  scrolled: F64,
  below_masthead: Rect,
  after_plots: Rect,
  desk: Rect,
  ringed: Rect?,
}

fn measure() -> Layout? {
  Layout {
    window_height: F64(Window.size().1),
    scrolled: -(try page.rect("html")).y,
    below_masthead: try page.rect("main"),
    after_plots: try page.rect(".after .plots"),
    desk: try page.rect(".desk"),
    ringed: page.rect(".hinted"),
  }
}

// How far down the page would have to scroll to show something. A negative distance is upward.
data Need { at_least: F64, at_most: F64? = none }

// The needs are in rising order of importance, since a small window can't meet them all.
fn Layout.distance_to_scroll(self) -> F64 {
  var distance = 0.0
  for need in [@to_show_after_map(), @to_show_ring(), @to_show_desk()].filter_map(need => need) {
    distance = max(distance, need.at_least)
    if need.at_most is some(most) { distance = min(distance, most) }
  }

  distance
}

// It's better to lose the masthead than to have the desk ride up its column, over the After map.
fn Layout.to_show_after_map(self) -> Need? {
  is_in_column = @desk.x > @below_masthead.x + @below_masthead.width / 2.0
  if not is_in_column { return none }
  Need { at_least: min(foot(@after_plots) + margin - @desk.y, @below_masthead.y - clearance) }
}

fn Layout.to_show_ring(self) -> Need? {
  ringed = try @ringed
  is_above_desk = ringed.x < @desk.x + @desk.width and @desk.x < ringed.x + ringed.width
  floor = if is_above_desk { @sticky_desk_top() } else { @window_height }
  Need { at_least: foot(ringed) + clearance - floor, at_most: ringed.y - clearance }
}

// The desk can't ride up over the masthead, or follow the window down past its own place.
fn Layout.to_show_desk(self) -> Need? {
  Need {
    at_least: @below_masthead.y - @sticky_desk_top(),
    at_most: if @desk.y < 0.0 { @desk.y - margin } else { none },
  }
}

// Where the desk begins while it rides at the foot of the window.
fn Layout.sticky_desk_top(self) -> F64 { @window_height - margin - @desk.height }

fn foot(box: Rect) -> F64 { box.y + box.height }
