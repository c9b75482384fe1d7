// Checks what a screen reader is told against what's drawn. Both are read from the page.
import json
import random
import test_tabs { BrowserTab, css }
import ./casebook { Case, Casebook }
import ./playing { announcement, open_game, plot, read_route, read_struck_steps }
import ./samples { houses }
import ./scribbles { scribbled, with_strikes }
import ./setter { Level, set_puzzle }
import ./sheet { Place, places }
import ./street { Street }

with test_tabs

// Shows some scribbled boards on each street, with strikes. They arrive as another tab's work, so
// that each has to replace the last. Pencil is on for every other one.
fn on_each_board(check: fn(BrowserTab, Street)) {
  var rng = random.new(1), striker = random.new(2)
  for level in Level.all {
    (tab, puzzle) = (open_game("/?street={level.name}&case=1"), set_puzzle(level, 1))
    most_facts = 2 * level.width * level.width
    for has_loop in [false, true, true, false] {
      var board = scribbled(puzzle, rng.below(most_facts), rng.below(most_facts), edit rng)

      // Scribbles seldom close a loop, and most red rings need one.
      if has_loop {
        stops = houses("A1 B1 B2 A2 A1")
        for stop in 1..stops.size { board.play(:write(:step(stops[stop - 1], stops[stop]))) }
      }

      board = with_strikes(board, striker.below(3 * most_facts), striker.below(8), edit striker)
      var book = Casebook {}
      book.record(Case { level }, board)
      tab.store(:local, "casebook", json.encode(book))
      tab.press("p")
      check(tab, puzzle.heist.street)
    }

    tab.close()
  }
}

// There's no clause if there's nothing to list.
fn clause(opening: Str, items: [Text]) -> List<Text> {
  match items {
    [] => []
    [only] => ["{opening} {only}"]
    [.., last] => ["{opening} {items[..items.size - 1].join(", ")} or {last}"]
  }
}

fn name_as_drawn(tab: BrowserTab, place: Place) -> Text {
  id = "#plot-{place.time.name}-{place.house.name()}"
  var parts = tab.texts(css("{id} .pot text"))
  if parts.is_empty() { parts.push("blank") }
  if tab.count(css("{id}.clue")) > 0 { parts.push("a clue") }
  if tab.count(css("{id} .pencil")) > 0 {
    marks = tab.texts(css("{id} .pencil span")).sorted()
    parts += if marks.is_empty() { ["nothing fits"] } else { clause("could be", marks) }
  }

  parts += clause("not", tab.texts(css("{id} s")).sorted())
  if tab.count(css("{id}.faulty")) > 0 { parts.push("breaks a rule") }
  "{place.time.title} {place.house.name()}: {parts.join(", ")}"
}

test "on any board, a plot's name says just what's drawn on it" {
  set_time_limit(120s)
  var names = List<Text>()
  on_each_board((tab, street) => {
    for place in places(street) {
      name = tab.name_of(plot(place.time.name, place.house.name()))
      expect name == name_as_drawn(tab, place)
      names.push(name)
    }
  })

  // The boards were varied enough.
  for ending in [": blank", "nothing fits", "could be 2", "or 7", ": 3", "a clue", "a rule"] {
    expect names.any(name => name.ends_with(ending))
  }

  for words in ["blank, not 1 or", "nothing fits, not", "or 5, not"] {
    expect names.any(name => name.contains(words))
  }
}

data Arrow { from: Text, to: Text, is_red: Bool }

fn arrows_drawn(tab: BrowserTab) -> List<Arrow> {
  var arrows = List<Arrow>()
  for index, step in read_route(tab).words().list() {
    is_red = tab.count(css(".step:nth-child({index + 1}).faulty")) > 0
    arrows.push(Arrow { from: step[..2], to: step[3..], is_red })
  }

  arrows
}

fn by_row(names: [Text]) -> List<Text> { names.sorted_by(name => (name[1], name[0])) }

fn announcement_as_drawn(tab: BrowserTab, arrows: [Arrow], struck: Str, house: Str) -> Text {
  var parts = List<Text>()
  for window, time in ["before", "after"] {
    grade = tab.texts(css("#house-{house} .pane:nth-of-type({window + 1}) text")).first()
    parts.push("{grade else "blank"} {time}")
  }

  entries = arrows.filter(arrow => arrow.to == house)
  exits = arrows.filter(arrow => arrow.from == house)
  parts += entries.map(arrow => "comes from {arrow.from}")
  parts += exits.map(arrow => "leads to {arrow.to}")
  if entries.is_empty() and exits.is_empty() {
    for (sign, mark) in [("hat", "visited"), ("snore", "skipped"), ("attic", "unknown")] {
      if tab.count(css("#house-{house} .{sign}")) > 0 { parts.push(mark) }
    }
  }

  steps = struck.words().list().map(step => (Text(step[..2]), Text(step[3..])))
  parts += clause("not from", by_row(steps.filter(step => step.1 == house).map(step => step.0)))
  parts += clause("not to", by_row(steps.filter(step => step.0 == house).map(step => step.1)))
  is_ringed = tab.count(css("#house-{house} .alarm")) > 0
  if is_ringed or (entries + exits).any(arrow => arrow.is_red) { parts.push("breaks a rule") }
  "{house}: {parts.join(", ")}"
}

test "on any board, the street announces just what's drawn at the cursor" {
  set_time_limit(5m)
  var heard = List<Text>()
  on_each_board((tab, street) => {
    (arrows, struck) = (arrows_drawn(tab), read_struck_steps(tab))
    for house in street.houses() {
      tab.press_in(plot("before", house.name()), "s")
      said = announcement(tab)
      expect said == announcement_as_drawn(tab, arrows, struck, house.name())
      heard.push(said)
    }
  })

  // The boards were varied enough.
  for words in [
    "after, leads to",
    "comes from B1, leads to",
    "visited",
    "skipped",
    "unknown",
    "not from",
    "not to",
    " or ",
  ] {
    for is_red in [false, true] {
      expect heard.any(said => said.contains(words) and said.ends_with("a rule") == is_red)
    }
  }
}
