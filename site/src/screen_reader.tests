// Checks what a screen reader is told against what's drawn. Both are read from the page.
import json
import random { Rng }
import test_tabs { BrowserTab, css }
import ./casebook { Case, Casebook }
import ./heist { Time }
import ./playing { open_game }
import ./puzzle { Puzzle }
import ./scribbles { scribbled }
import ./setter { Level, set_puzzle }
import ./sheet { Place, places }

with test_tabs

// Puts new work on the open case, as another tab would, so that the page has to keep up.
fn scribble_on(tab: BrowserTab, level: Level, puzzle: Puzzle, edit rng: Rng) {
  house_count = puzzle.heist.street.houses().size
  board = scribbled(puzzle, rng.below(2 * house_count), rng.below(2 * house_count), edit rng)
  var book = Casebook {}
  book.record(Case { level }, board)
  tab.store(:local, "casebook", json.encode(book))
}

fn name_as_drawn(tab: BrowserTab, place: Place) -> Text {
  id = "#plot-{place.time.name}-{place.house.name()}"
  var parts = tab.texts(css("{id} .pot text"))
  if parts.is_empty() { parts.push("blank") }
  if tab.count(css("{id}.clue")) > 0 { parts.push("a clue") }
  if tab.count(css("{id} .pencil")) > 0 {
    marks = tab.texts(css("{id} .pencil span")).sorted()
    parts.push(match marks {
      [] => "nothing fits"
      [only] => "could be {only}"
      [.., highest] => "could be {marks[..marks.size - 1].join(", ")} or {highest}"
    })
  }

  "{place.time.title} {place.house.name()}: {parts.join(", ")}"
}

test "on any board, a plot's name says just what's drawn on it" {
  set_time_limit(120s)
  var rng = random.new(1), names = List<Text>()
  for level in Level.all {
    (tab, puzzle) = (open_game("/?street={level.name}&case=1"), set_puzzle(level, 1))
    for _ in 0..4 {
      scribble_on(tab, level, puzzle, edit rng)
      tab.press("p")
      for place in places(puzzle.heist.street) {
        name = tab.name_of(css("#plot-{place.time.name}-{place.house.name()}"))
        expect name == name_as_drawn(tab, place)
        names.push(name)
      }
    }

    tab.close()
  }

  // The boards were varied enough.
  for ending in [": blank", "nothing fits", "could be 2", "or 7", ": 3", "a clue"] {
    expect names.any(name => name.ends_with(ending))
  }
}
