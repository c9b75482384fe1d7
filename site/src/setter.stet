// Sets the puzzles. A level and a case number always give the same one, so a case can be shared.
import json { Json }
import random { Rng }
import ./heist { Heist }
import ./planner
import ./puzzle { Puzzle, clues_at, is_solvable }
import ./sheet { Place, places }
import ./street { Street, Width }

// `stops` is how many houses the thief may visit. A loop on a grid always has an even number.
pub table Level | title: Str | difficulty: Str | width: Width | stops: [Int] | fewest_clues: Int
    | fewest_turns: Int {
  mews     | "Mews"     | "gentle" | 4 | [10, 12] | 17 | 4
  lane     | "Lane"     | "tricky" | 4 | [10, 12] | 10 | 6
  crescent | "Crescent" | "hard"   | 5 | [14, 16] | 15 | 8
  square   | "Square"   | "wicked" | 6 | [18, 20] | 0  | 12
}

pub Level is Json

pub fn set_puzzle(level: Level, number: Int) -> Puzzle {
  claim result.turns >= level.fewest_turns

  var rng = random.stream(number, Int(level))
  loop {
    stop_count = level.stops[rng.below(level.stops.size)]
    heist = planner.plan(Street { width: level.width }, stop_count, edit rng) else continue
    found = Puzzle.of(heist, choose_clues(heist, level.fewest_clues, edit rng)) else continue
    if found.turns >= level.fewest_turns { return found }
  }
}

// Begins with both maps full, and rubs out each grade that the puzzle can be solved without.
fn choose_clues(heist: Heist, fewest_clues: Int, edit rng: Rng) -> List<Place> {
  var given = places(heist.street), order = places(heist.street)
  rng.shuffle(edit order)
  for place in order {
    if given.size == fewest_clues { break }
    fewer = given.filter(other => other != place)
    if is_solvable(heist, clues_at(heist, fewer)) { given = fewer }
  }

  given
}
