import random { Rng }
import ./hints { deductions }
import ./puzzle { Puzzle }
import ./samples { sample_after, sample_before, sample_heist, sheet_of }
import ./setter { Level, set_puzzle }

test "two full maps give the route in one turn" {
  work = work_through(sheet_of(sample_before, sample_after), :maps)
  expect work.sheet.tells(sample_heist())
  expect work.turns == 1
}

test "a blank sheet gives nothing" {
  expect work_through(sheet_of(), :route) == Work { sheet: sheet_of(), turns: 0 }
}

test "a grade that only the route can settle takes a second turn" {
  // On the Before map alone, A2 could be 4 or 5.
  clues = sheet_of("2134 .312 1523 3451", sample_after)
  var maps_only = copy clues
  expect not take_turn(edit maps_only, :maps)
  expect work_through(clues, :route).sheet.tells(sample_heist())
  expect fewest_turns(clues) == 2
}

test "a start on the route counts, when it saves a turn" {
  clues = set_puzzle(:mews, 2).clues
  expect work_through(clues, :maps).turns == 5 and work_through(clues, :route).turns == 4
  expect fewest_turns(clues) == 4
}

// Writes one deduction at a time, picked at random, and changes sides only when it has to.
fn turns_by_hand(puzzle: Puzzle, first: Side, edit rng: Rng) -> Int {
  var sheet = copy puzzle.clues, side = first, sides = List<Side>()
  while not sheet.tells(puzzle.heist) {
    open = deductions(sheet)
    if open.all(found => found.fact.side() != side) { side = side.other() }
    here = open.filter(found => found.fact.side() == side)
    sheet.write(here[rng.below(here.size)].fact)
    if sides.last() != side { sides.push(side) }
  }

  sides.size
}

test "a puzzle can be solved in just its number of turns, from the better side" (
  level: Level,
  seed: u16,
) {
  set_time_limit(120s)
  var rng = random.new(seed)
  puzzle = set_puzzle(level, seed)
  expect puzzle.turns
    == min(turns_by_hand(puzzle, :maps, edit rng), turns_by_hand(puzzle, :route, edit rng))
}
