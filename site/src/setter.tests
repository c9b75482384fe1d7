// These check the puzzles by exhaustive search, which shares nothing with the solver.
import ./sheet { Sheet }
import ./street { Grade, Grid, House }

// How many ways there are to finish one map without a repeat, counting no further than two.
fn count_completions(street: Street, map: Grid<Grade?>) -> Int {
  houses = street.houses()
  blank = houses.first_where(house => map.at(house) is none) else return 1
  var count = 0
  for grade in 1..=street.width + 1 {
    if houses.any(
      other => (other.row == blank.row or other.column == blank.column) and map.at(other) == grade
    ) {
      continue
    }

    var fuller = copy map
    fuller.set(blank, grade)
    count += count_completions(street, fuller)
    if count >= 2 { return 2 }
  }

  count
}

// Every loop that carries on from `path` and suits the clues, if repeats in the maps are allowed.
// Each is listed once, from its first house in reading order.
fn find_rounds(clues: Sheet, path: [House], limit: Int, edit rounds: List<List<House>>) {
  (first, last) = (path[0], path[path.size - 1])
  for next in clues.street.neighbors(last) {
    if rounds.size >= limit { return }
    taken = clues.before.at(last)
    left = clues.after.at(next)
    if taken == clues.street.width + 1 or left == 1 { continue }
    if taken is some(old_grade) and left is some(new_grade) and new_grade != old_grade + 1 {
      continue
    }

    if next == first and path.size > 2 and covers_changes(clues, path) { rounds.push(path) }
    if (next.row, next.column) > (first.row, first.column) and not path.has(next) {
      find_rounds(clues, path + [next], limit, edit rounds)
    }
  }
}

fn covers_changes(clues: Sheet, round: [House]) -> Bool {
  clues.street.houses().all(house => {
    (was, now) = (clues.before.at(house), clues.after.at(house))
    round.has(house) or was is none or now is none or was == now
  })
}

fn count_rounds(clues: Sheet) -> Int {
  var rounds = List<List<House>>()
  for house in clues.street.houses() { find_rounds(clues, [house], 2, edit rounds) }

  rounds.size
}

test "neither map can be finished without the route, nor the route found without the maps' rule" {
  set_time_limit(120s)
  for level in Level.all {
    for number in 1..=25 {
      clues = set_puzzle(level, number).clues
      expect count_completions(clues.street, clues.before) == 2
      expect count_completions(clues.street, clues.after) == 2
      expect count_rounds(clues) == 2
    }
  }
}

test "a puzzle is as its level describes" (number: u16) {
  for level in [Level.mews, :lane, :crescent] {
    found = set_puzzle(level, number)
    expect found.heist.street.width == level.width
    expect level.stops.has(found.heist.round.size)
    expect found.clues.facts().size >= level.fewest_clues
    expect found.turns >= level.fewest_turns
  }
}
