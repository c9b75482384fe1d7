// These check the puzzles by exhaustive search, which shares nothing with the solver or the decoys.
import ./sheet { Sheet }
import ./solver { take_turn }
import ./street { Grade, Grid, House }

// How many ways there are to finish one map without a repeat, counting no further than two.
fn count_completions(street: Street, map: Grid<Grade?>) -> Int {
  houses = street.houses()
  blank = houses.first_where(house => map.at(house) is none) else return 1
  var count = 0
  for grade in 1..=street.width + 1 {
    if houses.any(
      other => (other.row == blank.row or other.column == blank.column) and map.at(other) == grade
    ) {
      continue
    }

    var fuller = copy map
    fuller.set(blank, grade)
    count += count_completions(street, fuller)
    if count >= 2 { return 2 }
  }

  count
}

// The grades that a player allows at each house of the two maps.
data Allowed { street: Street, before: Grid<List<Grade>>, after: Grid<List<Grade>> }

// Without the pencil a blank can be anything. With it, it can't repeat a clue in its row or column.
fn allowed_by(clues: Sheet, uses_pencil: Bool) -> Allowed {
  street = clues.street
  Allowed {
    street,
    before: allowed_on(street, clues.before, uses_pencil),
    after: allowed_on(street, clues.after, uses_pencil),
  }
}

fn allowed_on(street: Street, map: Grid<Grade?>, uses_pencil: Bool) -> Grid<List<Grade>> {
  var allowed = Grid<List<Grade>>.filled([])
  for house in street.houses() {
    in_line =
      street.houses().filter(other => other.row == house.row or other.column == house.column)
    allowed.set(house, street.grades().filter(grade => match map.at(house) {
      some(clue) => grade == clue
      none => not uses_pencil or in_line.all(other => map.at(other) != grade)
    }))
  }

  allowed
}

fn Allowed.lets_gain(self, from: House, to: House, gain: Int) -> Bool {
  @before.at(from).any(was => @after.at(to).any(now => now == was + gain))
}

// Loops that carry on from `path`, and leave each pot some grade, up to two of them. Each is listed
// once, from its first house in reading order.
fn find_rounds(allowed: Allowed, path: [House], edit rounds: List<List<House>>) {
  (first, last) = (path[0], path[path.size - 1])
  for next in allowed.street.neighbors(last) {
    if rounds.size >= 2 { return }
    if not allowed.lets_gain(last, next, 1) { continue }
    if next == first and path.size > 2 and covers_changes(allowed, path) { rounds.push(path) }
    if (next.row, next.column) > (first.row, first.column) and not path.has(next) {
      find_rounds(allowed, path + [next], edit rounds)
    }
  }
}

fn covers_changes(allowed: Allowed, round: [House]) -> Bool {
  allowed.street.houses().all(house => round.has(house) or allowed.lets_gain(house, house, 0))
}

fn count_rounds(clues: Sheet, uses_pencil: Bool = false) -> Int {
  allowed = allowed_by(clues, uses_pencil)
  var rounds = List<List<House>>()
  for house in clues.street.houses() { find_rounds(allowed, [house], edit rounds) }

  rounds.size
}

// The cases, up to this one, in which only one loop suits the opening pencil marks.
fn short_cuts(level: Level, last: Int) -> List<Int> {
  List
    .filled_by(last, i => i + 1)
    .filter(number => count_rounds(set_puzzle(level, number).clues, uses_pencil: true) == 1)
}

test "neither map can be finished without the route, nor the route found without the maps' rule" {
  set_time_limit(120s)
  for level in Level.all {
    for number in 1..=25 {
      clues = set_puzzle(level, number).clues
      expect count_completions(clues.street, clues.before) == 2
      expect count_completions(clues.street, clues.after) == 2
      expect count_rounds(clues) == 2
    }
  }
}

// These two tests mark where rule 5's guarantee stops, and README.md quotes them.
test "in a few small cases, the opening pencil marks leave only one loop" {
  set_time_limit(120s)
  expect short_cuts(:mews, 1000) == [51, 169, 211, 234, 268, 293, 316, 426, 669, 745, 806, 957]
  expect short_cuts(:lane, 1000) == [431, 534, 549, 708, 882]
  expect short_cuts(:crescent, 100) == [] and short_cuts(:square, 25) == []
}

test "a player who sees the only loop in Mews case 51 then needs just one turn at the maps" {
  found = set_puzzle(:mews, 51)
  var sheet = copy found.clues
  for house in sheet.street.houses() {
    sheet.write(
      if found.heist.next(house) is some(next) { :step(house, next) } else { :skipped(house) }
    )
  }

  expect take_turn(edit sheet, :maps) and sheet.tells(found.heist)
}

test "a puzzle is as its level describes" (number: u16) {
  for level in [Level.mews, :lane, :crescent] {
    found = set_puzzle(level, number)
    expect found.heist.street.width == level.width
    expect level.stops.has(found.heist.round.size)
    expect found.clues.facts().size >= level.fewest_clues
    expect found.turns >= level.fewest_turns
  }
}
