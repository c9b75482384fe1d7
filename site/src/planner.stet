// Invents heists. It only proposes them, and `Heist.of` decides whether one keeps the rules.
import random { Rng }
import ./heist { Heist, stop_after }
import ./rounds { random_round }
import ./street { Direction, Grade, Grid, House, Street, max_width }

// Most rounds can't be graded at all, so it's quicker to try another than to search one for long.
const tries_for_each_round = 600

// Returns a heist that visits this many houses, or none if this attempt came to nothing.
pub fn plan(street: Street, stop_count: Int, edit rng: Rng) -> Heist? {
  round = try random_round(street, stop_count, edit rng)
  var search = Search { top_grade: street.top_grade(), pots: pots_of(street, round) }
  if not search.grade_the_rest(edit rng) { return none }

  var before = Grid<Grade>.filled(1), after = Grid<Grade>.filled(1)
  for pot in search.pots {
    grade = try pot.grade
    before.set(pot.home, grade)
    after.set(pot.destination, grade + pot.gain)
  }

  Heist.of(street, before, after, round)
}

data Pot { home: House, destination: House, gain: Int, grade: Grade? = none }

fn pots_of(street: Street, round: [House]) -> List<Pot> {
  street.houses().map(home => match round.find(home) {
    some(stop) => Pot { home, destination: round[stop_after(stop, round.size)], gain: 1 }
    none => Pot { home, destination: home, gain: 0 }
  })
}

// The grades in use along each row and column of a map, with a bit for each grade.
data Lines { rows: [u8; max_width] = [0; max_width], columns: [u8; max_width] = [0; max_width] }

fn Lines.used_at(self, house: House) -> u8 { @rows[house.row] | @columns[house.column] }

fn Lines.toggle(edit self, house: House, grade: Grade) {
  @rows[house.row] ^= bit(grade)
  @columns[house.column] ^= bit(grade)
}

fn bit(grade: Grade) -> u8 { u8(1) << grade }

// A backtracking search for a grade for each pot, which has to suit both maps at once.
data Search {
  top_grade: Grade,
  pots: List<Pot>,
  before: Lines = Lines {},
  after: Lines = Lines {},
  tries_left: Int = tries_for_each_round,
}

fn Search.grade_the_rest(edit self, edit rng: Rng) -> Bool {
  index = @tightest_pot() else return true
  free = @free_grades(@pots[index])
  var grades =
    List<Grade>.filled_by(@top_grade, i => i + 1).filter(grade => (free & bit(grade)) != 0)
  rng.shuffle(edit grades)
  for grade in grades {
    if @tries_left == 0 { return false }
    @tries_left -= 1
    @toggle(index, grade)
    if @grade_the_rest(edit rng) { return true }
    @toggle(index, grade)
  }

  false
}

// The ungraded pot that has the fewest grades left to choose from.
fn Search.tightest_pot(self) -> Size? {
  var tightest: Size? = none, fewest = @top_grade + 1
  for index, pot in @pots {
    if pot.grade is not none { continue }
    count = Int(@free_grades(pot).count_ones())
    if count < fewest {
      tightest = index
      fewest = count
    }
  }

  tightest
}

fn Search.free_grades(self, pot: Pot) -> u8 {
  scale = u8((1 << (@top_grade + 1)) - 2)
  free_before = scale & ~@before.used_at(pot.home)
  free_after = scale & ~@after.used_at(pot.destination)
  free_before & (free_after >> pot.gain)
}

// Gives a pot this grade, or takes it away again.
fn Search.toggle(edit self, index: Size, grade: Grade) {
  edit pot = @pots[index]
  pot.grade = if pot.grade is none { grade } else { none }
  @before.toggle(pot.home, grade)
  @after.toggle(pot.destination, grade + pot.gain)
}
