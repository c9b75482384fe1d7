// Boards as a player might leave them, with right answers, marks and slips in any order.
import random { Rng }
import ./board { Board, Move }
import ./puzzle { Puzzle }
import ./sheet { Fact, answer_facts, places }

// Writes this many true facts, and this many that are picked blindly.
pub fn scribbled(puzzle: Puzzle, right: Size, blind: Size, edit rng: Rng) -> Board {
  heist = puzzle.heist
  marks = heist.street.houses().map(house => {
    if heist.visits(house) { Fact.visited(house) } else { Fact.skipped(house) }
  })

  var facts = rng.sample(answer_facts(heist) + marks, right) + rng.sample(all_facts(puzzle), blind)
  rng.shuffle(edit facts)
  Board.restore(puzzle, facts)
}

// Adds this many right strikes and this many wrong ones, some of which a pot may hide or lift.
pub fn with_strikes(board: Board, right: Size, wrong: Size, edit rng: Rng) -> Board {
  puzzle = board.puzzle
  untrue = all_facts(puzzle).filter(fact => not fact.is_true_of(puzzle.heist))
  strikes =
    rng.sample(untrue, min(right, untrue.size)) + rng.sample(answer_facts(puzzle.heist), wrong)
  Board.restore(puzzle, board.entries(), strikes: strikes)
}

// Moves of every kind. They're about only a few facts, so that they run into each other.
pub fn random_moves(puzzle: Puzzle, count: Size, edit rng: Rng) -> List<Move> {
  facts = rng.sample(all_facts(puzzle), 40)
  var moves = List<Move>()
  for _ in 0..count {
    fact = facts[rng.below(facts.size)]
    moves.push([Move.write(fact), :rub_out(fact), :strike(fact), :lift(fact)][rng.below(4)])
  }

  moves
}

fn all_facts(puzzle: Puzzle) -> List<Fact> {
  street = puzzle.heist.street
  var facts = List<Fact>()
  for place in places(street) {
    for grade in street.grades() { facts.push(:grade(place, grade)) }
  }

  for house in street.houses() {
    facts.extend([:visited(house), :skipped(house)])
    for next in street.neighbors(house) { facts.push(:step(house, next)) }
  }

  facts
}
