import random
import ./samples { after_at, at }
import ./setter { Level, set_puzzle }
import ./sheet { answer_facts }

const first_case = set_puzzle(:mews, 1)

test "a mistake is pointed out before anything is deduced" {
  var board = Board(first_case)
  board.play(:write(:grade(after_at("B3"), 3)))
  expect hint_for(board, at("A1")) == :mistake(:grade(after_at("B3"), 3))
}

test "hints finish any case, whatever the player has already got right" (
  level: Level,
  number: u16,
  known: u8,
) {
  set_time_limit(120s)
  var board = Board(set_puzzle(level, number)), rng = random.new(number)
  for fact in rng.sample(answer_facts(board.puzzle.heist), known % 30) { board.play(:write(fact)) }

  for _ in 0..200 {
    some(:next(found)) = hint_for(board, at("A1")) else break
    board.play(:write(found.fact))
  }

  expect board.is_solved()
}
