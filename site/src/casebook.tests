import random
import ./board { Move }
import ./samples { before_at, first_case }
import ./scribbles { random_moves }

test "a link has to name a level and a case number" {
  expect Case.parse("square", "12") == Case { level: :square, number: 12 }
  expect Case.parse("avenue", "1") is none
  for number in ["", "0", "-1", "two", "1000000000"] { expect Case.parse("lane", number) is none }
}

test "a solved case comes back solved, until it's started over" {
  var book = Casebook {}, board = Board(first_case)
  for fact in answer_facts(first_case.heist) { board.play(:write(fact)) }

  book.record(Case {}, board)
  book.record(Case {}, board)
  expect book == Casebook { solved: [Case {}] }
  expect book.board_for(Case {}, first_case).is_solved()
  book.record(Case {}, Board(first_case))
  expect book.board_for(Case {}, first_case) == Board(first_case) and book.solved == [Case {}]
}

test "work comes back from the text that's saved" (seed: u16, moves: List<Move>, case: Case) {
  var rng = random.new(seed), book = Casebook {}, board = Board(first_case)
  for move in random_moves(first_case, rng.below(200), edit rng) + moves { board.play(move) }

  book.record(case, board)
  expect json.decode<Casebook>(json.encode(book)).board_for(case, first_case) == board
}

test "a case's strikes are its own, and go when it's solved" {
  var book = Casebook {}, board = Board(first_case)
  board.play(:strike(:grade(before_at("B4"), 2)))
  book.record(Case {}, board)
  expect book.board_for(Case { number: 2 }, first_case) == Board(first_case)
  for fact in answer_facts(first_case.heist) { board.play(:write(fact)) }

  book.record(Case {}, board)
  expect book == Casebook { solved: [Case {}] }
}

test "the next case skips those of its level that are solved" {
  book = Casebook { solved: [Case { number: 2 }, Case {}, Case { level: :lane, number: 3 }] }
  expect book.first_unsolved(Case {}) == Case { number: 3 }
  expect book.first_unsolved(Case { level: :lane }) == Case { level: :lane }
}
