import random
import ./faults { faults_in }
import ./samples { after_at, at, before_at, first_case }
import ./scribbles { random_moves }
import ./sheet { answer_facts }

test "a clue can't be overwritten or rubbed out" {
  var board = Board(first_case)
  board.play(:write(:grade(before_at("C1"), 2)))
  board.play(:rub_out(:grade(before_at("C1"), 4)))
  expect board == Board(first_case)
}

test "a grade off the scale, a house off the street and a leap are all refused" {
  var board = Board(first_case)
  board.play(:write(:grade(after_at("A1"), 6)))
  board.play(:write(:grade(after_at("E1"), 1)))
  board.play(:write(:step(at("D1"), at("E1"))))
  board.play(:write(:step(at("A1"), at("B2"))))
  expect board == Board(first_case)
}

test "a board's entries and strikes bring it back" (seed: u16, moves: List<Move>) {
  var rng = random.new(seed), board = Board(first_case)
  for move in random_moves(first_case, rng.below(200), edit rng) + moves { board.play(move) }

  expect Board.restore(first_case, board.entries(), strikes: board.sheet.strikes.keys()) == board
}

test "the answer solves the board, and any one wrong grade in it shows as a fault" {
  var solved = Board(first_case)
  for fact in answer_facts(first_case.heist) { solved.play(:write(fact)) }

  expect solved.is_solved() and faults_in(solved.sheet).is_empty()
  for entry in solved.entries() {
    :grade(place, right) = entry else continue
    for wrong in 1..=5 {
      if wrong == right { continue }
      var board = copy solved
      board.play(:write(:grade(place, wrong)))
      expect not board.is_solved() and not faults_in(board.sheet).is_empty()
    }
  }
}

test "a clue, a mark, a leap and anything off the street or the scale can't be struck" {
  var board = Board(first_case)
  for fact in [
    Fact.grade(before_at("C1"), 2), :grade(after_at("A1"), 6), :grade(after_at("E1"), 1),
    :step(at("D1"), at("E1")), :step(at("A1"), at("B2")), :visited(at("A1")), :skipped(at("A1")),
  ] {
    board.play(:strike(fact))
  }

  expect board == Board(first_case)
}

test "a pot lifts its own strike, and keeps its plot's others out of reach" {
  var board = Board(first_case)
  (two, four, five) =
    (Fact.grade(before_at("B4"), 2), Fact.grade(before_at("B4"), 4), Fact.grade(before_at("B4"), 5))
  for move in [Move.strike(two), :strike(five), :write(five), :lift(two), :strike(four)] {
    board.play(move)
  }

  expect board.entries() == [five] and board.sheet.strikes.keys() == [two]
  board.play(:rub_out(five))
  board.play(board.strike_move(two))
  expect board == Board(first_case)
}

test "a step is struck in one direction, and not along its own arrow" {
  var board = Board(first_case)
  (down, up) = (Fact.step(at("A1"), at("A2")), Fact.step(at("A2"), at("A1")))
  for move in [Move.write(down), :strike(down), :strike(up)] { board.play(move) }

  expect board.entries() == [down] and board.sheet.strikes.keys() == [up]
  board.play(:write(up))
  expect board.entries() == [up] and board.sheet.strikes.is_empty()
}

test "strikes change nothing that's written or red" (seed: u16) {
  var rng = random.new(seed), board = Board(first_case), plain = Board(first_case)
  for move in random_moves(first_case, 200, edit rng) {
    board.play(move)
    if move is :write(_) | :rub_out(_) { plain.play(move) }
    expect board.entries() == plain.entries()
    expect faults_in(board.sheet) == faults_in(plain.sheet)
    expect not board.entries().any(fact => board.sheet.strikes.has(fact))
  }
}
