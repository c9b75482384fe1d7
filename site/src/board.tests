import ./faults { faults_in }
import ./samples { after_at, at, before_at }
import ./setter { set_puzzle }
import ./sheet { answer_facts }

const first_case = set_puzzle(:mews, 1)

test "a clue can't be overwritten or rubbed out" {
  var board = Board(first_case)
  board.play(:write(:grade(before_at("C1"), 2)))
  board.play(:rub_out(:grade(before_at("C1"), 4)))
  expect board == Board(first_case)
}

test "a grade off the scale, a house off the street and a leap are all refused" {
  var board = Board(first_case)
  board.play(:write(:grade(after_at("A1"), 6)))
  board.play(:write(:grade(after_at("E1"), 1)))
  board.play(:write(:step(at("D1"), at("E1"))))
  board.play(:write(:step(at("A1"), at("B2"))))
  expect board == Board(first_case)
}

test "a board's entries bring it back" (moves: List<Move>) {
  var board = Board(first_case)
  for move in moves { board.play(move) }

  expect Board.restore(first_case, board.entries()) == board
}

test "the answer solves the board, and any one wrong grade in it shows as a fault" {
  var solved = Board(first_case)
  for fact in answer_facts(first_case.heist) { solved.play(:write(fact)) }

  expect solved.is_solved() and faults_in(solved.sheet).is_empty()
  for entry in solved.entries() {
    :grade(place, right) = entry else continue
    for wrong in 1..=5 {
      if wrong == right { continue }
      var board = copy solved
      board.play(:write(:grade(place, wrong)))
      expect not board.is_solved() and not faults_in(board.sheet).is_empty()
    }
  }
}
