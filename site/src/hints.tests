import random
import ./samples { after_at, at, before_at, first_case }
import ./scribbles { scribbled, with_strikes }
import ./setter { Level, set_puzzle }
import ./sheet { answer_facts }

test "a mistake is pointed out before anything is deduced" {
  var board = Board(first_case)
  board.play(:write(:grade(after_at("B3"), 3)))
  expect hint_for(board, at("A1")) == :mistake(:grade(after_at("B3"), 3))
}

test "hints finish any case, whatever the player has already got right" (
  level: Level,
  number: u16,
  known: u8,
) {
  set_time_limit(120s)
  var board = Board(set_puzzle(level, number)), rng = random.new(number)
  for fact in rng.sample(answer_facts(board.puzzle.heist), known % 30) { board.play(:write(fact)) }

  for _ in 0..200 {
    some(:next(found)) = hint_for(board, at("A1")) else break
    board.play(:write(found.fact))
  }

  expect board.is_solved()
}

test "hints finish any case from a board with marks and mistakes, which they clear up first" (
  level: Level,
  seed: u16,
) {
  set_time_limit(120s)
  var rng = random.new(seed)
  var board = scribbled(set_puzzle(level, seed), rng.below(60), 1 + rng.below(40), edit rng)
  (heist, houses) = (board.puzzle.heist, board.sheet.street.houses())
  entries = board.entries()
  for _ in 0..entries.count(fact => not fact.is_true_of(heist)) {
    some(:mistake(fact)) = hint_for(board, houses[rng.below(houses.size)]) else break
    board.play(:rub_out(fact))
  }

  expect board.entries() == entries.filter(fact => fact.is_true_of(heist))
  for _ in 0..200 {
    some(:next(found)) = hint_for(board, houses[rng.below(houses.size)]) else break
    board.play(:write(found.fact))
  }

  expect board.is_solved()
}

test "a wrong strike is a mistake, which comes after the wrong pot that hides it" {
  var board = Board(first_case)
  (one, three) = (Fact.grade(before_at("A1"), 1), Fact.grade(before_at("A1"), 3))
  board.play(:strike(three))
  expect hint_for(board, at("D4")) == :wrong_strike(three)
  board.play(:write(one))
  expect hint_for(board, at("D4")) == :mistake(one)
}

test "hints finish any case whatever is struck, and lift just the wrong strikes before they deduce" (
  level: Level,
  seed: u16,
) {
  set_time_limit(120s)
  var rng = random.new(seed)
  written = scribbled(set_puzzle(level, seed), rng.below(40), rng.below(20), edit rng)
  var board = with_strikes(written, rng.below(300), rng.below(10), edit rng)
  heist = board.puzzle.heist
  right_strikes = board.sheet.strikes.filter(fact => not fact.is_true_of(heist))
  while hint_for(board, at("A1")) is some(hint) {
    if hint is :next(_) { expect board.sheet.strikes == right_strikes }
    before = copy board
    board.play(hint.move())
    expect board != before
  }

  expect board.is_solved()
}

test "the easiest deduction comes first, and among equals the nearest" {
  var board = Board(first_case)
  expect hint_for(board, at("D1"))?.fact() == :visited(at("A2"))
  board.play(:write(:skipped(at("D1"))))
  expect hint_for(board, at("A2"))?.fact() == :grade(before_at("D1"), 1)
  board.play(:write(:skipped(at("A4"))))
  expect hint_for(board, at("C1"))?.fact() == :grade(before_at("D1"), 1)
  expect hint_for(board, at("B4"))?.fact() == :grade(before_at("A4"), 1)
}
