import random
import ./board { Move }
import ./hints { deductions }
import ./reader { check_words, is_still_true }
import ./samples { after_at, at, before_at, first_case, sheet_of }
import ./scribbles { scribbled, with_strikes }
import ./setter { Level, set_puzzle }
import ./sheet { Fact, answer_facts }
import ./wording { explain, explanation_on, nudge }

const panels: List<Panel> = [:map(:before), :map(:after), :street]

fn after_moves(moves: [Move]) -> Board {
  var board = Board(first_case)
  for move in moves { board.play(move) }

  board
}

fn offered(board: Board, house: Str, panel: Panel) -> Move? {
  hint_about(board, at(house), panel).map(hint => hint.move())
}

test "the player's panel is tried first, and then Before, After and the street" {
  (before, after) = (Fact.grade(before_at("A1"), 3), Fact.grade(after_at("A1"), 3))
  var board = after_moves([
    :strike(:grade(before_at("A1"), 1)),
    :strike(:grade(after_at("A1"), 2)),
  ])
  expect offered(board, "A1", :map(:after)) == :write(after)
  expect offered(board, "A1", :street) == :write(before)
  board.play(:write(before))
  expect offered(board, "A1", :map(:before)) == :write(after)
}

test "a step that's the only way in is about the house that it leads to" {
  board = after_moves([:write(:visited(at("A2")))])
  expect offered(board, "A1", :street) is none
  expect offered(board, "A2", :street) == :write(:step(at("A1"), at("A2")))
}

test "a house outside the closed loop can be asked about, though it has both its pots" {
  steps = answer_facts(first_case.heist).filter(fact => fact is :step(_, _))
  board = after_moves(steps.map(step => Move.write(step)))
  expect offered(board, "D4", :street) == :write(:skipped(at("D4")))
}

test "a deduction that rests on a wrong strike, pot or mark gives way to the mistake" {
  three = Fact.grade(before_at("A1"), 3)
  expect offered(after_moves([:strike(three)]), "A1", :map(:before)) == :lift(three)
  pot = Fact.grade(before_at("B1"), 3)
  expect offered(after_moves([:write(pot)]), "A1", :map(:before)) == :rub_out(pot)
  mark = Fact.skipped(at("B2"))
  expect offered(after_moves([:write(mark)]), "B2", :map(:after)) == :rub_out(mark)
}

test "so does a true deduction whose explanation would quote a wrong strike" {
  var board = after_moves([:write(:visited(at("B3")))])
  expect offered(board, "B3", :street) == :write(:step(at("B3"), at("B4")))

  // It would now say that A3 ended with a 2 or 3.
  five = Fact.grade(after_at("A3"), 5)
  board.play(:strike(five))
  expect deduce_route(board.sheet, at("B3"))?.fact == :step(at("B3"), at("B4"))
  expect offered(board, "B3", :street) == :lift(five)
}

test "a deduction that rests on a mistake is passed over for one that doesn't" {
  board = after_moves([:strike(:grade(before_at("A1"), 3)), :strike(:grade(after_at("A1"), 2))])
  expect deduce_grade(board.sheet, before_at("A1"))?.fact == :grade(before_at("A1"), 1)
  expect offered(board, "A1", :map(:before)) == :write(:grade(after_at("A1"), 3))
}

test "a mistake that has no bearing on the house makes no difference" {
  for mistake in [Move.strike(:grade(before_at("A1"), 3)), :write(:grade(after_at("B3"), 3))] {
    expect offered(after_moves([mistake]), "D2", :street) == :write(:skipped(at("D2")))
    expect offered(after_moves([mistake]), "C3", :street) is none
  }
}

test "a wrong arrow or mark doesn't hold back the last grade that a row and column leave" {
  three = Fact.grade(before_at("A1"), 3)
  for mistake in [Fact.step(at("A1"), at("B1")), :skipped(at("A1"))] {
    board = after_moves([:strike(:grade(before_at("A1"), 1)), :write(mistake)])
    expect offered(board, "A1", :map(:before)) == :write(three)
  }
}

test "a mistake that only adds to the reasons against a neighbor holds nothing back" {
  board = after_moves([:write(:visited(at("A2"))), :write(:skipped(at("B2")))])
  expect offered(board, "A2", :street) == :write(:step(at("A1"), at("A2")))
}

test "a pencil mark that no step could carry isn't quoted, so a mistake about it has no bearing" {
  // Before A1 could be 4 or 5, and "Why?" says that neither neighbor ended with a 5.
  corrected = sheet_of(".123", ".2.. 3...")
  found = Deduction { fact: :skipped(at("A1")), reason: :no_way_out }
  expect deduce_route(corrected, at("A1")) == found
  for grade in [4, 5] {
    mistaken = Sheet { ..corrected, strikes: Set.of([Fact.grade(before_at("A1"), grade)]) }
    expect is_unaffected(mistaken, corrected, found) == (grade == 5)
  }
}

// A deduction is about the house that its nudge names. These are in the order that the panels are
// tried, going by the words of every nudge that could be given.
fn named_by_nudges(sheet: Sheet, house: House, panel: Panel) -> List<Hint> {
  all = deductions(sheet).map(found => Hint.next(found))
  ([panel] + panels).flat_map(tried => {
    where = if tried is :map(time) { "the {time.title} map" } else { "the street" }
    all.filter(hint => {
      hint.subject() == house and nudge(sheet, hint).ends_with("Look at {house.name()} on {where}.")
    })
  })
}

test "on a board with no mistakes, it gives the first deduction whose nudge names the house" (
  level: Level,
  seed: u16,
) {
  set_time_limit(120s)
  var rng = random.new(seed)
  written = scribbled(set_puzzle(level, seed), rng.below(40), 0, edit rng)
  board = with_strikes(written, rng.below(100), 0, edit rng)
  for house in board.sheet.street.houses() {
    panel = panels[rng.below(3)]
    expect hint_about(board, house, panel) == named_by_nudges(board.sheet, house, panel).first()
  }
}

// Every deduction about the house, including one about its way in that another comes before.
fn every_hint_about(sheet: Sheet, house: House, panel: Panel) -> List<Hint> {
  var all = named_by_nudges(sheet, house, panel)
  (visit, entries) = (sheet.route.visit(house), deduction.ways_in(sheet, house))
  if visit == :unknown and entries.is_empty() {
    all.push(:next(Deduction { fact: :skipped(house), reason: :no_way_in }))
  }

  if visit == :visited and sheet.route.previous(house) is none and entries is [from] {
    all.push(:next(Deduction { fact: :step(from, house), reason: :only_way_in }))
  }

  all.sorted_by(hint => ([panel] + panels).find(hint.fact().panel()) else panic("it has a panel"))
}

// Whether a player who believed all of the sheet would have this still to decide.
fn is_undecided(sheet: Sheet, fact: Fact) -> Bool {
  match fact {
    :grade(place, grade) =>
      sheet.grade(place) is none and deduction.options(sheet, place).has(grade)
    :step(from, to) => sheet.route.next(from) is none and deduction.ways_out(sheet, from).has(to)
    :visited(house) => sheet.route.visit(house) == :unknown
    :skipped(house) => {
      after = deduction.options(sheet, Place { time: :after, house })
      sheet.route.visit(house) == :unknown
        and deduction.options(sheet, Place { time: :before, house }).any(grade => after.has(grade))
    }
  }
}

fn lines_of(sheet: Sheet, hint: Hint) -> List<Text> {
  explanation = explain(sheet, hint)
  [explanation.summary] + explanation.details
}

test "on a board with mistakes, it gives the first deduction that's true both with them and without" (
  level: Level,
  seed: u16,
) {
  set_time_limit(120s)
  var rng = random.new(seed)
  written = scribbled(set_puzzle(level, seed), rng.below(40), rng.below(6), edit rng)
  board = with_strikes(written, rng.below(100), rng.below(4), edit rng)
  heist = board.puzzle.heist
  corrected = Board.restore(
    board.puzzle,
    board.entries().filter(fact => fact.is_true_of(heist)),
    strikes: board.sheet.strikes.keys().filter(fact => not fact.is_true_of(heist)),
  )
  expect board.without_mistakes() == corrected
  for house in board.sheet.street.houses() {
    panel = panels[rng.below(3)]
    answer = hint_about(board, house, panel)
    unaffected = every_hint_about(corrected.sheet, house, panel).first_where(hint => {
      is_undecided(board.sheet, hint.fact())
        and lines_of(corrected.sheet, hint)
          .all(text => is_still_true(board, hint.fact(), house, text))
    })

    if unaffected is some(hint) {
      expect answer == hint and hint.fact().is_true_of(heist)
      expect explanation_on(board, hint) == explain(corrected.sheet, hint)
      for text in lines_of(corrected.sheet, hint) {
        _ = check_words(corrected, hint.fact(), house, text)
      }
    } else if named_by_nudges(board.sheet, house, panel).is_empty() {
      expect answer is none
    } else {
      expect answer == hint_for(board, house) and answer is not some(:next(_))
    }
  }
}
