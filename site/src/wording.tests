import codec
import random
import sha256 { sha256 }
import ./deduction { deduce_grade, deduce_route }
import ./hints { hint_for }
import ./reader { check_words, clause_count }
import ./samples { after_at, at, before_at, sheet_of }
import ./scribbles { scribbled, with_strikes }
import ./setter { Level, set_puzzle }
import ./street { Grade }

fn told(sheet: Sheet, found: Deduction?) -> List<Text> {
  explanation = explain(sheet, :next(found else panic("there's a deduction")))
  [explanation.summary] + explanation.details
}

fn about_house(sheet: Sheet, name: Str) -> List<Text> { told(sheet, deduce_route(sheet, at(name))) }

fn about_place(sheet: Sheet, place: Place) -> List<Text> { told(sheet, deduce_grade(sheet, place)) }

test "a grade is explained by its row and column, or by the pot's other place" {
  expect about_place(sheet_of(".134 5..."), before_at("A1"))
    == ["The row and column of A1 already have 1, 3, 4 and 5. That leaves 2."]
  expect about_place(sheet_of(after: ".324", lines: ["A1 A2"]), after_at("A1")) == [
    "The row and column of A1 already have 2, 3 and 4. He called there, and he never leaves a 1. That leaves 5.",
  ]
  expect about_place(sheet_of(after: ".3", lines: ["A1 B1"]), before_at("A1")) == [
    "He carried a pot from A1 to B1, adding one grade. B1 ended with a 3, so A1 began with a 2.",
  ]
  expect about_place(sheet_of(".13.", "5...", ["A1 B1"]), after_at("B1")) == [
    "He carried a pot from A1 to B1, adding one grade. A1 began with a 2 or 4 and B1 ended with a 2, 3 or 4, so B1 ended with a 3.",
  ]
}

test "a skipped house is explained" {
  expect about_house(sheet_of("5"), "A1")
    == ["A1 began with a 5, which can't be improved. So he skipped it."]
  expect about_house(sheet_of(after: "1"), "A1")
    == ["A1 ended with a 1, and no polished pot is that poor. So he skipped it."]
  expect about_house(sheet_of("2", ".4.. 5..."), "A1") == [
    "The pot from A1 has nowhere to go, so he skipped it.",
    "Not to B1: it ended with a 4, not a 3.",
    "Not to A2: it ended with a 5, not a 3.",
  ]
}

test "a step is explained by ruling out the other neighbors" {
  expect about_house(sheet_of(lines: ["C1 B1", "B3 B2"]), "B1") == [
    "He called at B1, and can only have gone on to A1.",
    "Not to C1: he came from there.",
    "Not to B2: its pot came from elsewhere.",
  ]
  expect about_house(sheet_of(".... .1..", ".3", ["B1 C1"]), "B1") == [
    "He called at B1, and can only have come from A1.",
    "Not from C1: he went there next.",
    "Not from B2: it began with a 1, not a 2.",
  ]
}

fn without_grades(take sheet: Sheet, place: Place, grades: [Grade]) -> Sheet {
  for grade in grades { sheet.strikes.add(:grade(place, grade)) }

  sheet
}

test "a blank's last grade is explained by just the strikes that it needs" {
  corner = before_at("A1")
  expect about_place(without_grades(sheet_of(".25"), corner, [4, 2, 1]), corner)
    == ["The row and column of A1 already have 2 and 5. You struck 1 and 4. That leaves 3."]
  expect about_place(without_grades(sheet_of(".2", lines: ["A2 A1"]), corner, [1, 4, 5]), corner)
    == [
      "The row and column of A1 already have 2. He called there, and he never takes a 5. You struck 1 and 4. That leaves 3.",
    ]
  expect about_place(without_grades(sheet_of(".134 5..."), corner, [1]), corner)
    == ["The row and column of A1 already have 1, 3, 4 and 5. That leaves 2."]
}

test "an empty row and column aren't mentioned" {
  corner = before_at("A1")
  expect about_place(without_grades(sheet_of(), corner, [1, 2, 4, 5]), corner)
    == ["You struck 1, 2, 4 and 5. That leaves 3."]
}

fn ways_not_in(sheet: Sheet, name: Str) -> List<Text> {
  evidence.closed_ways(sheet, at(name), :entry).map(closed => ruling_out(sheet, closed))
}

test "a struck step is the reason only where there's no other, and the pencil marks are quoted" {
  var sheet = without_grades(sheet_of(".... .1..", ".3", ["B1 A1"]), before_at("C1"), [2])
  sheet.strikes.add(:step(at("A1"), at("B1")))
  sheet.strikes.add(:step(at("B2"), at("B1")))
  expect ways_not_in(sheet, "B1") == [
    "Not from C1: it began with a 1, 3, 4 or 5, not a 2.",
    "Not from B2: it began with a 1, not a 2.",
    "Not from A1: he went there next.",
  ]
  sheet.strikes.swap_remove(:grade(before_at("C1"), 2))
  sheet.strikes.add(:step(at("C1"), at("B1")))
  expect ways_not_in(sheet, "B1")[0] == "Not from C1: you struck it."
}

test "a wrong strike is named" {
  (grade, step) =
    (Hint.wrong_strike(:grade(after_at("A1"), 3)), Hint.wrong_strike(:step(at("A2"), at("B2"))))
  expect nudge(sheet_of(), grade) == "Something has gone astray. Look again at A1 on the After map."
  expect explain(sheet_of(), grade).summary
    == "You were too quick to strike 3 from A1 on the After map."
  expect nudge(sheet_of(), step) == "Something has gone astray. Look again at A2 on the street."
  expect explain(sheet_of(), step).summary == "You were too quick to strike the step from A2 to B2."
}

test "no hint has a gap in its words" (number: u16) {
  var board = Board(set_puzzle(:lane, number))
  while hint_for(board, at("A1")) is some(hint) {
    explanation = explain(board.sheet, hint)
    words = "{nudge(board.sheet, hint)} {explanation.summary} {explanation.details.join(" ")}"
    expect not words.contains(" .") and not words.contains(" ,") and not words.contains("  ")
    board.play(:write(hint.fact()))
  }
}

// A route's explanation has to deal with every neighbor but the one that it settles on.
fn check_details(sheet: Sheet, hint: Hint, details: [Text]) {
  if details.is_empty() { return }
  :next(found) = hint else panic("a mistake has no details")
  settled = match (found.reason, found.fact) {
    (:dead_end(neighbor), _) => [neighbor]
    (_, :step(from, to)) => [from, to]
    else => List<House>()
  }

  others = sheet.street.neighbors(hint.subject()).filter(house => not settled.has(house))
  exits = others.map(house => "Not to {house.name()}")
  entries = others.map(house => "Not from {house.name()}")
  summary = explain(sheet, hint).summary
  expect details.map(line => Text(line.cut(':').0))
    == if summary.contains("nowhere to go") or summary.contains("gone on to") {
      exits
    } else if summary.contains("have come") {
      entries
    } else {
      expect summary.contains("by way of {settled[0].name()}")
      entries + exits
    }
}

// Follows the hints from a scribbled board to the end, and reads every one that could be given on
// the way. Returns the shapes of their clauses.
fn read_all_hints(level: Level, seed: Int, has_strikes: Bool) -> Set<Text> {
  var rng = random.new(seed), shapes = Set<Text>()
  var board = scribbled(set_puzzle(level, seed), rng.below(20), rng.below(12), edit rng)
  if has_strikes {
    board = with_strikes(board, rng.below(10 * level.width * level.width), rng.below(5), edit rng)
  }

  while hint_for(board, at("A1")) is some(first) {
    hints = if first is not :next(_) {
      [first]
    } else {
      deductions(board.sheet).map(found => Hint.next(found))
    }

    for hint in hints {
      Explanation { summary, details } = explain(board.sheet, hint)
      check_details(board.sheet, hint, details)
      for text in [nudge(board.sheet, hint), summary] + details {
        for shape in check_words(board, hint.fact(), hint.subject(), text) { shapes.add(shape) }
      }
    }

    board.play(hints[rng.below(hints.size)].move())
  }

  shapes
}

test "every clause of every hint is true" (level: Level, seed: u16) {
  set_time_limit(120s)
  _ = read_all_hints(level, seed, false)
}

test "every clause of every hint is true, whatever is struck" (level: Level, seed: u16) {
  set_time_limit(120s)
  _ = read_all_hints(level, seed, true)
}

test "the reader meets every clause that it knows" {
  set_time_limit(120s)
  var shapes = Set<Text>()
  for seed in 1..=40 {
    for has_strikes in [false, true] { shapes.add_all(read_all_hints(:lane, seed, has_strikes)) }
  }

  expect shapes.size == clause_count
}

// All that the hints say on the way from a scribbled board to the end.
fn transcript(level: Level, seed: Int) -> List<Text> {
  var rng = random.new(seed), lines = List<Text>()
  var board = scribbled(set_puzzle(level, seed), rng.below(20), rng.below(12), edit rng)
  houses = board.sheet.street.houses()
  while hint_for(board, houses[rng.below(houses.size)]) is some(hint) {
    Explanation { summary, details } = explain(board.sheet, hint)
    lines += [nudge(board.sheet, hint), summary] + details
    board.play(hint.move())
  }

  lines
}

fn fingerprint(level: Level) -> Text {
  lines = List.filled_by(25, seed => transcript(level, seed).join("\n"))
  codec.hex(sha256(lines.join("\n"))[..8])
}

test "with nothing struck, the hints are those that were given before there were strikes" {
  set_time_limit(120s)
  expect Level.all.map(level => fingerprint(level))
    == ["558a5ad404fa9572", "9b0351c075e685dc", "6e682fe7f7aa3312", "e6db53b0f8470c82"]
}
