import random
import ./samples { at, before_at, sample_after, sample_before, sample_round, sheet_of }
import ./scribbles { scribbled }
import ./setter { Level, set_puzzle }

fn messages(sheet: Sheet) -> List<Text> { faults_in(sheet).map(fault => fault.text()) }

test "the answer has no faults, and nor has a blank sheet" {
  expect faults_in(sheet_of(sample_before, sample_after, ["{sample_round} A1"])) == []
  expect faults_in(sheet_of()) == []
}

test "both ends of a repeat are faults, but the other map is a separate matter" {
  expect faults_in(sheet_of("3... .3.. 3...", ".3.."))
    == [:repeated(before_at("A1"), 3), :repeated(before_at("A3"), 3)]
}

test "a step has to gain exactly one grade" {
  expect faults_in(sheet_of("2", ".3", ["A1 B1"])) == []
  expect messages(sheet_of("2", ".4", ["A1 B1"]))
    == ["The 2 from A1 would reach B1 as a 3, but the After map has a 4 there."]
  expect faults_in(sheet_of("2", ".2", ["A1 B1"])) == [:wrong_gain(at("A1"), at("B1"), 2, 2)]
}

test "grades don't wrap around" {
  expect faults_in(sheet_of("5", ".1", ["A1 B1"])) == [:top_grade_taken(at("A1"), at("B1"))]
  expect faults_in(sheet_of("", ".1", ["A1 B1"])) == [:lowest_grade_left(at("A1"), at("B1"))]
}

test "a skipped house can't change" {
  var sheet = sheet_of("23", "24")
  sheet.write(:skipped(at("A1")))
  sheet.write(:skipped(at("B1")))
  expect faults_in(sheet) == [:changed_but_skipped(at("B1"))]
}

test "a closed loop can't leave out a changed house, or another part of the route" {
  expect faults_in(sheet_of("...2", "...3", ["A1 B1 B2 A2"])) == []
  expect faults_in(sheet_of("...2", "...3", ["A1 B1 B2 A2 A1"])) == [:left_out_of_loop(at("D1"))]
  expect faults_in(sheet_of(lines: ["A1 B1 B2 A2 A1", "C3 D3 D4 C4 C3"])).size == 4
}

test "each fault is put into words" {
  expect messages(sheet_of(after: ".3.. .3..")) == [
    "The 3 at B1 is repeated in its row or column of the After map.",
    "The 3 at B2 is repeated in its row or column of the After map.",
  ]
  expect messages(sheet_of("5", "", ["A1 B1"]))
    == ["The pot at A1 can't be improved, so he'd leave it be."]
  expect messages(sheet_of("", ".1", ["A1 B1"]))
    == ["The pot at B1 ends as a 1, so he can't have polished it."]
  expect messages(sheet_of("...2", "...3", ["A1 B1 B2 A2 A1"]))
    == ["He makes just one loop, and yours leaves out D1."]
  var sheet = sheet_of("2", "3")
  sheet.write(:skipped(at("A1")))
  expect messages(sheet) == ["The pot at A1 changed, so he can't have skipped it."]
}

test "the red is on just the pots, arrows and houses that break a rule" (level: Level, seed: u16) {
  set_time_limit(120s)
  var rng = random.new(seed)
  puzzle = set_puzzle(level, seed)
  for _ in 0..5 {
    sheet = scribbled(puzzle, rng.below(160), rng.below(12), edit rng).sheet
    (faults, houses) = (faults_in(sheet), sheet.street.houses())
    for place in places(sheet.street) {
      alike = houses.count(house => {
        (house.row == place.house.row or house.column == place.house.column)
          and sheet.grade(Place { ..place, house }) == sheet.grade(place)
      })

      expect faults.any(fault => fault.is_at_place(place))
        == (sheet.grade(place) is not none and alike > 1)
    }

    round = sheet.route.closed_loop(sheet.street)
    for house in houses {
      was = sheet.before.at(house)
      is_bad_step = sheet.route.next(house) is some(to)
        and not sheet.street.grades()[1..].any(left => {
          (was else left - 1) == left - 1 and (sheet.after.at(to) else left) == left
        })

      expect faults.any(fault => fault.is_at_step(house)) == is_bad_step
      has_changed = was is some(grade) and (sheet.after.at(house) else grade) != grade
      visit = sheet.route.visit(house)
      is_left_out = visit == :skipped or (round is some(closed) and not closed.has(house))
      expect faults.any(fault => fault.is_at_house(house))
        == (is_left_out and (has_changed or visit == :visited))
    }
  }
}
