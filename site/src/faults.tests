import ./samples { at, before_at, sample_after, sample_before, sample_round, sheet_of }

fn messages(sheet: Sheet) -> List<Text> { faults_in(sheet).map(fault => fault.text()) }

test "the answer has no faults, and nor has a blank sheet" {
  expect faults_in(sheet_of(sample_before, sample_after, ["{sample_round} A1"])) == []
  expect faults_in(sheet_of()) == []
}

test "both ends of a repeat are faults, but the other map is a separate matter" {
  expect faults_in(sheet_of("3... .3.. 3...", ".3.."))
    == [:repeated(before_at("A1"), 3), :repeated(before_at("A3"), 3)]
}

test "a step has to gain exactly one grade" {
  expect faults_in(sheet_of("2", ".3", ["A1 B1"])) == []
  expect messages(sheet_of("2", ".4", ["A1 B1"]))
    == ["The 2 from A1 would reach B1 as a 3, but the After map has a 4 there."]
  expect faults_in(sheet_of("2", ".2", ["A1 B1"])) == [:wrong_gain(at("A1"), at("B1"), 2, 2)]
}

test "grades don't wrap around" {
  expect faults_in(sheet_of("5", ".1", ["A1 B1"])) == [:top_grade_taken(at("A1"), at("B1"))]
  expect faults_in(sheet_of("", ".1", ["A1 B1"])) == [:lowest_grade_left(at("A1"), at("B1"))]
}

test "a skipped house can't change" {
  var sheet = sheet_of("23", "24")
  sheet.write(:skipped(at("A1")))
  sheet.write(:skipped(at("B1")))
  expect faults_in(sheet) == [:changed_but_skipped(at("B1"))]
}

test "a closed loop can't leave out a changed house, or another part of the route" {
  expect faults_in(sheet_of("...2", "...3", ["A1 B1 B2 A2"])) == []
  expect faults_in(sheet_of("...2", "...3", ["A1 B1 B2 A2 A1"])) == [:left_out_of_loop(at("D1"))]
  expect faults_in(sheet_of(lines: ["A1 B1 B2 A2 A1", "C3 D3 D4 C4 C3"])).size == 4
}
