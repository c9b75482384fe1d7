import ./deduction { deduce_grade, deduce_route }
import ./samples { after_at, at, before_at, sheet_of }

// Each quote as its place and its grades, as in "Before A1 24".
fn quoted(sheet: Sheet, found: Deduction?) -> List<Text> {
  evidence_for(sheet, found else panic("there's a deduction")).quotes().map(quote => {
    grades = quote.grades(sheet).map(grade => "{grade}").join("")
    "{quote.place.time.title} {quote.place.house.name()} {grades}"
  })
}

test "a grade quotes its pot's other place, or both places, or nothing if its line settles it" {
  carried = sheet_of(after: ".3", lines: ["A1 B1"])
  expect quoted(carried, deduce_grade(carried, before_at("A1"))) == ["After B1 3"]
  pencilled = sheet_of(".13.", "5...", ["A1 B1"])
  for place in [before_at("A1"), after_at("B1")] {
    expect quoted(pencilled, deduce_grade(pencilled, place)) == ["Before A1 24", "After B1 234"]
  }

  in_line = sheet_of(".134 5...")
  expect quoted(in_line, deduce_grade(in_line, before_at("A1"))) == []
}

test "a closed way quotes grades only if they're what closes it" {
  sheet = sheet_of(".... .1..", ".3", ["B1 C1"])
  expect quoted(sheet, deduce_route(sheet, at("B1"))) == ["Before B2 1", "After B1 2"]
}

test "a pot that no step could carry is quoted without its neighbors" {
  (best, worst) = (sheet_of("5"), sheet_of(after: "1"))
  expect quoted(best, deduce_route(best, at("A1"))) == ["Before A1 5"]
  expect quoted(worst, deduce_route(worst, at("A1"))) == ["After A1 1"]
}
