import ./samples { after_at, at, before_at, sheet_of }

fn with_facts(take sheet: Sheet, facts: [Fact]) -> Sheet {
  for fact in facts { sheet.write(fact) }

  sheet
}

test "a row and a column together can leave one grade, but a row alone can't" {
  expect deduce_grade(sheet_of(before: ".134"), before_at("A1")) is none
  expect deduce_grade(sheet_of(before: ".134 5..."), before_at("A1"))
    == Deduction { fact: :grade(before_at("A1"), 2), reason: :only_grade_left }
  expect deduce_grade(sheet_of(before: ".134", after: ".... 5..."), before_at("A1")) is none
}

test "a visited house didn't begin with the top grade, or end with the lowest" {
  sheet = with_facts(sheet_of(before: ".134", after: ".324"), [:visited(at("A1"))])
  expect options(sheet, before_at("A1")) == [2]
  expect options(sheet, after_at("A1")) == [5]
}

test "a step carries a grade forward or back, and a skipped house keeps its own" {
  sheet = with_facts(sheet_of("2... .... .... 3...", "..2.", ["A1 B1 C1"]), [:skipped(at("A4"))])
  expect deduce_grade(sheet, after_at("B1"))
    == Deduction { fact: :grade(after_at("B1"), 3), reason: :same_pot(before_at("A1")) }
  expect deduce_grade(sheet, before_at("B1"))?.fact == :grade(before_at("B1"), 1)
  expect deduce_grade(sheet, after_at("A4"))?.fact == :grade(after_at("A4"), 3)
}

test "a pot's two places can settle its grade between them" {
  sheet = sheet_of(before: ".13.", after: "5...", lines: ["A1 B1"])
  expect options(sheet, before_at("A1")) == [2, 4]
  expect deduce_grade(sheet, before_at("A1"))
    == Deduction { fact: :grade(before_at("A1"), 2), reason: :only_grade_for_both(after_at("B1")) }
}

test "a changed house was visited, but an unchanged one may have been too" {
  expect deduce_route(sheet_of("2", "5"), at("A1"))
    == Deduction { fact: :visited(at("A1")), reason: :pot_changed }
  expect deduce_route(sheet_of("2", ".2"), at("A1"))?.reason == :pot_changed
  expect deduce_route(sheet_of("4", "4"), at("A1")) is none
}

test "the top grade is never taken, and the lowest is never delivered" {
  expect deduce_route(sheet_of(before: "5"), at("A1"))
    == Deduction { fact: :skipped(at("A1")), reason: :no_way_out }
  expect deduce_route(sheet_of(after: "1"), at("A1"))
    == Deduction { fact: :skipped(at("A1")), reason: :no_way_in }
}

test "a corner with one open neighbor is a dead end" {
  sheet = with_facts(sheet_of(), [:skipped(at("A2"))])
  expect deduce_route(sheet, at("A1"))
    == Deduction { fact: :skipped(at("A1")), reason: :dead_end(at("B1")) }
}

test "a visited house with one way out, or one way in, gives a step" {
  leaving = with_facts(sheet_of("2", ".... 4..."), [:visited(at("A1"))])
  expect deduce_route(leaving, at("A1"))
    == Deduction { fact: :step(at("A1"), at("B1")), reason: :only_way_out }
  expect deduce_route(sheet_of(lines: ["A1 B1"]), at("A1"))
    == Deduction { fact: :step(at("A2"), at("A1")), reason: :only_way_in }
}

test "the loop can't close while a visited house is outside it" {
  open = sheet_of(lines: ["A1 B1 B2 A2"])
  expect obstacle(open, at("A2"), at("A1")) is none
  expect obstacle(with_facts(open, [:visited(at("D4"))]), at("A2"), at("A1")) == :closes_too_soon
}

test "once the loop is closed, the other houses were skipped" {
  expect deduce_route(sheet_of(lines: ["A1 B1 B2 A2 A1"]), at("C3"))
    == Deduction { fact: :skipped(at("C3")), reason: :outside_the_loop }
}
