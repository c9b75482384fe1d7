import ./samples { at, houses, sheet_of }

test "a new step replaces the ones that leave its start or reach its end" {
  route = sheet_of(lines: ["B2 B1", "C1 C2", "B2 C2"]).route
  expect route.next(at("B2")) == at("C2") and route.previous(at("C2")) == at("B2")
  expect route.visit(at("B1")) == :unknown and route.visit(at("C1")) == :unknown
}

test "drawing a step the other way turns it around" {
  route = sheet_of(lines: ["A1 B1 A1"]).route
  expect route.next(at("A1")) is none and route.next(at("B1")) == at("A1")
}

test "marking a house as skipped cuts the route, and drawing through it takes the mark away" {
  var route = sheet_of(lines: ["A1 B1 C1 D1"]).route
  route.mark(at("B1"), :skipped)
  expect route.trail(at("A1")) == houses("A1") and route.trail(at("C1")) == houses("C1 D1")
  route.draw(at("A1"), at("B1"))
  expect route.visit(at("B1")) == :visited
}

test "a loop is found only once it's closed" {
  expect sheet_of(lines: ["A1 B1 B2 A2"]).route.loop_through(at("A1")) is none
  closed = sheet_of(lines: ["A1 B1 B2 A2 A1"]).route
  expect closed.loop_through(at("B2")) == houses("B2 A2 A1 B1")
  expect closed.loop_through(at("D4")) is none
}
