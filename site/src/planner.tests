fn count_planned(width: Int, stop_count: Int, attempts: Int) -> Int {
  var rng = random.new(1), planned = 0
  for _ in 0..attempts {
    if plan(Street { width }, stop_count, edit rng) is some(heist) {
      expect heist.round.size == stop_count
      planned += 1
    }
  }

  planned
}

test "rounds through half of the street are found often enough, at every width" {
  expect count_planned(4, 8, 100) >= 5
  expect count_planned(5, 12, 100) >= 5
  expect count_planned(6, 18, 100) >= 1
}
