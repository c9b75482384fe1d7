fn count_planned(width: Int, stop_count: Int, attempts: Int) -> Int {
  var rng = random.new(1), planned = 0
  for _ in 0..attempts {
    if plan(Street { width }, stop_count, edit rng) is some(heist) {
      expect heist.round.size == stop_count
      planned += 1
    }
  }

  planned
}

test "rounds through half of the street are found often enough, at every width" {
  expect count_planned(4, 8, 100) >= 5
  expect count_planned(5, 12, 100) >= 5
  expect count_planned(6, 18, 100) >= 1
}

test "a round stays a loop of different houses however it's bent" (seed: u16) {
  var rng = random.new(seed)
  round = random_round(Street { width: 6 }, 20, edit rng) else return
  expect Set.of(round).size == 20
  expect round[0].is_beside(round[19])
  for stop in 1..20 { expect round[stop - 1].is_beside(round[stop]) }
}
