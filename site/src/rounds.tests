import ./samples { houses, small_street }

test "a round stays a loop of different houses however it's bent" (seed: u16) {
  var rng = random.new(seed)
  round = random_round(Street { width: 6 }, 20, edit rng) else return
  expect Set.of(round).size == 20
  expect round[0].is_beside(round[19])
  for stop in 1..20 { expect round[stop - 1].is_beside(round[stop]) }
}

test "a loop in the corner can be stretched two ways" {
  expect variations(small_street, houses("A1 B1 B2 A2"))
    == [houses("A1 B1 C1 C2 B2 A2"), houses("A1 B1 B2 B3 A3 A2")]
}
