import ./samples { at, heist_of, sample_after, sample_before, sample_heist, sample_round }

test "each pot goes to the next house, and the last goes back to the first" {
  heist = sample_heist()
  expect heist.next(at("A1")) == at("B1")
  expect heist.next(at("A2")) == at("A1")
  expect heist.next(at("A4")) is none
}

test "the round may start anywhere, but its direction matters" {
  expect heist_of(sample_before, sample_after, "D2 D3 C3 C2 B2 A2 A1 B1 C1 D1") is not none
  expect heist_of(sample_before, sample_after, "A2 B2 C2 C3 D3 D2 D1 C1 B1 A1") is none
}

test "a round has to be one closed loop" {
  expect heist_of(sample_before, sample_after, "A1 B1 C1 D1 D2 D3 C3 C2 B2") is none
  expect heist_of(sample_before, sample_after, "{sample_round} {sample_round}") is none
  expect heist_of(sample_before, sample_before, "") is none
}

test "a house that isn't visited can't change" {
  expect heist_of(sample_before, "5324 4235 1543 3412", sample_round) is none
}

test "a grade can't repeat in a row or a column" {
  expect heist_of("2134 4312 1523 3151", "5324 4235 1543 3151", sample_round) is none
  expect heist_of("2134 4312 1523 2451", "5324 4235 1543 2451", sample_round) is none
}

test "no grade is above the street's top grade" {
  expect heist_of("2134 4312 1523 3456", "5324 4235 1543 3456", sample_round) is none
}
