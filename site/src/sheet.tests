import ./samples { after_at, at, sample_after, sample_before, sample_heist, sample_round, sheet_of }

const whole_round = "{sample_round} A1"

test "a sheet tells a heist only when both maps and the whole route are right" {
  heist = sample_heist()
  expect sheet_of(sample_before, sample_after, [whole_round]).tells(heist)
  expect not sheet_of(sample_before, sample_after, [sample_round]).tells(heist)
  expect not sheet_of(sample_before, sample_after, [whole_round, "A4 B4"]).tells(heist)
  expect not sheet_of("2134 4312 1523 345.", sample_after, [whole_round]).tells(heist)
  expect not sheet_of(sample_before, "5324 4235 1543 3452", [whole_round]).tells(heist)
}

test "a sheet lists what has been written on it" {
  var sheet = sheet_of(after: ".... ..3.", lines: ["A1 B1"])
  sheet.write(:skipped(at("A4")))
  sheet.write(:visited(at("D3")))
  expect sheet.facts() == [
    :grade(after_at("C2"), 3), :step(at("A1"), at("B1")), :visited(at("D3")), :skipped(at("A4")),
  ]
}
