import ./samples { at, sample_heist }

test "the first house is without a pot until the last call" {
  heist = sample_heist()
  expect scene_after(heist, 0).pots.at(at("A1")) == 2
  expect scene_after(heist, 1).pots.at(at("A1")) is none and scene_after(heist, 1).carried == 2
  expect scene_after(heist, 2).pots.at(at("B1")) == 3 and scene_after(heist, 2).carried == 1
  expect scene_after(heist, 10).pots.at(at("A1")) is none
  expect scene_after(heist, 11).pots.at(at("A1")) == 5
}

test "each call has a caption" {
  expect [0, 1, 10, 11].map(call => caption(sample_heist(), call)) == [
    "Dusk. He wipes his feet at A1, and takes their 2.",
    "At B1 he leaves the pot, now a 3, and takes their 1.",
    "Back at A1 he leaves the last pot, now a 5.",
    "Dawn. 10 pots have changed hands, each one grade better. Nobody complains.",
  ]
}
