import ./samples { sample_after, sample_before, sample_heist, sheet_of }

test "two full maps give the route in one turn" {
  work = work_through(sheet_of(sample_before, sample_after), :maps)
  expect work.sheet.tells(sample_heist())
  expect work.turns == 1
}

test "a blank sheet gives nothing" {
  expect work_through(sheet_of(), :route) == Work { sheet: sheet_of(), turns: 0 }
}

test "a grade that only the route can settle takes a second turn" {
  // On the Before map alone, A2 could be 4 or 5.
  clues = sheet_of("2134 .312 1523 3451", sample_after)
  var maps_only = copy clues
  expect not take_turn(edit maps_only, :maps)
  expect work_through(clues, :route).sheet.tells(sample_heist())
  expect fewest_turns(clues) == 2
}
