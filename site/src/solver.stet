// Solves a puzzle as a person would, by staying with the maps or the route until that runs dry.
import ./deduction { deduce_grade, deduce_route }
import ./heist { Heist }
import ./sheet { Sheet, Side, places }

// A turn is a spell of progress on one side.
pub data Work { sheet: Sheet, turns: Int }

// Takes turns at the two sides, beginning with `first`, until neither gives anything more.
pub fn work_through(clues: Sheet, first: Side) -> Work {
  claim result.sheet.street == clues.street
  claim every heist: Heist {
    if clues.fits(heist) { result.sheet.fits(heist) }
  }

  var sheet = clues, side = first
  var turns = if take_turn(edit sheet, side) { 1 } else { 0 }
  loop {
    side = side.other()
    if not take_turn(edit sheet, side) { return Work { sheet, turns } }
    turns += 1
  }
}

// No order of deductions can need fewer turns than this, since each turn here takes all it can.
pub fn fewest_turns(clues: Sheet) -> Int {
  min(work_through(clues, :maps).turns, work_through(clues, :route).turns)
}

// Writes down all that follows on one side, and returns whether there was anything.
pub fn take_turn(edit sheet: Sheet, side: Side) -> Bool {
  claim every heist: Heist {
    if (old sheet).fits(heist) { sheet.fits(heist) }
  }

  var has_progressed = false
  while if side == :maps { sweep_maps(edit sheet) } else { sweep_route(edit sheet) } {
    has_progressed = true
  }

  has_progressed
}

fn sweep_maps(edit sheet: Sheet) -> Bool {
  claim every heist: Heist {
    if (old sheet).fits(heist) { sheet.fits(heist) }
  }

  var has_progressed = false
  for place in places(sheet.street) {
    found = deduce_grade(sheet, place) else continue
    sheet.write(found.fact)
    has_progressed = true
  }

  has_progressed
}

fn sweep_route(edit sheet: Sheet) -> Bool {
  claim every heist: Heist {
    if (old sheet).fits(heist) { sheet.fits(heist) }
  }

  var has_progressed = false
  for house in sheet.street.houses() {
    found = deduce_route(sheet, house) else continue
    sheet.write(found.fact)
    has_progressed = true
  }

  has_progressed
}
