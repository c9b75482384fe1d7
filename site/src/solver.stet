// Solves a puzzle as a person would, by staying with the maps or the route until that runs dry.
import ./deduction { deduce_grade, deduce_route }
import ./heist { Heist }
import ./progress {
  adds_only, advances, advances_in_turn, covers, is_deducible, is_stuck, stays_covered,
}
import ./sheet { Fact, Sheet, Side, places }

// A turn is a spell of progress on one side.
pub data Work { sheet: Sheet, turns: Int }

// Takes turns at the two sides, beginning with `first`, until neither gives anything more.
pub fn work_through(clues: Sheet, first: Side) -> Work {
  claim result.sheet.street == clues.street
  claim every heist: Heist {
    if clues.fits(heist) { result.sheet.fits(heist) }
  }

  claim is_always_reached(clues, result.sheet)

  var sheet = clues, side = first
  var turns = if take_turn(edit sheet, side) { 1 } else { 0 }
  loop {
    invariant is_always_reached(clues, sheet)

    side = side.other()
    if not take_turn(edit sheet, side) { return Work { sheet, turns } }
    turns += 1
  }
}

// Nobody who starts from these clues gets stuck before they know all that's on the sheet.
pub spec fn is_always_reached(clues: Sheet, sheet: Sheet) -> Bool {
  every heist: Heist {
    every stuck: Sheet {
      if covers(stuck, clues, heist) and is_stuck(stuck, :maps) and is_stuck(stuck, :route) {
        covers(stuck, sheet, heist)
      }
    }
  }
}

// No order of deductions can need fewer turns than this, since each turn here takes all it can.
pub fn fewest_turns(clues: Sheet) -> Int {
  min(work_through(clues, :maps).turns, work_through(clues, :route).turns)
}

// Writes down all that follows on one side, and returns whether there was anything.
pub fn take_turn(edit sheet: Sheet, side: Side) -> Bool {
  claim every heist: Heist {
    if (old sheet).fits(heist) { sheet.fits(heist) }
  }

  claim advances(old sheet, sheet, side)

  var has_progressed = false
  loop {
    invariant advances(old sheet, sheet, side)

    spec before = sheet
    has_found = if side == :maps { sweep_maps(edit sheet) } else { sweep_route(edit sheet) }
    proof advances_in_turn(old sheet, before, sheet, side)
    if not has_found { return has_progressed }
    has_progressed = true
  }
}

fn sweep_maps(edit sheet: Sheet) -> Bool {
  claim advances(old sheet, sheet, :maps)

  var has_progressed = false
  for place in places(sheet.street) {
    invariant sheet.street == old sheet.street and advances(old sheet, sheet, :maps)

    found = deduce_grade(sheet, place) else continue
    write_down(edit sheet, found.fact)
    has_progressed = true
  }

  has_progressed
}

fn sweep_route(edit sheet: Sheet) -> Bool {
  claim advances(old sheet, sheet, :route)

  var has_progressed = false
  for house in sheet.street.houses() {
    invariant sheet.street == old sheet.street and advances(old sheet, sheet, :route)

    found = deduce_route(sheet, house) else continue
    write_down(edit sheet, found.fact)
    has_progressed = true
  }

  has_progressed
}

fn write_down(edit sheet: Sheet, fact: Fact) {
  proved require is_deducible(sheet, fact)
  claim sheet.street == old sheet.street
  claim every start: Sheet {
    if advances(start, old sheet, fact.side()) { advances(start, sheet, fact.side()) }
  }

  sheet.write(fact)
  prove adds_only(old sheet, sheet, fact)
  prove every heist: Heist {
    if (old sheet).fits(heist) { covers(sheet, old sheet, heist) }
  } by {
    prove fact.is_true_of(heist)
  }

  prove every heist: Heist {
    every stuck: Sheet {
      if covers(stuck, old sheet, heist) and is_stuck(stuck, fact.side()) {
        covers(stuck, sheet, heist)
      }
    }
  } by {
    stays_covered(stuck, old sheet, sheet, heist, fact)
  }

  prove advances(old sheet, sheet, fact.side())
  prove every start: Sheet {
    if advances(start, old sheet, fact.side()) { advances(start, sheet, fact.side()) }
  } by {
    advances_in_turn(start, old sheet, sheet, fact.side())
  }
}
