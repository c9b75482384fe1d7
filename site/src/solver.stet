// Solves a puzzle as a person would, by staying with the maps or the route until that runs dry.
import ./deduction { deduce_grade, deduce_route }
import ./heist { Heist }
import ./progress {
  adds_only, advances, advances_in_turn, covers, is_deducible, is_dry, is_stuck, stays_covered,
}
import ./sheet { Fact, Sheet, Side, places }
import ./street { House }
import ./turns {
  Entry, begins_ahead, is_marked_if_closed, is_rival, keeps_lead, leads, needs_turns,
  rivals_need_more, side_of_turn, turns_in,
}

// A turn is a spell of progress on one side.
pub data Work { sheet: Sheet, turns: Int }

// Takes turns at the two sides, beginning with `first`, until neither gives anything more.
pub fn work_through(clues: Sheet, first: Side) -> Work {
  claim result.sheet.street == clues.street
  claim every heist: Heist {
    if clues.fits(heist) { result.sheet.fits(heist) }
  }

  claim is_always_reached(clues, result.sheet)
  claim every heist: Heist {
    every entries: List<Entry> {
      if is_rival(clues, entries, heist, first) { turns_in(entries, entries.size) >= result.turns }
    }
  }

  var sheet = clues, side = first
  var turns = if take_turn(edit sheet, side) { 1 } else { 0 }

  // Unlike `turns`, this also counts a first turn that found nothing.
  spec var taken = 1
  proof begins_ahead(clues, first)
  proof keeps_lead(clues, sheet, clues, first, taken)
  loop {
    invariant is_always_reached(clues, sheet)
    invariant taken >= 1 and turns <= taken and side == side_of_turn(first, taken)
    invariant leads(sheet, clues, first, taken)
    invariant if not clues.route.is_closed(clues.street) { is_marked_if_closed(sheet) }
    invariant every heist: Heist {
      every entries: List<Entry> {
        if is_rival(clues, entries, heist, first) { turns_in(entries, entries.size) >= taken }
      }
    }

    spec before = sheet
    side = side.other()
    if not take_turn(edit sheet, side) { return Work { sheet, turns } }
    turns += 1
    proof rivals_need_more(before, clues, first, taken, side)
    spec taken += 1
    proof keeps_lead(before, sheet, clues, first, taken)
  }
}

// Nobody who starts from these clues gets stuck before they know all that's on the sheet.
pub spec fn is_always_reached(clues: Sheet, sheet: Sheet) -> Bool {
  every heist: Heist {
    every stuck: Sheet {
      if covers(stuck, clues, heist) and is_stuck(stuck, :maps) and is_stuck(stuck, :route) {
        covers(stuck, sheet, heist)
      }
    }
  }
}

// No order of deductions can need fewer turns than this, since each turn here takes all it can.
pub fn fewest_turns(clues: Sheet) -> Int {
  claim every heist: Heist {
    if clues.fits(heist) and every house: House { clues.route.visit(house) == :unknown } {
      needs_turns(clues, heist, result)
    }
  }

  min(work_through(clues, :maps).turns, work_through(clues, :route).turns)
}

// Writes down all that follows on one side, and returns whether there was anything.
pub fn take_turn(edit sheet: Sheet, side: Side) -> Bool {
  claim every heist: Heist {
    if (old sheet).fits(heist) { sheet.fits(heist) }
  }

  claim advances(old sheet, sheet, side) and is_dry(sheet, side)
  claim if result { not is_dry(old sheet, side) }
  claim if side == :maps { identical(sheet.route, old sheet.route) }

  var has_progressed = false
  loop {
    invariant advances(old sheet, sheet, side)
    invariant if has_progressed { not is_dry(old sheet, side) } else { identical(sheet, old sheet) }
    invariant if side == :maps { identical(sheet.route, old sheet.route) }

    spec before = sheet
    has_found = if side == :maps { sweep_maps(edit sheet) } else { sweep_route(edit sheet) }
    proof advances_in_turn(old sheet, before, sheet, side)
    if not has_found { return has_progressed }
    has_progressed = true
  }
}

fn sweep_maps(edit sheet: Sheet) -> Bool {
  claim advances(old sheet, sheet, :maps)
  claim result == not is_dry(old sheet, :maps)
  claim result or identical(sheet, old sheet)
  claim identical(sheet.route, old sheet.route)

  var has_progressed = false
  all_places = places(sheet.street)
  for at, place in all_places {
    invariant sheet.street == old sheet.street and advances(old sheet, sheet, :maps)
    invariant if has_progressed {
      not is_dry(old sheet, :maps)
    } else {
      identical(sheet, old sheet)
    }

    invariant has_progressed or every done in all_places[..at] { deduce_grade(sheet, done) is none }

    found = deduce_grade(sheet, place) else continue
    write_down(edit sheet, found.fact)
    has_progressed = true
  }

  has_progressed
}

fn sweep_route(edit sheet: Sheet) -> Bool {
  claim advances(old sheet, sheet, :route)
  claim result == not is_dry(old sheet, :route)
  claim result or identical(sheet, old sheet)

  var has_progressed = false
  houses = sheet.street.houses()
  for at, house in houses {
    invariant sheet.street == old sheet.street and advances(old sheet, sheet, :route)
    invariant if has_progressed {
      not is_dry(old sheet, :route)
    } else {
      identical(sheet, old sheet)
    }

    invariant has_progressed or every done in houses[..at] { deduce_route(sheet, done) is none }

    found = deduce_route(sheet, house) else continue
    write_down(edit sheet, found.fact)
    has_progressed = true
  }

  has_progressed
}

fn write_down(edit sheet: Sheet, fact: Fact) {
  proved require is_deducible(sheet, fact)
  claim sheet.street == old sheet.street
  claim if fact.side() == :maps { identical(sheet.route, old sheet.route) }
  claim every start: Sheet {
    if advances(start, old sheet, fact.side()) { advances(start, sheet, fact.side()) }
  }

  sheet.write(fact)
  prove adds_only(old sheet, sheet, fact)
  prove every heist: Heist {
    if (old sheet).fits(heist) { covers(sheet, old sheet, heist) }
  } by {
    prove fact.is_true_of(heist)
  }

  prove every heist: Heist {
    every stuck: Sheet {
      if covers(stuck, old sheet, heist) and is_stuck(stuck, fact.side()) {
        covers(stuck, sheet, heist)
      }
    }
  } by {
    stays_covered(stuck, old sheet, sheet, heist, fact)
  }

  prove every start: Sheet {
    if advances(start, old sheet, fact.side()) { advances(start, sheet, fact.side()) }
  } by {
    advances_in_turn(start, old sheet, sheet, fact.side())
  }
}
