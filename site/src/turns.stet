// What it means for a puzzle to need so many turns, whoever solves it. Nothing here runs.
import ./deduction { deduce_route }
import ./heist { Heist, stop_after }
import ./progress {
  adds_only, advances, covers, covers_in_turn, is_deducible, is_dry, is_stuck, stays_covered,
}
import ./sheet { Fact, Sheet, Side }
import ./street { House }

// The fact that a player writes next, and their sheet once they have.
pub data Entry { fact: Fact, sheet: Sheet }

// However the deductions are ordered, they can't finish in fewer turns than this.
pub spec fn needs_turns(clues: Sheet, heist: Heist, turns: Int) -> Bool {
  opaque

  every entries: List<Entry> {
    if is_solution(clues, entries, heist) { turns_in(entries, entries.size) >= turns }
  }
}

pub spec fn is_solution(clues: Sheet, entries: [Entry], heist: Heist) -> Bool {
  is_reasoned(clues, entries) and sheet_after(clues, entries, entries.size).tells(heist)
}

// Each fact is deduced from the sheet before it.
pub spec fn is_reasoned(clues: Sheet, entries: [Entry]) -> Bool {
  every at, entry in entries {
    is_deducible(sheet_after(clues, entries, at), entry.fact)
      and adds_only(sheet_after(clues, entries, at), entry.sheet, entry.fact)
  }
}

pub spec fn sheet_after(clues: Sheet, entries: [Entry], count: Int) -> Sheet {
  if 0 < count <= entries.size { entries[count - 1].sheet } else { clues }
}

// How many turns the first `count` entries take. A new one begins at each change of side.
pub spec fn turns_in(entries: [Entry], count: Int) -> Int {
  claim result >= 0
  claim if 0 < count <= entries.size {
    result >= 1 and entries[count - 1].fact.side() == side_of_turn(entries[0].fact.side(), result)
  }

  if not 0 < count <= entries.size { return 0 }
  is_new_turn = count == 1 or entries[count - 1].fact.side() != entries[count - 2].fact.side()
  turns_in(entries, count - 1) + if is_new_turn { 1 } else { 0 }
}

pub spec fn side_of_turn(first: Side, turn: Int) -> Side {
  if turn % 2 == 1 { first } else { first.other() }
}

// A solution that the solver has to keep up with, when it begins on this side.
pub spec fn is_rival(clues: Sheet, entries: [Entry], heist: Heist, first: Side) -> Bool {
  clues.fits(heist)
    and not clues.route.is_closed(clues.street)
    and is_solution(clues, entries, heist)
    and entries.size > 0
    and entries[0].fact.side() == first
}

// The sheet has all that any rival has found after this many turns.
pub spec fn leads(sheet: Sheet, clues: Sheet, first: Side, turns: Int) -> Bool {
  opaque

  every heist: Heist {
    every entries: List<Entry> {
      if is_rival(clues, entries, heist, first) { is_ahead(sheet, clues, entries, heist, turns) }
    }
  }
}

pub proof fn begins_ahead(clues: Sheet, first: Side) { claim leads(clues, clues, first, 0) }

pub proof fn keeps_lead(from: Sheet, to: Sheet, clues: Sheet, first: Side, turn: Int) {
  require turn > 0 and leads(from, clues, first, turn - 1)
  require advances(from, to, side_of_turn(first, turn)) and is_dry(to, side_of_turn(first, turn))
  claim leads(to, clues, first, turn)

  prove is_stuck(to, side_of_turn(first, turn))
  prove every heist: Heist {
    every entries: List<Entry> {
      if is_rival(clues, entries, heist, first) { is_ahead(to, clues, entries, heist, turn) }
    }
  } by {
    prove every count in 0..=entries.size {
      if turns_in(entries, count) <= turn { covers(to, sheet_after(clues, entries, count), heist) }
    } by {
      stays_ahead(from, to, clues, entries, heist, turn, count)
    }
  }
}

// The solver marks the skipped houses in the turn that closes the loop, so they cost it no other.
pub spec fn is_marked_if_closed(sheet: Sheet) -> Bool {
  if sheet.route.is_closed(sheet.street) {
    every house: House {
      if sheet.street.has(house) { sheet.route.visit(house) != :unknown }
    }
  }
}

// While the solver has something left to deduce, no rival has finished.
pub proof fn rivals_need_more(sheet: Sheet, clues: Sheet, first: Side, turns: Int, side: Side) {
  require leads(sheet, clues, first, turns) and not is_dry(sheet, side)
  require if not clues.route.is_closed(clues.street) { is_marked_if_closed(sheet) }
  claim every heist: Heist {
    every entries: List<Entry> {
      if is_rival(clues, entries, heist, first) { turns_in(entries, entries.size) > turns }
    }
  } by {
    if turns_in(entries, entries.size) <= turns { is_dry_when_finished(sheet, heist, side) }
  }
}

proof fn is_dry_when_finished(sheet: Sheet, heist: Heist, side: Side) {
  require sheet.fits(heist) and sheet.tells(heist) and is_marked_if_closed(sheet)
  claim is_dry(sheet, side)

  round = heist.round
  prove every stop in 0..round.size {
    heist.next(round[stop]) == round[stop_after(stop, round.size)]
  }

  prove sheet.route.has_loop(round) and sheet.route.is_closed(sheet.street)
  prove every house: House {
    if sheet.street.has(house) { deduce_route(sheet, house) is none }
  } by {
    if heist.previous(house) is some(from) { prove sheet.route.previous(house) == from }
  }
}

// The sheet has all that these entries find in this many turns.
spec fn is_ahead(sheet: Sheet, clues: Sheet, entries: [Entry], heist: Heist, turns: Int) -> Bool {
  every count in 0..=entries.size {
    if turns_in(entries, count) <= turns {
      covers(sheet, sheet_after(clues, entries, count), heist)
    }
  }
}

// Whoever takes all that they can in each turn stays ahead.
proof fn stays_ahead(
  from: Sheet,
  to: Sheet,
  clues: Sheet,
  entries: [Entry],
  heist: Heist,
  turn: Int,
  count: Int,
) {
  require turn > 0 and entries.size > 0 and is_reasoned(clues, entries)
  require is_ahead(from, clues, entries, heist, turn - 1)
  require covers(to, from, heist) and is_stuck(to, side_of_turn(entries[0].fact.side(), turn))
  require 0 <= count <= entries.size and turns_in(entries, count) <= turn
  claim covers(to, sheet_after(clues, entries, count), heist)

  sheet = sheet_after(clues, entries, count)
  if turns_in(entries, count) < turn {
    // It was found in an earlier turn, and nothing has been lost since.
    covers_in_turn(to, from, sheet, heist)
  } else {
    // It was found in this turn, on the side where `to` is stuck.
    stays_ahead(from, to, clues, entries, heist, turn, count - 1)
    stays_covered(to, sheet_after(clues, entries, count - 1), sheet, heist, entries[count - 1].fact)
  }
}
