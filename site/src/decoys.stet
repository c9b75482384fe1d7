// Counting the solver's turns only shows that its own deductions have to alternate. A decoy shows
// that nobody can finish a side by its own rules, since it's a wrong answer which they can't rule
// out.
import ./deduction { Gain }
import ./heist { Heist, Time, check_loop, is_one_loop, is_sound_map, stop_after }
import ./rounds { variations }
import ./sheet { Place, Sheet }
import ./street { Grade, Grid, House }

// This map can be filled in wrongly, with its clues kept and no grade repeated.
pub spec fn has_second_map(heist: Heist, clues: Sheet, time: Time) -> Bool {
  opaque

  any map: Grid<Grade> { is_second_map(map, heist, clues, time) }
}

spec fn is_second_map(map: Grid<Grade>, heist: Heist, clues: Sheet, time: Time) -> Bool {
  is_sound_map(heist.street, map)
    and (every house: House {
      if clues.grade(Place { time, house }) is some(clue) { map.at(house) == clue }
    })
    and any house: House {
      heist.street.has(house) and map.at(house) != heist.grade(time, house)
    }
}

// A loop through a house that he skipped keeps the clues and every rule but the one on repeats.
pub spec fn has_second_round(heist: Heist, clues: Sheet) -> Bool {
  opaque

  any round: List<House> {
    is_one_loop(heist.street, round)
      and (any house in round { not heist.visits(house) })
      and can_be_graded(round, clues)
  }
}

// Each pot has a grade that agrees with the clues at both of its places.
spec fn can_be_graded(round: [House], clues: Sheet) -> Bool {
  (every stop in 0..round.size {
    has_grade(clues, round[stop], round[stop_after(stop, round.size)], 1)
  })
    and every house: House {
      if clues.street.has(house) and not round.has(house) { has_grade(clues, house, house, 0) }
    }
}

spec fn has_grade(clues: Sheet, from: House, to: House, gain: Gain) -> Bool {
  any grade: Grade {
    grade + gain <= clues.street.top_grade()
      and (if clues.before.at(from) is some(was) { was == grade })
      and (if clues.after.at(to) is some(now) { now == grade + gain })
  }
}

pub fn needs_both_sides(heist: Heist, clues: Sheet) -> Bool {
  proved require clues.fits(heist)
  claim if result {
    has_second_map(heist, clues, :before)
      and has_second_map(heist, clues, :after)
      and has_second_round(heist, clues)
  }

  has_decoy_map(heist, clues, :before)
    and has_decoy_map(heist, clues, :after)
    and has_decoy_round(heist, clues)
}

// Whether some blank could take a second grade, even with the rest of its map filled in.
fn has_decoy_map(heist: Heist, clues: Sheet, time: Time) -> Bool {
  proved require clues.fits(heist)
  claim if result { has_second_map(heist, clues, time) }

  houses = heist.street.houses()
  for blank in houses {
    if clues.grade(Place { time, house: blank }) is not none { continue }
    taken = houses
      .filter(house => house == blank or house.is_in_line_with(blank))
      .map(house => heist.grade(time, house))
    other = heist.street.grades().first_where(grade => not taken.has(grade)) else continue
    prove is_second_map(with_grade(heist, time, blank, other), heist, clues, time)
    return true
  }

  false
}

fn with_grade(heist: Heist, time: Time, changed: House, grade: Grade) -> Grid<Grade> {
  claim every house: House {
    result.at(house) == if house == changed { grade } else { heist.grade(time, house) }
  }

  var map = if time == :before { heist.before } else { heist.after }
  map.set(changed, grade)
  map
}

fn has_decoy_round(heist: Heist, clues: Sheet) -> Bool {
  proved require clues.street == heist.street
  claim if result { has_second_round(heist, clues) }

  variations(heist.street, heist.round).any(round => {
    check_loop(heist.street, round)
      and round.any(house => not heist.visits(house))
      and suits_clues(round, clues)
  })
}

// Whether the clues allow this round, to someone who ignores the maps' rule against repeats.
fn suits_clues(round: [House], clues: Sheet) -> Bool {
  claim if result and is_one_loop(clues.street, round) { can_be_graded(round, clues) }

  clues.street.houses().all(house => match round.find(house) {
    some(stop) => could_gain(clues, house, round[stop_after(stop, round.size)], 1)
    none => could_gain(clues, house, house, 0)
  })
}

fn could_gain(clues: Sheet, from: House, to: House, gain: Gain) -> Bool {
  claim result == has_grade(clues, from, to, gain)

  clues.street.grades().any(grade => {
    grade + gain <= clues.street.top_grade()
      and allows(clues.before.at(from), grade)
      and allows(clues.after.at(to), grade + gain)
  })
}

fn allows(clue: Grade?, grade: Int) -> Bool { clue is none or clue == grade }
