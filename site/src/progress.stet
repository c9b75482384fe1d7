// Knowing more never takes a deduction away. So it doesn't matter in what order a player reasons,
// or what they've filled in by other means. Nothing here runs.
import ./deduction {
  Gain, closes_too_soon, could_be_one_pot, could_hold, deduce_grade, deduce_route, obstacle,
  options, twin_of, ways_in, ways_out,
}
import ./heist { Heist, has_one_loop }
import ./route { Route }
import ./sheet { Fact, Place, Sheet, Side }
import ./street { Grade, House }

// One of the deductions gives this fact straight away.
pub spec fn is_deducible(sheet: Sheet, fact: Fact) -> Bool {
  opaque

  (any place: Place {
    sheet.street.has(place.house) and deduce_grade(sheet, place)?.fact == fact
  })
    or (any house: House {
      sheet.street.has(house) and deduce_route(sheet, house)?.fact == fact
    })
}

// Once the loop is closed, a house that's outside it and has both its grades needs no mark.
pub spec fn needs_no_mark(sheet: Sheet, house: House) -> Bool {
  sheet.route.is_closed(sheet.street)
    and sheet.route.visit(house) == :unknown
    and sheet.before.at(house) is not none
    and sheet.after.at(house) is not none
}

pub spec fn knows(sheet: Sheet, fact: Fact) -> Bool {
  match fact {
    :grade(_, _) | :step(_, _) => sheet.has(fact)
    :visited(house) => sheet.route.visit(house) == :visited
    :skipped(house) => sheet.route.visit(house) == :skipped or needs_no_mark(sheet, house)
  }
}

// Both sheets are true of the heist, and `more` knows all that's written or struck on `less`.
pub spec fn covers(more: Sheet, less: Sheet, heist: Heist) -> Bool {
  more.fits(heist)
    and less.fits(heist)
    and has_strikes_of(more, less)
    and every house: House { covers_at(more, less, house) }
}

spec fn has_strikes_of(more: Sheet, less: Sheet) -> Bool {
  every fact: Fact {
    if less.is_struck(fact) { more.is_struck(fact) }
  }
}

spec fn covers_at(more: Sheet, less: Sheet, house: House) -> Bool {
  (if less.before.at(house) is not none { more.before.at(house) is not none })
    and (if less.after.at(house) is not none { more.after.at(house) is not none })
    and (if less.route.next(house) is not none { more.route.next(house) is not none })
    and (if less.route.visit(house) == :visited { knows(more, :visited(house)) })
    and (if less.route.visit(house) == :skipped { knows(more, :skipped(house)) })
}

// There's nothing more to deduce on this side, apart from marks that aren't needed.
pub spec fn is_stuck(sheet: Sheet, side: Side) -> Bool {
  opaque

  match side {
    :maps => every place: Place {
      if sheet.street.has(place.house) { deduce_grade(sheet, place) is none }
    }
    :route => every house: House {
      if sheet.street.has(house) {
        deduce_route(sheet, house) is none or needs_no_mark(sheet, house)
      }
    }
  }
}

// There's nothing at all to deduce on this side.
pub spec fn is_dry(sheet: Sheet, side: Side) -> Bool {
  match side {
    :maps => every place: Place {
      if sheet.street.has(place.house) { deduce_grade(sheet, place) is none }
    }
    :route => every house: House {
      if sheet.street.has(house) { deduce_route(sheet, house) is none }
    }
  }
}

// Where one sheet is stuck, a sheet that knows less can't get past it.
pub proof fn cannot_overtake(more: Sheet, less: Sheet, heist: Heist, fact: Fact) {
  require covers(more, less, heist) and is_stuck(more, fact.side()) and is_deducible(less, fact)
  claim knows(more, fact) and fact.is_true_of(heist)

  prove every place: Place {
    if less.street.has(place.house) and deduce_grade(less, place)?.fact == fact {
      knows(more, fact) and fact.is_true_of(heist)
    }
  } by {
    keeps_grade_deduction(more, less, heist, place)
  }

  prove every house: House {
    if less.street.has(house) and deduce_route(less, house)?.fact == fact {
      knows(more, fact) and fact.is_true_of(heist)
    }
  } by {
    prove fact.side() == :route and fact.is_true_of(heist)
    if more.route.closed_loop(more.street) is some(round) {
      knows_whole_route(more, heist, round, fact)
    } else {
      keeps_route_deduction(more, less, heist, house)
    }
  }
}

// `to` comes from `from` by deductions on this side: it loses nothing, and gets no further than any
// sheet that knew as much and is stuck there.
pub spec fn advances(from: Sheet, to: Sheet, side: Side) -> Bool {
  opaque

  from.street == to.street and every heist: Heist {
    if from.fits(heist) {
      covers(to, from, heist) and every stuck: Sheet {
        if covers(stuck, from, heist) and is_stuck(stuck, side) { covers(stuck, to, heist) }
      }
    }
  }
}

// `to` has nothing new on it but this fact.
pub spec fn adds_only(from: Sheet, to: Sheet, fact: Fact) -> Bool {
  from.street == to.street and has_strikes_of(from, to) and every other: Fact {
    if to.has(other) { from.has(other) or other == fact }
  }
}

pub proof fn stays_covered(stuck: Sheet, from: Sheet, to: Sheet, heist: Heist, fact: Fact) {
  require covers(stuck, from, heist) and is_stuck(stuck, fact.side())
  require is_deducible(from, fact) and adds_only(from, to, fact)
  claim covers(stuck, to, heist)

  cannot_overtake(stuck, from, heist, fact)
  prove every other: Fact {
    if to.has(other) { knows(stuck, other) and other.is_true_of(heist) }
  }

  covers_facts(stuck, to, heist)
}

proof fn covers_facts(more: Sheet, less: Sheet, heist: Heist) {
  require more.fits(heist) and less.street == more.street and has_strikes_of(more, less)
  require every fact: Fact {
    if less.has(fact) { knows(more, fact) and fact.is_true_of(heist) }
  }

  claim covers(more, less, heist)

  prove every house: House { covers_at(more, less, house) and less.fits_at(heist, house) } by {
    if less.before.at(house) is some(grade) {
      prove less.has(:grade(Place { time: :before, house }, grade))
    }

    if less.after.at(house) is some(grade) {
      prove less.has(:grade(Place { time: :after, house }, grade))
    }

    if less.route.next(house) is some(to) { prove less.has(:step(house, to)) }
    if less.route.previous(house) is some(from) { prove less.has(:step(from, house)) }
  }
}

pub proof fn covers_in_turn(most: Sheet, more: Sheet, less: Sheet, heist: Heist) {
  require covers(most, more, heist) and covers(more, less, heist)
  claim covers(most, less, heist)

  keeps_loop(most, more, heist)
}

pub proof fn advances_in_turn(from: Sheet, between: Sheet, to: Sheet, side: Side) {
  require advances(from, between, side) and advances(between, to, side)
  claim advances(from, to, side)

  prove every heist: Heist {
    if from.fits(heist) { covers(to, from, heist) }
  } by {
    covers_in_turn(to, between, from, heist)
  }
}

proof fn narrows_options(more: Sheet, less: Sheet, heist: Heist, place: Place) {
  require covers(more, less, heist) and more.street.has(place.house)
  claim every grade: Int {
    if could_hold(more, place, grade) { could_hold(less, place, grade) }
  }

  claim could_hold(more, place, heist.grade(place.time, place.house))
}

proof fn keeps_grade_deduction(more: Sheet, less: Sheet, heist: Heist, place: Place) {
  require covers(more, less, heist) and more.street.has(place.house)
  require deduce_grade(less, place) is not none
  claim more.grade(place) is not none or deduce_grade(more, place) is not none

  if more.grade(place) is not none { return }
  narrows_options(more, less, heist, place)
  truth = heist.grade(place.time, place.house)
  grades = options(more, place)
  prove grades.has(truth)
  if twin_of(more, place) is some(twin) {
    prove more.street.has(twin.place.house)
      and heist.grade(twin.place.time, twin.place.house) == truth + twin.gain
    narrows_options(more, less, heist, twin.place)
    prove twin_of(less, place) is none or twin_of(less, place) == twin
    both = grades.filter(grade => could_hold(more, twin.place, grade + twin.gain))
    prove both.has(truth)
    wider = options(less, place)
    prove every grade in grades { wider.has(grade) }
    if twin_of(less, place) is none {
      prove wider == [truth]
    } else {
      wider_both = wider.filter(grade => could_hold(less, twin.place, grade + twin.gain))
      prove wider_both.size == 1
      prove every grade in both { wider_both.has(grade) }
    }

    at_most(both, truth)
  } else {
    prove twin_of(less, place) is none
    at_most(grades, truth)
  }
}

// A true sheet's closed loop is the whole round.
proof fn knows_whole_route(sheet: Sheet, heist: Heist, round: List<House>, fact: Fact) {
  require sheet.fits(heist) and sheet.route.has_loop(round) and is_stuck(sheet, :route)
  require sheet.route.is_closed(sheet.street)
  require fact.side() == :route and fact.is_true_of(heist) and sheet.street.has(fact.house())
  claim knows(sheet, fact)

  has_one_loop(heist, round)
  prove every house in round { sheet.route.next(house) is not none }

  // A house outside the loop would still have a deduction, unless it's marked or needs no mark.
  house = fact.house()
  prove deduce_route(sheet, house) is none or needs_no_mark(sheet, house) by {
    unfold is_stuck(sheet, :route)
  }
}

proof fn keeps_route_deduction(more: Sheet, less: Sheet, heist: Heist, house: House) {
  require covers(more, less, heist)
    and more.street.has(house)
    and not more.route.is_closed(more.street)
  require deduce_route(more, house) is none
  claim if deduce_route(less, house) is some(found) { knows(more, found.fact) }

  prove not less.route.is_closed(less.street) by { keeps_loop(more, less, heist) }
  prove every other: House {
    if more.street.has(other) {
      (obstacle(less, house, other) is none or obstacle(more, house, other) is not none)
        and (obstacle(less, other, house) is none or obstacle(more, other, house) is not none)
    }
  } by {
    // Once for the way out, and once for the way in.
    keeps_obstacle(more, less, heist, house, other)
    keeps_obstacle(more, less, heist, other, house)
  }

  narrows_pots(more, less, heist, house, house, 0)
  prove every to in ways_out(more, house) { ways_out(less, house).has(to) }
  prove every from in ways_in(more, house) { ways_in(less, house).has(from) }
  if ways_out(less, house) is [to] { at_most(ways_out(more, house), to) }
  if ways_in(less, house) is [from] { at_most(ways_in(more, house), from) }
  if ways_out(less, house).is_empty() { prove ways_out(more, house).is_empty() }
  if ways_in(less, house).is_empty() { prove ways_in(more, house).is_empty() }
  found = deduce_route(less, house) else return
  prove found.fact.is_true_of(heist)
  if less.route.visit(house) == :unknown {
    // The deduction is a mark, and `more` would make it too if it had none.
    prove found.fact == :visited(house) or found.fact == :skipped(house)
    prove more.route.visit(house) != :unknown
  } else {
    prove more.route.visit(house) == :visited
    if found.reason == :only_way_out {
      prove more.route.next(house) is not none
    } else {
      prove more.route.previous(house) is not none
    }
  }
}

proof fn at_most<T: Exact + Equal>(items: [T], only: T) {
  require items.all_distinct(item => item) and every item in items { item == only }
  claim items.size == 0 or items == [only]
}

pub proof fn keeps_loop(more: Sheet, less: Sheet, heist: Heist) {
  require covers(more, less, heist)
  claim if less.route.is_closed(less.street) { more.route.is_closed(more.street) }

  prove every houses: List<House> {
    if less.route.has_loop(houses) { more.route.has_loop(houses) }
  }
}

proof fn narrows_pots(more: Sheet, less: Sheet, heist: Heist, from: House, to: House, gain: Gain) {
  require covers(more, less, heist) and more.street.has(from) and more.street.has(to)
  claim if could_be_one_pot(more, from, to, gain) { could_be_one_pot(less, from, to, gain) }

  narrows_options(more, less, heist, Place { time: :before, house: from })
  narrows_options(more, less, heist, Place { time: :after, house: to })
}

proof fn keeps_obstacle(more: Sheet, less: Sheet, heist: Heist, from: House, to: House) {
  require covers(more, less, heist) and more.street.has(from) and more.street.has(to)
  require not more.route.is_closed(more.street)
  claim if obstacle(less, from, to) is not none { obstacle(more, from, to) is not none }

  narrows_pots(more, less, heist, from, to, 1)
  if more.route.next(from) is none and closes_too_soon(less, from, to) {
    has_one_trail(more.route, less.route.trail(to), more.route.trail(to))
    prove closes_too_soon(more, from, to)
  }
}

// Only one trail leads from a house to where its steps end.
proof fn has_one_trail(route: Route, a: [House], b: [House]) {
  require route.joins(a) and a.all_distinct(house => house) and route.next(a[a.size - 1]) is none
  require route.joins(b)
    and b[0] == a[0]
    and (route.next(b[b.size - 1]) is none or route.has_loop(b))
  claim a == b

  // They agree house by house, so they end together.
  prove every stop in 0..min(a.size, b.size) { a[stop] == b[stop] }
}
