// The rules of the puzzle. A Heist is a whole night's work that keeps every one of them.
import json { Json }
import ./street { Grade, Grid, House, Street }

// The two maps.
pub table Time | title: Str {
  before       | "Before"
  after        | "After"
}

pub Time is Json

pub fn Time.other(self) -> Time {
  if self == :before { :after } else { :before }
}

pub type Heist {
  pub readonly street: Street,
  pub readonly before: Grid<Grade>,
  pub readonly after: Grid<Grade>,
  // The houses in the order of their visits. From the last, the thief returns to the first.
  pub readonly round: List<House>,
}
  claim is_sound_map(@street, @before) and is_sound_map(@street, @after)
  claim is_one_loop(@street, @round)
  claim moved_pots_gain_one(@before, @after, @round)
  claim the_rest_are_unchanged(@street, @before, @after, @round)

// Every grade is on the street's scale, and none repeats in a row or a column.
pub spec fn is_sound_map(street: Street, map: Grid<Grade>) -> Bool {
  every house: House {
    if street.has(house) {
      map.at(house) <= street.top_grade() and every other: House {
        if street.has(other) and house.is_in_line_with(other) { map.at(house) != map.at(other) }
      }
    }
  }
}

// The round goes from neighbor to neighbor and back to its start, and calls at no house twice.
// Going next door and straight back isn't a loop.
pub spec fn is_one_loop(street: Street, round: [House]) -> Bool {
  round.size > 2 and every stop in 0..round.size {
    street.has(round[stop])
      and round[stop].is_beside(round[stop_after(stop, round.size)])
      and every earlier in 0..stop { round[earlier] != round[stop] }
  }
}

// This is plain addition, so the top grade can't wrap around to the lowest.
pub spec fn moved_pots_gain_one(before: Grid<Grade>, after: Grid<Grade>, round: [House]) -> Bool {
  every stop in 0..round.size {
    after.at(round[stop_after(stop, round.size)]) == before.at(round[stop]) + 1
  }
}

pub spec fn the_rest_are_unchanged(
  street: Street,
  before: Grid<Grade>,
  after: Grid<Grade>,
  round: [House],
) -> Bool {
  every house: House {
    if street.has(house) and not round.has(house) { after.at(house) == before.at(house) }
  }
}

pub fn stop_after(stop: Size, stop_count: Size) -> Size {
  claim if stop < stop_count { result == (stop + 1) % stop_count }

  if stop + 1 < stop_count { stop + 1 } else { 0 }
}

// This is the only way to make a Heist.
pub fn Heist.of(street: Street, before: Grid<Grade>, after: Grid<Grade>, round: [House]) -> Heist? {
  claim (result is not none)
    == (is_sound_map(street, before)
      and is_sound_map(street, after)
      and is_one_loop(street, round)
      and moved_pots_gain_one(before, after, round)
      and the_rest_are_unchanged(street, before, after, round))
  claim if result is some(heist) { heist == Heist { street, before, after, round } }

  if not check_map(street, before) or not check_map(street, after) { return none }
  if not check_loop(street, round) { return none }
  for stop, house in round {
    if after.at(round[stop_after(stop, round.size)]) != before.at(house) + 1 { return none }
  }

  if street.houses().any(house => not round.has(house) and after.at(house) != before.at(house)) {
    return none
  }

  Heist { street, before, after, round }
}

pub fn check_loop(street: Street, round: [House]) -> Bool {
  claim result == is_one_loop(street, round)

  if round.size <= 2 { return false }
  for stop, house in round {
    next = round[stop_after(stop, round.size)]
    if not street.has(house) or not house.is_beside(next) or round[..stop].has(house) {
      return false
    }
  }

  true
}

fn check_map(street: Street, map: Grid<Grade>) -> Bool {
  claim result == is_sound_map(street, map)

  houses = street.houses()
  houses.all(house => {
    map.at(house) <= street.top_grade()
      and not houses.any(other => house.is_in_line_with(other) and map.at(house) == map.at(other))
  })
}

pub fn Heist.grade(self, time: Time, house: House) -> Grade {
  if time == :before { @before.at(house) } else { @after.at(house) }
}

pub fn Heist.visits(self, house: House) -> Bool { @round.has(house) }

// Where the pot from this house went, or none if it stayed.
pub fn Heist.next(self, house: House) -> House? {
  claim (result is not none) == @visits(house)
  claim if result is some(to) {
    @street.has(house)
      and @street.has(to)
      and house.is_beside(to)
      and @visits(to)
      and @after.at(to) == @before.at(house) + 1
  }

  stop = try @round.find(house)
  @round[stop_after(stop, @round.size)]
}

// Where this house's pot came from. Only the proofs need it.
pub spec fn Heist.previous(self, house: House) -> House? {
  claim (result is not none) == @visits(house)
  claim every from: House { (result == from) == (@next(from) == house) }
  claim if result is not none { result != @next(house) }

  stop = try @round.find(house)
  @round[if stop == 0 { @round.size - 1 } else { stop - 1 }]
}

// A loop made of the thief's own steps is his whole round.
pub proof fn has_one_loop(heist: Heist, houses: [House]) {
  require houses.size > 0 and heist.next(houses[houses.size - 1]) == houses[0]
  require every stop in 1..houses.size { heist.next(houses[stop - 1]) == houses[stop] }
  claim every house: House {
    if heist.visits(house) { houses.has(house) }
  }

  round = heist.round
  prove every stop in 0..round.size {
    heist.next(round[stop]) == round[stop_after(stop, round.size)]
  }

  prove every house in houses { heist.next(house) is some(next) and houses.has(next) }
  start = round.find(houses[0]) else return
  prove every stop in start..round.size { houses.has(round[stop]) }
  prove houses.has(round[round.size - 1])
  prove houses.has(round[0])
  prove every stop in 0..round.size { houses.has(round[stop]) }
}
