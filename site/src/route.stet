// The thief's route, as far as it has been drawn.
import ./street { Grid, House, Street, fits_in_a_street, grids_are_equal, house_count }

pub type Visit = unknown | visited | skipped

pub type Route {
  exits: Grid<House?> = Grid.filled(none),
  entries: Grid<House?> = Grid.filled(none),
  marks: Grid<Visit> = Grid.filled(:unknown),
}
  // Each step is recorded at both of its ends, so a route never forks or merges.
  claim every from: House {
    every to: House { (@exits.at(from) == to) == (@entries.at(to) == from) }
  }
  // A step goes next door, doesn't go straight back, and avoids the houses marked as skipped.
  claim every from: House {
    if @exits.at(from) is some(to) {
      from.is_beside(to)
        and @exits.at(to) != from
        and @marks.at(from) != :skipped
        and @marks.at(to) != :skipped
    }
  }

pub fn Route.new() -> Route { Route {} }

pub fn Route.next(self, house: House) -> House? { @exits.at(house) }

pub fn Route.previous(self, house: House) -> House? { @entries.at(house) }

// A step hides the marks at its ends, which show again once it's rubbed out.
pub fn Route.mark_at(self, house: House) -> Visit { @marks.at(house) }

// A house at either end of a step is visited, whether or not it has been marked.
pub fn Route.visit(self, house: House) -> Visit {
  if @next(house) is not none or @previous(house) is not none { :visited } else { @marks.at(house) }
}

// Draws a step, in place of any steps and marks that contradict it.
pub fn Route.draw(edit self, from: House, to: House) {
  require from.is_beside(to)
  claim @next(from) == to

  @erase_exit(from)
  @erase_entry(to)
  if @next(to) == from { @erase_exit(to) }
  if @marks.at(from) == :skipped { @marks.set(from, :unknown) }
  if @marks.at(to) == :skipped { @marks.set(to, :unknown) }
  @exits.set(from, to)
  @entries.set(to, from)
}

pub fn Route.erase_exit(edit self, from: House) {
  to = @next(from) else return
  @exits.set(from, none)
  @entries.set(to, none)
}

fn Route.erase_entry(edit self, to: House) {
  if @previous(to) is some(from) { @erase_exit(from) }
}

// Marking a house as skipped also rubs out the steps to and from it.
pub fn Route.mark(edit self, house: House, visit: Visit) {
  claim @mark_at(house) == visit

  if visit == :skipped {
    @erase_exit(house)
    @erase_entry(house)
  }

  @marks.set(house, visit)
}

// Each of these houses leads to the next.
pub spec fn Route.joins(self, houses: [House]) -> Bool {
  houses.size > 0 and every stop in 1..houses.size { @next(houses[stop - 1]) == houses[stop] }
}

pub spec fn Route.has_loop(self, houses: [House]) -> Bool {
  @joins(houses) and @next(houses[houses.size - 1]) == houses[0]
}

// The houses that the steps lead through from `start`, until they end or come back to it.
pub fn Route.trail(self, start: House) -> List<House> {
  claim result.first() == start and @joins(result) and result.all_distinct(house => house)
  claim @next(result[result.size - 1]) is none or @has_loop(result)

  // No house comes twice, so the steps always end within this many.
  var trail: List<House> = [start]
  for stop in 0..house_count {
    invariant trail.size == stop + 1 and trail[0] == start
    invariant @joins(trail) and trail.all_distinct(house => house)

    next = @next(trail[stop]) else return trail
    if next == start { return trail }
    trail.push(next)
  }

  proof fits_in_a_street(trail)
  trail
}

// The houses of the closed loop that this house is on, if it's on one.
pub fn Route.loop_through(self, house: House) -> List<House>? {
  claim if result is some(houses) {
    houses.first() == house and @has_loop(houses) and houses.all_distinct(stop => stop)
  } else {
    every houses: List<House> { not (@has_loop(houses) and houses[0] == house) }
  }

  trail = @trail(house)
  prove every houses: List<House> {
    if @has_loop(houses) and houses[0] == house { @has_loop(trail) }
  } by {
    prove every stop in houses { @next(stop) is some(next) and houses.has(next) }
    prove every stop in 0..trail.size { houses.has(trail[stop]) }
  }

  if @next(trail[trail.size - 1]) == house { trail } else { none }
}

// The first closed loop, if any has been drawn.
pub fn Route.closed_loop(self, street: Street) -> List<House>? {
  claim if result is some(houses) {
    @is_closed(street)
      and @has_loop(houses)
      and street.has(houses[0])
      and houses.all_distinct(house => house)
  } else {
    not @is_closed(street)
  }

  starts = street.houses()
  for at, house in starts {
    invariant every houses: List<House> {
      if @has_loop(houses) { not starts[..at].has(houses[0]) }
    }

    if @next(house) is not none and @loop_through(house) is some(houses) { return houses }
  }

  none
}

pub spec fn Route.is_closed(self, street: Street) -> Bool {
  any houses: List<House> { @has_loop(houses) and street.has(houses[0]) }
}

pub proof fn routes_are_equal(a: Route, b: Route) {
  require every house: House {
    a.next(house) == b.next(house) and a.mark_at(house) == b.mark_at(house)
  }

  claim a == b

  grids_are_equal(a.exits, b.exits)
  grids_are_equal(a.entries, b.entries)
  grids_are_equal(a.marks, b.marks)
}
