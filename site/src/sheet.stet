// What has been written down about a heist: two incomplete maps, some of the route, and what has
// been struck out.
import json { Json }
import ./heist { Heist, Time }
import ./route { Route, routes_are_equal }
import ./street { Grade, Grid, House, Street, grids_are_equal }

// A house on one of the two maps.
pub data Place is Json { time: Time, house: House }

pub type Fact =
  | grade(place: Place, grade: Grade)
  | step(from: House, to: House)
  | visited(house: House)
  | skipped(house: House)

pub Fact is Json

// Every fact is about either the maps or the route.
pub type Side = maps | route

pub fn Side.other(self) -> Side {
  if self == :maps { :route } else { :maps }
}

pub fn Fact.side(self) -> Side {
  if self is :grade(_, _) { :maps } else { :route }
}

// Where a fact is written.
pub type Panel = map(time: Time) | street

pub fn Fact.panel(self) -> Panel {
  if self is :grade(place, _) { :map(place.time) } else { :street }
}

// For a step, this is where it starts.
pub fn Fact.house(self) -> House {
  match self {
    :grade(place, _) => place.house
    :step(house, _) | :visited(house) | :skipped(house) => house
  }
}

pub fn Fact.is_true_of(self, heist: Heist) -> Bool {
  match self {
    :grade(place, grade) =>
      heist.street.has(place.house) and heist.grade(place.time, place.house) == grade
    :step(from, to) => heist.next(from) == to
    :visited(house) => heist.visits(house)
    :skipped(house) => not heist.visits(house)
  }
}

// Whether no sheet could have both of these.
pub spec fn Fact.clashes_with(self, other: Fact) -> Bool {
  match (self, other) {
    (:grade(place, grade), :grade(other_place, other_grade)) =>
      place == other_place and grade != other_grade
    (:step(from, to), :step(start, end)) =>
      (from == start) != (to == end) or (from == end and to == start)
    (:step(from, to), :skipped(house)) | (:skipped(house), :step(from, to)) =>
      house == from or house == to
    (:visited(house), :skipped(skipped)) | (:skipped(skipped), :visited(house)) => house == skipped
    else => false
  }
}

// Both maps and every step of a heist.
pub fn answer_facts(heist: Heist) -> List<Fact> {
  grades =
    places(heist.street).map(place => Fact.grade(place, heist.grade(place.time, place.house)))
  grades + heist.round.filter_map(house => heist.next(house).map(next => Fact.step(house, next)))
}

pub data Sheet {
  street: Street,
  before: Grid<Grade?> = Grid.filled(none),
  after: Grid<Grade?> = Grid.filled(none),
  route: Route = Route(),
  // The grades and steps that the player has ruled out, including those that a pot hides.
  strikes: Set<Fact> = Set(),
}

// Every house on the Before map, and then every house on the After map.
pub fn places(street: Street) -> List<Place> {
  claim every place: Place { result.has(place) == street.has(place.house) }

  houses = street.houses()
  houses.map(house => Place { time: :before, house })
    + houses.map(house => Place { time: :after, house })
}

pub fn Sheet.grade(self, place: Place) -> Grade? {
  if place.time == :before { @before.at(place.house) } else { @after.at(place.house) }
}

pub fn Sheet.set_grade(edit self, place: Place, grade: Grade?) {
  match place.time {
    :before => @before.set(place.house, grade)
    :after => @after.set(place.house, grade)
  }
}

pub fn Sheet.write(edit self, fact: Fact) {
  claim every heist: Heist {
    if (old self).fits(heist) and fact.is_true_of(heist) { @fits(heist) }
  }

  @strikes.swap_remove(fact)
  match fact {
    :grade(place, grade) => @set_grade(place, grade)
    :step(from, to) => @route.draw(from, to)
    :visited(house) => @route.mark(house, :visited)
    :skipped(house) => @route.mark(house, :skipped)
  }
}

pub fn Sheet.rub_out(edit self, fact: Fact) {
  match fact {
    :grade(place, grade) => if @grade(place) == grade { @set_grade(place, none) }
    :step(from, to) => if @route.next(from) == to { @route.erase_exit(from) }
    :visited(house) | :skipped(house) => if @mark_at(house) == fact { @route.mark(house, :unknown) }
  }
}

// The setter asks this very often, and strikes nothing, so an empty set isn't searched.
pub fn Sheet.is_struck(self, fact: Fact) -> Bool { @strikes.size > 0 and @strikes.has(fact) }

// Whether this very fact is written here, even if it's a mark that a step hides.
pub spec fn Sheet.has(self, fact: Fact) -> Bool {
  match fact {
    :grade(place, grade) => @grade(place) == grade
    :step(from, to) => @route.next(from) == to
    :visited(house) => @route.mark_at(house) == :visited
    :skipped(house) => @route.mark_at(house) == :skipped
  }
}

// There's nothing more to a sheet than its facts and its strikes.
pub proof fn sheets_are_equal(a: Sheet, b: Sheet) {
  require a.street == b.street and every fact: Fact { a.has(fact) == b.has(fact) }
  require every fact: Fact { a.is_struck(fact) == b.is_struck(fact) }
  claim a == b

  prove every house: House {
    a.before.at(house) == b.before.at(house)
      and a.after.at(house) == b.after.at(house)
      and a.route.next(house) == b.route.next(house)
      and a.route.mark_at(house) == b.route.mark_at(house)
  } by {
    (before, after) = (Place { time: :before, house }, Place { time: :after, house })
    if a.grade(before) is some(grade) { prove a.has(:grade(before, grade)) }
    if b.grade(before) is some(grade) { prove b.has(:grade(before, grade)) }
    if a.grade(after) is some(grade) { prove a.has(:grade(after, grade)) }
    if b.grade(after) is some(grade) { prove b.has(:grade(after, grade)) }
    prove a.has(:visited(house)) == b.has(:visited(house))
    prove a.has(:skipped(house)) == b.has(:skipped(house))
    if a.route.next(house) is some(to) { prove b.has(:step(house, to)) }
    if b.route.next(house) is some(to) { prove a.has(:step(house, to)) }
  }

  grids_are_equal(a.before, b.before)
  grids_are_equal(a.after, b.after)
  routes_are_equal(a.route, b.route)
}

// All that's written, with the grades first.
pub fn Sheet.facts(self) -> List<Fact> {
  claim every fact: Fact {
    result.has(fact) == (@has(fact) and @street.has(fact.house()))
  }

  houses = @street.houses()
  grades = places(@street).filter_map(place => @grade(place).map(grade => Fact.grade(place, grade)))
  steps = houses.filter_map(house => @route.next(house).map(next => Fact.step(house, next)))
  marks = houses.filter_map(house => @mark_at(house))
  prove every fact: Fact {
    grades.has(fact) == (fact is :grade(_, _) and @has(fact) and @street.has(fact.house()))
  }

  prove every fact: Fact {
    steps.has(fact) == (fact is :step(_, _) and @has(fact) and @street.has(fact.house()))
  }

  grades + steps + marks
}

pub fn Sheet.mark_at(self, house: House) -> Fact? {
  match @route.mark_at(house) {
    :visited => :visited(house)
    :skipped => :skipped(house)
    :unknown => none
  }
}

// Something that's written about this house, and is false of the heist.
pub fn Sheet.mistake_at(self, house: House, heist: Heist) -> Fact? {
  for time in Time.all {
    place = Place { time, house }
    if @grade(place) is some(grade) and grade != heist.grade(time, house) {
      return :grade(place, grade)
    }
  }

  if @route.next(house) is some(next) and heist.next(house) != next { return :step(house, next) }
  if @route.previous(house) is some(previous) and heist.next(previous) != house {
    return :step(previous, house)
  }

  match @route.visit(house) {
    :visited if not heist.visits(house) => :visited(house)
    :skipped if heist.visits(house) => :skipped(house)
    else => none
  }
}

// One of this house's grades in the heist, or the step from it, if that has been struck.
pub fn Sheet.wrong_strike_at(self, house: House, heist: Heist) -> Fact? {
  for time in Time.all {
    fact = Fact.grade(Place { time, house }, heist.grade(time, house))
    if @is_struck(fact) { return fact }
  }

  step = Fact.step(house, try heist.next(house))
  if @is_struck(step) { step } else { none }
}

// Nothing that's written here is false of the heist, and nothing that's struck is true of it.
pub spec fn Sheet.fits(self, heist: Heist) -> Bool {
  @fits_as_written(heist) and @has_no_wrong_strike(heist)
}

pub spec fn Sheet.has_no_wrong_strike(self, heist: Heist) -> Bool {
  every fact: Fact {
    if @is_struck(fact) { not fact.is_true_of(heist) }
  }
}

pub spec fn Sheet.fits_as_written(self, heist: Heist) -> Bool {
  @street == heist.street and every house: House { @fits_at(heist, house) }
}

pub spec fn Sheet.fits_at(self, heist: Heist, house: House) -> Bool {
  (if @before.at(house) is some(grade) { @street.has(house) and heist.before.at(house) == grade })
    and (if @after.at(house) is some(grade) {
      @street.has(house) and heist.after.at(house) == grade
    })
    and (if @route.next(house) is some(next) { heist.next(house) == next })
    and (if @route.visit(house) == :visited { heist.visits(house) })
    and (if @route.visit(house) == :skipped { not heist.visits(house) })
}

// Whether both maps and the route are all there, and are this heist's. Marks are only working, so
// they aren't judged.
pub fn Sheet.tells(self, heist: Heist) -> Bool {
  claim result == every house: House {
    if heist.street.has(house) {
      @before.at(house) == heist.before.at(house)
        and @after.at(house) == heist.after.at(house)
        and @route.next(house) == heist.next(house)
    }
  }

  heist.street.houses().all(house => {
    @before.at(house) == heist.before.at(house)
      and @after.at(house) == heist.after.at(house)
      and @route.next(house) == heist.next(house)
  })
}
