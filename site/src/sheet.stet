// What has been written down about a heist: two incomplete maps, and some of the route.
import json { Json }
import ./heist { Heist, Time }
import ./route { Route }
import ./street { Grade, Grid, House, Street }

// A house on one of the two maps.
pub data Place is Json { time: Time, house: House }

pub type Fact =
  | grade(place: Place, grade: Grade)
  | step(from: House, to: House)
  | visited(house: House)
  | skipped(house: House)

pub Fact is Json

// Every fact is about either the maps or the route.
pub type Side = maps | route

pub fn Side.other(self) -> Side {
  if self == :maps { :route } else { :maps }
}

pub fn Fact.side(self) -> Side {
  if self is :grade(_, _) { :maps } else { :route }
}

// For a step, this is where it starts.
pub fn Fact.house(self) -> House {
  match self {
    :grade(place, _) => place.house
    :step(house, _) | :visited(house) | :skipped(house) => house
  }
}

pub fn Fact.is_true_of(self, heist: Heist) -> Bool {
  match self {
    :grade(place, grade) =>
      heist.street.has(place.house) and heist.grade(place.time, place.house) == grade
    :step(from, to) => heist.next(from) == to
    :visited(house) => heist.visits(house)
    :skipped(house) => not heist.visits(house)
  }
}

// Both maps and every step of a heist.
pub fn answer_facts(heist: Heist) -> List<Fact> {
  grades =
    places(heist.street).map(place => Fact.grade(place, heist.grade(place.time, place.house)))
  grades + heist.round.filter_map(house => heist.next(house).map(next => Fact.step(house, next)))
}

pub data Sheet {
  street: Street,
  before: Grid<Grade?> = Grid.filled(none),
  after: Grid<Grade?> = Grid.filled(none),
  route: Route = Route(),
}

// Every house on the Before map, and then every house on the After map.
pub fn places(street: Street) -> List<Place> {
  claim every place: Place { result.has(place) == street.has(place.house) }

  houses = street.houses()
  houses.map(house => Place { time: :before, house })
    + houses.map(house => Place { time: :after, house })
}

pub fn Sheet.grade(self, place: Place) -> Grade? {
  if place.time == :before { @before.at(place.house) } else { @after.at(place.house) }
}

pub fn Sheet.set_grade(edit self, place: Place, grade: Grade?) {
  match place.time {
    :before => @before.set(place.house, grade)
    :after => @after.set(place.house, grade)
  }
}

pub fn Sheet.write(edit self, fact: Fact) {
  claim every heist: Heist {
    if (old self).fits(heist) and fact.is_true_of(heist) { @fits(heist) }
  }

  match fact {
    :grade(place, grade) => @set_grade(place, grade)
    :step(from, to) => @route.draw(from, to)
    :visited(house) => @route.mark(house, :visited)
    :skipped(house) => @route.mark(house, :skipped)
  }
}

pub fn Sheet.rub_out(edit self, fact: Fact) {
  match fact {
    :grade(place, _) => @set_grade(place, none)
    :step(from, to) => if @route.next(from) == to { @route.erase_exit(from) }
    :visited(house) | :skipped(house) => @route.mark(house, :unknown)
  }
}

// All that's written, with the grades first.
pub fn Sheet.facts(self) -> List<Fact> {
  var facts = List<Fact>()
  for place in places(@street) {
    if @grade(place) is some(grade) { facts.push(:grade(place, grade)) }
  }

  for house in @street.houses() {
    if @route.next(house) is some(next) {
      facts.push(:step(house, next))
    } else if @route.previous(house) is none {
      match @route.visit(house) {
        :visited => facts.push(:visited(house))
        :skipped => facts.push(:skipped(house))
        :unknown => {}
      }
    }
  }

  facts
}

// Something that's written about this house, and is false of the heist.
pub fn Sheet.mistake_at(self, house: House, heist: Heist) -> Fact? {
  for time in Time.all {
    place = Place { time, house }
    if @grade(place) is some(grade) and grade != heist.grade(time, house) {
      return :grade(place, grade)
    }
  }

  if @route.next(house) is some(next) and heist.next(house) != next { return :step(house, next) }
  if @route.previous(house) is some(previous) and heist.next(previous) != house {
    return :step(previous, house)
  }

  match @route.visit(house) {
    :visited if not heist.visits(house) => :visited(house)
    :skipped if heist.visits(house) => :skipped(house)
    else => none
  }
}

// Nothing that's written here is false of the heist.
pub spec fn Sheet.fits(self, heist: Heist) -> Bool {
  @street == heist.street and every house: House {
    (if @before.at(house) is some(grade) { @street.has(house) and heist.before.at(house) == grade })
      and (if @after.at(house) is some(grade) {
        @street.has(house) and heist.after.at(house) == grade
      })
      and (if @route.next(house) is some(next) { heist.next(house) == next })
      and (if @route.visit(house) == :visited { heist.visits(house) })
      and (if @route.visit(house) == :skipped { not heist.visits(house) })
  }
}

// Whether both maps and the route are all there, and are this heist's. Marks are only working, so
// they aren't judged.
pub fn Sheet.tells(self, heist: Heist) -> Bool {
  claim result == every house: House {
    if heist.street.has(house) {
      @before.at(house) == heist.before.at(house)
        and @after.at(house) == heist.after.at(house)
        and @route.next(house) == heist.next(house)
    }
  }

  heist.street.houses().all(house => {
    @before.at(house) == heist.before.at(house)
      and @after.at(house) == heist.after.at(house)
      and @route.next(house) == heist.next(house)
  })
}
