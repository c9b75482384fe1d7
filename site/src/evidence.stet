// What "Why?" cites for a deduction, before it's put into words. The game's rules depend on this,
// since a mistake that changes a quote bears on the deduction, and Hint here then passes it over.
import ./deduction { Deduction, Obstacle, obstacle, options }
import ./hints { Hint }
import ./sheet { Place, Sheet }
import ./street { House }

// A pot, or a blank's pencil marks. With a `shift`, they're quoted as they'd have to be at the
// other end of a step, which leaves out any that would go off the scale.
pub data Quote { place: Place, shift: Int = 0 }

pub fn Quote.grades(self, sheet: Sheet) -> List<Int> {
  options(sheet, @place)
    .map(grade => grade + @shift)
    .filter(grade => 1 <= grade <= sheet.street.top_grade())
}

pub type Way = exit | entry

// A step between a house and its neighbor that's ruled out.
pub data ClosedWay { house: House, way: Way, neighbor: House, obstacle: Obstacle }

// The grades that the neighbor has, and those that it would need for a pot to take this step.
pub fn ClosedWay.grades_compared(self) -> (Quote, Quote) {
  match @way {
    :exit => (after(@neighbor), Quote { ..before(@house), shift: 1 })
    :entry => (before(@neighbor), Quote { ..after(@house), shift: -1 })
  }
}

pub fn closed_ways(sheet: Sheet, house: House, way: Way) -> List<ClosedWay> {
  sheet.street.neighbors(house).filter_map(neighbor => {
    (from, to) = if way == :exit { (house, neighbor) } else { (neighbor, house) }
    ClosedWay { house, way, neighbor, obstacle: try obstacle(sheet, from, to) }
  })
}

// If there are two `pots`, the one on the Before map comes first.
pub data Evidence { pots: List<Quote> = [], closed_ways: List<ClosedWay> = [] }

pub fn evidence_for(sheet: Sheet, found: Deduction) -> Evidence {
  house = Hint.next(found).subject()
  match found.reason {
    :only_grade_left | :outside_the_loop => Evidence {}
    :same_pot(twin) => Evidence { pots: [Quote { place: twin }] }
    :only_grade_for_both(twin) if twin.time == :before => Evidence {
      pots: [before(twin.house), after(house)],
    }
    :only_grade_for_both(twin) => Evidence { pots: [before(house), after(twin.house)] }
    :pot_changed => Evidence { pots: [before(house), after(house)] }

    // The top grade can go nowhere, and the lowest can come from nowhere, whatever is next door.
    :no_way_out if before(house).grades(sheet) == [Int(sheet.street.top_grade())] => Evidence {
      pots: [before(house)],
    }
    :no_way_in if after(house).grades(sheet) == [1] => Evidence { pots: [after(house)] }
    :no_way_out | :only_way_out => Evidence { closed_ways: closed_ways(sheet, house, :exit) }
    :no_way_in | :only_way_in => Evidence { closed_ways: closed_ways(sheet, house, :entry) }
    :dead_end(_) => Evidence {
      closed_ways: closed_ways(sheet, house, :entry) + closed_ways(sheet, house, :exit),
    }
  }
}

// Every pot and pencil mark that "Why?" quotes.
pub fn Evidence.quotes(self) -> List<Quote> {
  @pots + @closed_ways.filter(closed => closed.obstacle == :wrong_grade).flat_map(closed => {
    (held, needed) = closed.grades_compared()
    [held, needed]
  })
}

fn before(house: House) -> Quote { Quote { place: Place { time: :before, house } } }

fn after(house: House) -> Quote { Quote { place: Place { time: :after, house } } }
