// Makes loops of houses by bending other loops.
import random { Rng }
import ./heist { stop_after }
import ./street { Direction, House, Street }

// Starts from a loop of four houses, and keeps pushing parts of it outward or inward.
pub fn random_round(street: Street, stop_count: Int, edit rng: Rng) -> List<House>? {
  row = rng.below(street.width - 1)
  column = rng.below(street.width - 1)
  var round: List<House> = [
    House { row, column },
    House { row, column: column + 1 },
    House { row: row + 1, column: column + 1 },
    House { row: row + 1, column },
  ]
  for _ in 0..stop_count * 20 {
    stop = rng.below(round.size)
    if round.size < stop_count and rng.chance(0.5) {
      add_detour(street, edit round, stop, Direction.all[rng.below(4)])
    } else {
      flip_corner(street, edit round, stop)
    }
  }

  if rng.chance(0.5) { round.reverse() }
  if round.size == stop_count { round } else { none }
}

// Loops that differ from this one by a single bend.
pub fn variations(street: Street, round: [House]) -> List<List<House>> {
  var all = List<List<House>>()
  for stop in 0..round.size {
    var flipped: List<House> = round
    flip_corner(street, edit flipped, stop)
    all.push(flipped)
    for side in Direction.all {
      var longer: List<House> = round
      add_detour(street, edit longer, stop, side)
      all.push(longer)
    }
  }

  all.filter(other => other != round)
}

// Replaces the step from this stop with three steps through the two houses beside it.
fn add_detour(street: Street, edit round: List<House>, stop: Size, side: Direction) {
  first = street.next_door(round[stop], side) else return
  second = street.next_door(round[stop_after(stop, round.size)], side) else return
  if round.has(first) or round.has(second) { return }
  round.insert(stop + 1, second)
  round.insert(stop + 1, first)
}

// If the round turns just after this stop, takes it by the opposite corner.
fn flip_corner(street: Street, edit round: List<House>, stop: Size) {
  middle = stop_after(stop, round.size)
  (from, corner, to) = (round[stop], round[middle], round[stop_after(middle, round.size)])
  opposite = street.house_at(
    from.row + to.row - corner.row,
    from.column + to.column - corner.column,
  ) else return
  if not round.has(opposite) { round[middle] = opposite }
}
