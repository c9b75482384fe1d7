// Where the thief and the pots are at each moment of the replay. Time is counted in calls, so at
// 2.0 he has made two, and has just arrived for the third.
import math { pi }
import ./gesture { Point, middle_of }
import ./heist { Heist }
import ./night {
  call_count, calls_follow_the_route, house_of_call, pot_at, scene_after, shows_pots,
}
import ./street { Grade, Grid, House, Line }

// The share of each call that's spent swapping pots. He walks on for the rest.
const swap_share = 0.45

// A pot that's out of doors.
pub data LoosePot { grade: Grade, at: Point }

pub data Pose {
  indoors: Grid<Grade?>,
  loose: List<LoosePot> = [],
  thief: Point? = none,
  // How far through his walk he is, and how brightly the pot flashes as he polishes it.
  stride: F64 = 0.0,
  gleam: F64 = 0.0,
}

pub fn call_at(heist: Heist, time: F64) -> Size {
  claim result <= call_count(heist)
  claim if 0.0 <= time < F64(call_count(heist)) {
    0.0 <= time - F64(result) <= 1.0 and result < call_count(heist)
  }

  claim if time >= F64(call_count(heist)) { result == call_count(heist) }

  whole = time.floor()
  call = whole.to_int_clamped(0, call_count(heist))
  prove if 0.0 <= time < F64(call_count(heist)) { 0.0 <= time - whole <= 1.0 }
  call
}

pub fn pose_at(heist: Heist, time: F64) -> Pose {
  spec calls = call_at(heist, time)
  spec part = time - F64(calls)

  // At dawn he has gone, and the windows show the After map.
  claim if time >= F64(call_count(heist)) {
    result.thief is none and result.loose.is_empty() and every house: House {
      if heist.street.has(house) { result.indoors.at(house) == heist.after.at(house) }
    }
  }

  claim if 0.0 <= time < F64(call_count(heist)) {
    if part < swap_share {
      is_swapping(result, heist, calls)
    } else {
      is_walking(result, heist, calls, (part - swap_share) / (1.0 - swap_share))
    }
  }

  call = call_at(heist, time)
  if call == call_count(heist) { return Pose { indoors: scene_after(heist, call).pots } }
  share = time - F64(call)
  if share < swap_share { return swapping(heist, call, share / swap_share) }
  prove if 0.0 <= time { 0.0 <= (share - swap_share) / (1.0 - swap_share) <= 1.0 }
  walking(heist, call, (share - swap_share) / (1.0 - swap_share))
}

// He's at the house, with the pot that he takes and the one that he leaves both out of doors.
spec fn is_swapping(pose: Pose, heist: Heist, call: Size) -> Bool {
  here = house_of_call(heist, call)
  (taken, left) = (heist.before.at(here), heist.after.at(here))
  pose.thief == middle_of(here)
    and pose.loose.size == (if call == 0 or call == heist.round.size { 1 } else { 2 })
    and (if call < heist.round.size { pose.loose[0].grade == taken })
    and (if call > 0 { pose.loose[pose.loose.size - 1].grade == left })
    and every house: House {
      if heist.street.has(house) {
        pose.indoors.at(house) == if house == here { none } else { pot_at(heist, house, call) }
      }
    }
}

// He's taking this house's pot to the next on the route, and it gains its grade halfway. After his
// last call he stays where he is, with nothing.
spec fn is_walking(pose: Pose, heist: Heist, call: Size, share: F64) -> Bool {
  from = house_of_call(heist, call)
  shows_pots(pose.indoors, heist, call + 1)
    and if call == heist.round.size {
      pose.thief == middle_of(from) and pose.loose.is_empty()
    } else {
      heist.next(from) is some(to)
        and pose.thief is some(thief)
        and is_on_the_way(thief, from, to, share)
        and pose.loose.size == 1
        and pose.loose[0].at == hand(thief)
        and pose.loose[0].grade
          == if share < 0.5 { heist.before.at(from) } else { heist.after.at(to) }
    }
}

// He's on the road between the two, and within a tenth of it of where a steady pace would put him.
spec fn is_on_the_way(thief: Point, from: House, to: House, share: F64) -> Bool {
  is_near(thief.x, from.column, to.column, share) and is_near(thief.y, from.row, to.row, share)
}

spec fn is_near(position: F64, from: Line, to: Line, share: F64) -> Bool {
  (position - (F64(from) + F64(to - from) * share)).abs() <= if from == to { 1e-9 } else { 0.1 }
}

proof fn keeps_pace(from: Line, to: Line, share: F64) {
  require -1 <= to - from <= 1
  claim if 0.0 <= share <= 1.0 {
    is_near(F64(from) + (F64(to) - F64(from)) * ease(share), from, to, share)
  }
}

fn swapping(heist: Heist, call: Size, share: F64) -> Pose {
  proved require call < call_count(heist)
  claim is_swapping(result, heist, call)

  house = house_of_call(heist, call)
  here = middle_of(house)
  var indoors = scene_after(heist, call).pots, loose = List<LoosePot>()
  if indoors.at(house) is some(grade) {
    loose.push(LoosePot { grade, at: arc(sill(here), hand(here), share, -0.12) })
  }

  if scene_after(heist, call + 1).pots.at(house) is some(grade) {
    loose.push(LoosePot { grade, at: arc(hand(here), sill(here), share, 0.25) })
  }

  indoors.set(house, none)
  Pose { indoors, loose, thief: here }
}

fn walking(heist: Heist, call: Size, share: F64) -> Pose {
  proved require call < call_count(heist)
  claim if 0.0 <= share <= 1.0 { is_walking(result, heist, call, share) }

  scene = scene_after(heist, call + 1)
  here = middle_of(house_of_call(heist, call))
  taken = scene.carried else return Pose { indoors: scene.pots, thief: here }
  proof calls_follow_the_route(heist, call)
  thief = here.toward(middle_of(house_of_call(heist, call + 1)), ease(share))
  spec to = house_of_call(heist, call + 1)
  spec from = house_of_call(heist, call)
  proof keeps_pace(from.column, to.column, share)
  proof keeps_pace(from.row, to.row, share)
  Pose {
    indoors: scene.pots,
    loose: [LoosePot { grade: if share < 0.5 { taken } else { taken + 1 }, at: hand(thief) }],
    thief,
    stride: share,
    gleam: max(0.0, 1.0 - (share - 0.5).abs() * 3.0),
  }
}

pub fn sill(house: Point) -> Point { Point { x: house.x, y: house.y + 0.1 } }

fn hand(thief: Point) -> Point { Point { x: thief.x - 0.17, y: thief.y - 0.36 } }

fn ease(share: F64) -> F64 {
  claim if 0.0 <= share <= 1.0 { (result - share).abs() <= 0.099 }

  share * share * (3.0 - 2.0 * share)
}

fn arc(from: Point, to: Point, share: F64, bulge: F64) -> Point {
  straight = from.toward(to, ease(share))
  Point { x: straight.x + bulge * (share * pi).sin(), y: straight.y }
}
