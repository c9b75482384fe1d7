// Where the thief and the pots are at each moment of the replay. Time is counted in calls, so at
// 2.0 he has made two, and has just arrived for the third.
import math { pi }
import ./gesture { Point, middle_of }
import ./heist { Heist }
import ./night { call_count, house_of_call, scene_after }
import ./street { Grade, Grid }

// The share of each call that's spent swapping pots. He walks on for the rest.
const swap_share = 0.45

// A pot that's out of doors.
pub data LoosePot { grade: Grade, at: Point }

pub data Pose {
  indoors: Grid<Grade?>,
  loose: List<LoosePot> = [],
  thief: Point? = none,
  // How far through his walk he is, and how brightly the pot flashes as he polishes it.
  stride: F64 = 0.0,
  gleam: F64 = 0.0,
}

pub fn call_at(heist: Heist, time: F64) -> Size {
  time.floor().to_int_clamped(0, call_count(heist))
}

pub fn pose_at(heist: Heist, time: F64) -> Pose {
  call = call_at(heist, time)
  if call == call_count(heist) { return Pose { indoors: scene_after(heist, call).pots } }
  share = time - F64(call)
  if share < swap_share { return swapping(heist, call, share / swap_share) }
  walking(heist, call, (share - swap_share) / (1.0 - swap_share))
}

fn swapping(heist: Heist, call: Size, share: F64) -> Pose {
  house = house_of_call(heist, call)
  here = middle_of(house)
  var indoors = scene_after(heist, call).pots, loose = List<LoosePot>()
  if indoors.at(house) is some(grade) {
    loose.push(LoosePot { grade, at: arc(sill(here), hand(here), share, -0.12) })
  }

  if scene_after(heist, call + 1).pots.at(house) is some(grade) {
    loose.push(LoosePot { grade, at: arc(hand(here), sill(here), share, 0.25) })
  }

  indoors.set(house, none)
  Pose { indoors, loose, thief: here }
}

fn walking(heist: Heist, call: Size, share: F64) -> Pose {
  scene = scene_after(heist, call + 1)
  here = middle_of(house_of_call(heist, call))
  taken = scene.carried else return Pose { indoors: scene.pots, thief: here }
  thief = here.toward(middle_of(house_of_call(heist, call + 1)), ease(share))
  Pose {
    indoors: scene.pots,
    loose: [LoosePot { grade: if share < 0.5 { taken } else { taken + 1 }, at: hand(thief) }],
    thief,
    stride: share,
    gleam: max(0.0, 1.0 - (share - 0.5).abs() * 3.0),
  }
}

pub fn sill(house: Point) -> Point { Point { x: house.x, y: house.y + 0.1 } }

fn hand(thief: Point) -> Point { Point { x: thief.x - 0.17, y: thief.y - 0.36 } }

fn ease(share: F64) -> F64 { share * share * (3.0 - 2.0 * share) }

fn arc(from: Point, to: Point, share: F64, bulge: F64) -> Point {
  straight = from.toward(to, ease(share))
  Point { x: straight.x + bulge * (share * pi).sin(), y: straight.y }
}
