// Acts a heist out, one call at a time, beginning from the Before map.
import ./heist { Heist }
import ./street { Grade, Grid, House, fits_in_a_street, house_count }

pub data Scene { pots: Grid<Grade?>, carried: Grade? }

// He calls at each house on his round, and then at the first one again.
pub fn call_count(heist: Heist) -> Int {
  claim result <= house_count + 1

  proof fits_in_a_street(heist.round)
  heist.round.size + 1
}

pub fn house_of_call(heist: Heist, call: Size) -> House {
  claim heist.visits(result)

  heist.round[if call < heist.round.size { call } else { 0 }]
}

// His calls follow the route, and the last brings him back to the first house.
pub proof fn calls_follow_the_route(heist: Heist, call: Size) {
  require call + 1 < call_count(heist)
  claim heist.next(house_of_call(heist, call)) == house_of_call(heist, call + 1)
}

// At each call he leaves the pot that he's carrying, one grade better, and takes the one he finds.
pub fn scene_after(heist: Heist, calls: Size) -> Scene {
  require calls <= call_count(heist)

  claim shows_pots(result.pots, heist, calls)
  claim result.carried
    == if 0 < calls < call_count(heist) {
      some(heist.before.at(house_of_call(heist, calls - 1)))
    } else {
      none
    }

  // The night ends with the After map, and he keeps nothing for himself.
  claim if calls == call_count(heist) {
    result.carried is none and every house: House {
      if heist.street.has(house) { result.pots.at(house) == heist.after.at(house) }
    }
  }

  var pots = Grid<Grade?>.filled(none), carried: Grade? = none
  for house in heist.street.houses() { pots.set(house, heist.before.at(house)) }

  for call in 0..calls {
    invariant carried
      == if 0 < call < call_count(heist) {
        some(heist.before.at(heist.round[call - 1]))
      } else {
        none
      }

    invariant shows_pots(pots, heist, call)

    house = house_of_call(heist, call)
    found = pots.at(house)
    pots.set(house, if carried is some(grade) { grade + 1 } else { none })
    carried = found
  }

  Scene { pots, carried }
}

pub spec fn shows_pots(pots: Grid<Grade?>, heist: Heist, calls: Int) -> Bool {
  every house: House {
    if heist.street.has(house) { pots.at(house) == pot_at(heist, house, calls) }
  }
}

// A house has its Before pot until he calls, and its After pot from then on. The first has none
// until he's back.
pub spec fn pot_at(heist: Heist, house: House, calls: Int) -> Grade? {
  if heist.round.find(house) is some(stop) and stop < calls {
    if stop == 0 and calls <= heist.round.size { none } else { heist.after.at(house) }
  } else {
    heist.before.at(house)
  }
}

// What happens at this call. Past the last one, it's morning.
pub fn caption(heist: Heist, call: Size) -> Text {
  if call >= call_count(heist) {
    return "Dawn. {heist.round.size} pots have changed hands, each one grade better. Nobody complains."
  }

  name = house_of_call(heist, call).name()
  found = scene_after(heist, call).pots.at(house_of_call(heist, call))
  left = scene_after(heist, call + 1).pots.at(house_of_call(heist, call))
  match (found, left) {
    (some(taken), some(given)) =>
      "At {name} he leaves the pot, now a {given}, and takes their {taken}."
    (some(taken), none) => "Dusk. He wipes his feet at {name}, and takes their {taken}."
    (none, some(given)) => "Back at {name} he leaves the last pot, now a {given}."
    (none, none) => panic("he takes or leaves a pot at every call")
  }
}
