// The street once the case is solved, where the thief makes his round.
import math { tau }
import ../choreography { Pose, pose_at, sill }
import ../gesture { Point, middle_of }
import ../night { call_count }
import ../replay
import ../route { Visit }
import ../street { Grade, House }
import ./ground { Ground, view_box }
import ./house { Arrowhead, Cottage, Road, translate }
import ./teapot { Teapot, sparkle }
import ./thief { Thief }

pub view Stage() {
  live heist = replay.heist
  live pose = pose_at(@heist, replay.time)
  live daylight = replay.time / F64(call_count(@heist))

  <div class="dawn" style.opacity={@daylight * @daylight * @daylight}></div>
  <svg
    id="stage"
    viewBox={view_box(@heist.street)}
    role="img"
    aria-label="The thief making his round"
  >
    <Ground street={@heist.street}/>
    for stop, from in @heist.round key from.name() {
      to = @heist.next(from) else continue
      <g class="step" class.walked={stop < replay.call}>
        <Road class="road" from={from} to={to}/>
        <Arrowhead class="arrowhead" from={from} to={to}/>
      </g>
    }
    for house in @heist.street.houses() key house.name() {
      <Home house={house} grade={@pose.indoors.at(house)}/>
    }
    <Actors pose={@pose}/>
  </svg>
}

view Home(house: House, grade: Grade?) {
  live visit: Visit = match replay.heist.round.find(house) {
    some(stop) => if stop <= replay.call { :visited } else { :unknown }
    none => :skipped
  }

  <g id="home-{house.name()}" class.asleep={@visit == :skipped}>
    <g transform={translate(middle_of(house))}>
      <Cottage house={house} visit={@visit}>
        <rect class="window" x="-27" y="-8" width="54" height="34" rx="4"/>
      </Cottage>
    </g>
    if grade is some(shown) { <Pot grade={shown} at={sill(middle_of(house))}/> }
  </g>
}

view Actors(pose: Pose) {
  if pose.thief is some(at) {
    <g transform="{translate(at)} translate(-44 33)">
      <Thief swing={(pose.stride * 2.0 * tau).sin()}/>
    </g>
  }
  for index, pot in pose.loose key index {
    <g class="loose">
      <g transform={translate(pot.at)} opacity={pose.gleam}>
        <circle class="flash" r={18.0 + 14.0 * pose.gleam}/>
        for ray in 0..6 {
          turn = F64(ray) * 60.0 + pose.stride * 120.0
          <path
            class="glint"
            d={sparkle}
            transform="rotate({turn}) translate({pose.stride * 50.0 + 8.0}) scale(0.8)"
          />
        }
      </g>
      <Pot grade={pot.grade} at={pot.at}/>
    </g>
  }
}

view Pot(grade: Grade, at: Point) {
  <g class="pot" transform="{translate(at)} scale(0.48)"><Teapot grade={grade}/></g>
}
