// The street, on which the player draws the route.
import ../coach
import ../faults { with_warning }
import ../game
import ../gesture { Point, middle_of }
import ../pen
import ../sheet { Sheet }
import ../street { House }
import ../wording { listed_words }
import ./ground { Ground, picture_size, picture_start, view_box }
import ./house { Arrowhead, Cottage, Road, StruckStep, Windows, spacing, translate }

pub view StreetPlan() {
  live street = game.sheet.street
  live verb = if game.is_striking { "strikes" } else { "draws" }

  <svg
    id="street"
    viewBox={view_box(@street)}
    role="application"
    aria-label="The street. Arrow keys move, Shift with an arrow {@verb} a step, and Space marks a house."
    tabindex="0"
    on.focus={game.select(:street, game.cursor)}
    on.pointerdown={if event.button == 0 { pen.press(event.id, point_of(event)) }}
    on.pointermove={pen.drag(event.id, point_of(event))}
    on.keydown.space.prevent={pen.mark()}
  >
    <Ground street={@street}/>
    <rect
      class="cursor"
      class.active={game.panel == :street}
      transform={translate(middle_of(game.cursor))}
      x="-44"
      y="-45"
      width="88"
      height="84"
      rx="14"
    />
    <g class="steps">
      for from in @street.houses() key from.name() {
        to = game.sheet.route.next(from) else continue
        <g class="step" class.faulty={has_red_exit(from)}>
          <title>"{from.name()} to {to.name()}"</title>
          <Road class="road" from={from} to={to}/>
          <Arrowhead class="arrowhead" from={from} to={to}/>
        </g>
      }
    </g>
    <g class="struck-steps">
      for from in @street.houses() key from.name() {
        for to in struck_exits(game.sheet, from) key to.name() {
          <StruckStep from={from} to={to} passes_arrow={game.sheet.route.next(to) == from}/>
        }
      }
    </g>
    for house in @street.houses() key house.name() { <Home house={house}/> }
  </svg>
  <p class="sr-only" aria-live="polite">
    if game.panel == :street {
      {with_warning(describe(game.sheet, game.cursor), touches_red(game.cursor))}
    }
  </p>
}

view Home(house: House) {
  live sheet = game.sheet

  <g id="house-{house.name()}" class="home" transform={translate(middle_of(house))}>
    if has_red_ring(house) {
      <rect class="alarm" x="-41" y="-42" width="82" height="78" rx="12"/>
    }
    if coach.points_at(:street, house) {
      <rect class="hinted" x="-44" y="-45" width="88" height="84" rx="14"/>
    }
    <Cottage house={house} visit={@sheet.route.visit(house)}>
      <Windows before={@sheet.before.at(house)} after={@sheet.after.at(house)}/>
    </Cottage>
  </g>
}

fn has_red_ring(house: House) -> Bool { game.faults.any(fault => fault.is_at_house(house)) }

fn has_red_exit(house: House) -> Bool { game.faults.any(fault => fault.is_at_step(house)) }

fn touches_red(house: House) -> Bool {
  has_red_ring(house)
    or has_red_exit(house)
    or (game.sheet.route.previous(house) is some(from) and has_red_exit(from))
}

fn point_of(event: PointerEvent) -> Point {
  scale = picture_size(game.sheet.street) / event.width
  Point {
    x: (picture_start + event.x * scale) / spacing,
    y: (picture_start + event.y * scale) / spacing,
  }
}

fn describe(sheet: Sheet, house: House) -> Text {
  before = sheet.before.at(house).map(grade => "{grade}") else "blank"
  after = sheet.after.at(house).map(grade => "{grade}") else "blank"
  visit = match (sheet.route.previous(house), sheet.route.next(house)) {
    (some(from), some(to)) => "comes from {from.name()}, leads to {to.name()}"
    (some(from), none) => "comes from {from.name()}"
    (none, some(to)) => "leads to {to.name()}"
    (none, none) => sheet.route.visit(house).name
  }

  strikes = denial("from", struck_entries(sheet, house)) + denial("to", struck_exits(sheet, house))
  "{house.name()}: {before} before, {after} after, {visit}{strikes}"
}

fn struck_entries(sheet: Sheet, to: House) -> List<House> {
  sheet.street.neighbors(to).filter(from => sheet.is_struck(:step(from, to)))
}

fn struck_exits(sheet: Sheet, from: House) -> List<House> {
  sheet.street.neighbors(from).filter(to => sheet.is_struck(:step(from, to)))
}

// As in ", not to B1 or A2".
fn denial(preposition: Str, neighbors: [House]) -> Text {
  if neighbors.is_empty() { return "" }
  names = neighbors.sorted_by(house => (house.row, house.column)).map(house => house.name())
  ", not {preposition} {listed_words(names, "or")}"
}
