// One of the two paper maps.
import icons { Icon }
import ../coach
import ../deduction { options, twin_of }
import ../faults { with_warning }
import ../game
import ../heist { Time }
import ../replay
import ../sheet { Place }
import ../street { Grade, column_name }
import ../wording { listed }
import ./house { Arrowhead, spacing }
import ./teapot { TeapotIcon }

pub view MapSheet(time: Time) {
  live street = game.sheet.street

  <section class="map {time.name}" aria-label="{time.title} map" style.--width={@street.width}>
    <h2>
      <Icon name={if time == :before { icons.moon } else { icons.sunrise }}/>
      {time.title}
      <small>
        if time == :before { "at dusk" } else { "at dawn" }
      </small>
    </h2>
    <div class="columns-key" aria-hidden="true">
      for column in 0..@street.width { <span>{column_name(column)}</span> }
    </div>
    <div class="rows-key" aria-hidden="true">
      for row in 1..=@street.width { <span>"{row}"</span> }
    </div>
    <div class="plots">
      for house in @street.houses() key house.name() { <Plot place={Place { time, house }}/> }
      <Tracing/>
    </div>
  </section>
}

// The route so far, as an arrow on each boundary that it crosses.
view Tracing() {
  live street = game.sheet.street
  live size = F64(@street.width) * spacing

  <svg
    class="tracing"
    viewBox="{-spacing / 2.0} {-spacing / 2.0} {@size} {@size}"
    aria-hidden="true"
  >
    for from in @street.houses() key from.name() {
      to = game.sheet.route.next(from) else continue
      <Arrowhead class="trace" from={from} to={to}/>
    }
  </svg>
}

view Plot(place: Place) {
  live grade = game.sheet.grade(place)
  live is_clue = game.board.is_clue(place)
  live pencil: List<Grade>? = if game.shows_pencil and @grade is none {
    options(game.sheet, place)
  } else {
    none
  }

  live struck: List<Grade> = if @grade is none { struck_grades(place) } else { [] }
  live is_red = game.faults.any(fault => fault.is_at_place(place))
  live description = with_warning(describe(@grade, @is_clue, @pencil, @struck), @is_red)
  live is_at_cursor = place.house == game.cursor
  live is_in_line = game.selected is some(chosen)
    and chosen.time == place.time
    and chosen.house.is_in_line_with(place.house)

  <button
    id="plot-{place.time.name}-{place.house.name()}"
    class="plot plain"
    class.clue={@is_clue}
    class.in-line={@is_in_line}
    class.at-cursor={@is_at_cursor and not game.is_solved}
    class.handled={replay.is_handling(place)}
    class.selected={game.selected == place}
    class.twin={game.selected is some(chosen) and twin_of(game.sheet, chosen)?.place == place}
    class.hinted={coach.points_at(:map(place.time), place.house)}
    class.faulty={@is_red}
    tabindex={if @is_at_cursor { 0 } else { -1 }}
    aria-label="{place.time.title} {place.house.name()}: {@description}"
    on.focus={game.select(:map(place.time), place.house)}
    on.click={game.select(:map(place.time), place.house)}
  >
    if @grade is some(written) {
      <span class="pot" key={written}><TeapotIcon grade={written}/></span>
    } else if @pencil is not none or not @struck.is_empty() {
      <span class="notes" class.pencil={@pencil is not none}>
        for noted in ((@pencil else []) + @struck).sorted() {
          if @struck.has(noted) { <s>"{noted}"</s> } else { <span>"{noted}"</span> }
        }
      </span>
    }
  </button>
}

fn struck_grades(place: Place) -> List<Grade> {
  game.sheet.street.grades().filter(grade => game.sheet.is_struck(:grade(place, grade)))
}

fn describe(grade: Int?, is_clue: Bool, pencil: List<Grade>?, struck: [Grade]) -> Text {
  if grade is some(written) {
    return if is_clue { "{written}, a clue" } else { "{written}" }
  }

  var words = "blank"
  if pencil is some(marks) {
    words += if marks.is_empty() { ", nothing fits" } else { ", could be {any_of(marks)}" }
  }

  if not struck.is_empty() { words += ", not {any_of(struck)}" }
  words
}

fn any_of(grades: [Grade]) -> Text { listed(grades.map(grade => Int(grade)), "or") }
