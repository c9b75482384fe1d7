// The tools, and a note on how the case is going.
import icons { Icon }
import ../wording
import ../coach { Remark }
import ../commands { Command, run }
import ../game
import ../heist { Time }
import ../sheet { Place, Sheet }

pub view Desk() {
  <div class="dock" class.hinting={coach.remark is not none}>
    <section class="desk" aria-label="Your desk">
      <Tools/>
      <dl class="progress">
        for time in Time.all {
          <div><dt>{time.title}</dt><dd>"{blanks(game.sheet, time)} blank"</dd></div>
        }
        <div><dt>"Route"</dt><dd>{route_progress(game.sheet)}</dd></div>
      </dl>
      <Note/>
    </section>
  </div>
}

view Tools() {
  <div class="tools">
    <button class="primary" on.click={run(:hint)}>
      <Icon name={icons.lightbulb}/>{hint_label(coach.remark)}
    </button>
    <button
      class="here"
      data-tip="Ask about the house that's picked out"
      on.click={run(:hint_here)}
    >
      "Hint here"
    </button>
    <button
      class="icon"
      aria-label="Pencil"
      aria-pressed={game.shows_pencil}
      data-tip="Pencil in the grades that each blank could hold"
      on.click={run(:pencil)}
    >
      <Icon name={icons.pencil}/>
    </button>
    <button
      class="icon strike"
      aria-label="Strike"
      aria-pressed={game.is_striking}
      data-tip="Strike out the grades and steps that you've ruled out"
      on.click={run(:strike)}
    >
      <Icon name={icons.strikethrough}/>
    </button>
    <button
      class="icon"
      aria-label="Undo"
      data-tip="Undo"
      disabled={not game.can_undo}
      on.click={run(:undo)}
    >
      <Icon name={icons.undo_2}/>
    </button>
    <button
      class="icon"
      aria-label="Redo"
      data-tip="Redo"
      disabled={not game.can_redo}
      on.click={run(:redo)}
    >
      <Icon name={icons.redo_2}/>
    </button>
    <button
      class="icon"
      aria-label="Start over"
      data-tip="Start over"
      disabled={game.is_untouched}
      on.click={run(:start_over)}
    >
      <Icon name={icons.rotate_ccw}/>
    </button>
  </div>
}

view Note() {
  <div class="note" class.fault={not game.faults.is_empty()} role="status">
    if coach.remark is some(remark) {
      match remark {
        :nudge(hint) => <p>{wording.nudge(game.sheet, hint)}</p>
        :explanation(hint) => {
          explanation = wording.explanation_on(game.board, hint)
          <p>{explanation.summary}</p>
          <ul>
            for detail in explanation.details { <li>{detail}</li> }
          </ul>
        }
        :nothing_more(house) => <p>{wording.nothing_more(house)}</p>
      }
    } else if game.faults.first() is some(fault) {
      <p>{fault.text()}</p>
    } else if guidance(game.sheet, game.is_untouched) is some(text) {
      <p>{text}</p>
    } else {
      <p class="reminder">
        "When the maps run dry, look at the street. When the street does, go back to the maps."
      </p>
    }
  </div>
}

fn hint_label(remark: Remark?) -> Str {
  match remark {
    none | some(:nothing_more(_)) => "Hint"
    some(:nudge(_)) => "Why?"
    some(:explanation(:next(_))) => "Write it in"
    some(:explanation(_)) => "Rub it out"
  }
}

fn blanks(sheet: Sheet, time: Time) -> Int {
  sheet.street.houses().count(house => sheet.grade(Place { time, house }) is none)
}

fn route_progress(sheet: Sheet) -> Text {
  if sheet.route.closed_loop(sheet.street) is some(round) { return "loop of {round.size}" }
  sheet.street.houses()
    .count(house => sheet.route.next(house) is not none)
    .with_noun("step", "steps")
}

fn guidance(sheet: Sheet, is_untouched: Bool) -> Str? {
  if is_untouched {
    "Complete both maps with pots from the shelf, and drag from house to house to draw his round."
  } else if sheet.route.closed_loop(sheet.street) is not none {
    "The loop is closed. Follow the pots around it to finish the maps."
  } else if Time.all.all(time => blanks(sheet, time) == 0) {
    "Both maps are full. Now close the loop."
  } else {
    none
  }
}
