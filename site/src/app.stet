import widgets/tooltips { Tooltips }
import ./commands
import ./game
import ./keys
import ./navigation
import ./pen
import ./views/desk { Desk }
import ./views/help { Help }
import ./views/map { MapSheet }
import ./views/masthead { Masthead }
import ./views/replay_controls { ReplayControls }
import ./views/rules { Rules }
import ./views/shelf { Shelf }
import ./views/stage { Stage }
import ./views/street_plan { StreetPlan }
import ./views/verdict { Verdict }

fn press(event: KeyEvent) {
  if navigation.is_loading or commands.press(event) { return }
  if keys.press_at_cursor(event) { event.prevent_default() }
}

view Page() {
  <title>
    "The Improving Thief: {navigation.wanted.level.title}, case {navigation.wanted.number}"
  </title>

  // A stroke's end is heard here, since the one that solves a case takes the street's plan away.
  <div
    class="page dark"
    style.width={if pen.held_page is some(box) { "{box.width}px" }}
    style.height={if pen.held_page is some(box) { "{box.height}px" }}
    on.keydown={press(event)}
    on.pointerup={pen.release(event.id)}
    on.pointercancel={pen.interrupt()}
  >
    <Masthead case={navigation.wanted}/>
    if navigation.is_loading { <p class="loading" role="status">"Casing the street…"</p> }
    if game.case is not none { <Table/> }
    if commands.shows_help { <Help on.close={commands.close_help()}/> }
    <Tooltips/>
  </div>
}

view Table() {
  <main inert={navigation.is_loading}>
    <div class="before"><MapSheet time={:before}/></div>
    <div class="street">
      if game.is_solved { <Stage/> } else { <StreetPlan/> }
    </div>
    <div class="after"><MapSheet time={:after}/></div>
    <div class="controls" style.height={if pen.held_controls is some(box) { "{box.height}px" }}>
      if game.is_solved { <ReplayControls/> } else { <Shelf/> }
    </div>
    if game.is_solved { <Verdict/> } else { <Desk/> }
    <div class="rules"><Rules top_grade={game.sheet.street.top_grade()}/></div>
  </main>
}
