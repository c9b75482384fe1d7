import ./commands
import ./game
import ./keys
import ./views/desk { Desk }
import ./views/map { MapSheet }
import ./views/replay_controls { ReplayControls }
import ./views/shelf { Shelf }
import ./views/stage { Stage }
import ./views/street_plan { StreetPlan }
import ./views/verdict { Verdict }
import widgets/shortcuts
import widgets/tooltips { Tooltips }

var listener = shortcuts.Listener()

fn press(event: KeyEvent) {
  if @listener.press(event, commands.all) is some(command) {
    commands.run(command)
  } else if keys.press_at_cursor(event) {
    event.prevent_default()
  }
}

view Page() {
  <div class="page dark" on.keydown={press(event)}>
    <main>
      <div class="before"><MapSheet time={:before}/></div>
      <div class="street">if game.is_solved { <Stage/> } else { <StreetPlan/> }</div>
      <div class="after"><MapSheet time={:after}/></div>
      <div class="controls">if game.is_solved { <ReplayControls/> } else { <Shelf/> }</div>
      <div class="desk">if game.is_solved { <Verdict/> } else { <Desk/> }</div>
    </main>
    <Tooltips/>
  </div>
}
