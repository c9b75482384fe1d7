import ./commands
import ./keys
import ./views/desk { Desk }
import ./views/map { MapSheet }
import ./views/shelf { Shelf }
import ./views/street_plan { StreetPlan }
import widgets/shortcuts
import widgets/tooltips { Tooltips }

var listener = shortcuts.Listener()

fn press(event: KeyEvent) {
  if @listener.press(event, commands.all) is some(command) {
    commands.run(command)
  } else if keys.press_at_cursor(event) {
    event.prevent_default()
  }
}

view Page() {
  <div class="page dark" on.keydown={press(event)}>
    <main>
      <div class="before"><MapSheet time={:before}/></div>
      <div class="street"><StreetPlan/></div>
      <div class="after"><MapSheet time={:after}/></div>
      <div class="controls"><Shelf/></div>
      <div class="desk"><Desk/></div>
    </main>
    <Tooltips/>
  </div>
}
