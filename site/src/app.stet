import ./keys
import ./views/map { MapSheet }
import ./views/shelf { Shelf }
import ./views/street_plan { StreetPlan }

view Page() {
  <div class="page dark" on.keydown={if keys.press_at_cursor(event) { event.prevent_default() }}>
    <main>
      <div class="before"><MapSheet time={:before}/></div>
      <div class="street"><StreetPlan/></div>
      <div class="after"><MapSheet time={:after}/></div>
      <div class="controls"><Shelf/></div>
    </main>
  </div>
}
