import widgets/dialog { Dialog }
import widgets/shortcuts
import ../commands
import ../game
import ./rules { Rules }

pub view Help(on.close) {
  <Dialog class="help" aria-label="How to play" on.close={on.close()}>
    <header>
      <h2>"How to play"</h2>
      <button class="primary" on.click={on.close()}>"To the case"</button>
    </header>
    <p>
      "Last night a courteous thief took each teapot on his round, polished it, and left it at the "
      "next house. The last went back to the first. Complete both maps, and draw his round."
    </p>
    <div class="halves">
      <div>
        <Rules top_grade={game.sheet.street.top_grade()}/>
        <h3>"Where to begin"</h3>
        <ul>
          <li>
            "If a pot changed, he called. If it didn't, he still may have, and left one just like it."
          </li>
          <li>
            "Grades never wrap around, so he never takes the top grade, and never leaves a 1."
          </li>
          <li>"You need both the maps and the route, and you never have to guess."</li>
        </ul>
      </div>
      <div>
        <h3>"On the maps"</h3>
        <p>
          "Pick a blank, and then a pot from the shelf. Or use the arrow keys, the digits and Delete. "
          "The clues are on darker paper."
        </p>
        <h3>"On the street"</h3>
        <p>
          "Drag from house to house, the way that he went. Tap an arrow, or drag against it, to "
          "rub it out. Tap a house to note that he called, and again to note that he skipped it."
        </p>
        <p>
          "By keyboard, Shift with an arrow key draws, Space makes a note, and Delete rubs out."
        </p>
        <h3>"Shortcuts"</h3>
        <shortcuts.Sheet commands={commands.all}/>
      </div>
    </div>
  </Dialog>
}
