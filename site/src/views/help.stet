import icons { Icon }
import widgets/dialog { Dialog }
import widgets/shortcuts
import ../commands
import ../game
import ../gesture { middle_of }
import ../street { House }
import ./house { Cottage, StruckStep, Windows, translate }
import ./rules { Rules }

pub view Help(on.close) {
  <Dialog class="help" aria-label="How to play" on.close={on.close()}>
    <header>
      <h2>"How to play"</h2>
      <button class="primary" on.click={on.close()}>"To the case"</button>
    </header>
    <p>
      "Last night a courteous thief took each teapot on his round, polished it, and left it at the "
      "next house. The last went back to the first. Complete both maps, and draw his round."
    </p>
    <div class="halves">
      <div>
        <Rules top_grade={game.sheet.street.top_grade()}/>
        <h3>"Where to begin"</h3>
        <ul>
          <li>
            "If a pot changed, he called. If it didn't, he still may have, and left one just like it."
          </li>
          <li>
            "Grades never wrap around, so he never takes the top grade, and never leaves a 1."
          </li>
          <li>"You need both the maps and the route, and you never have to guess."</li>
        </ul>
      </div>
      <div>
        <h3>"On the maps"</h3>
        <p>
          "Pick a blank, and then a pot from the shelf. Or use the arrow keys, the digits and Delete. "
          "The clues are on darker paper."
        </p>
        <h3>"On the street"</h3>
        <p>
          "Drag from house to house, the way that he went. Tap an arrow, or drag against it, to "
          "rub it out. Tap a house to note that he called, and again to note that he skipped it."
        </p>
        <p>
          "By keyboard, Shift with an arrow key draws, Space makes a note, and Delete rubs out."
        </p>
        <h3>"If you're stuck"</h3>
        <p>
          "Hint gives the easiest step, wherever it is. To ask about one house, pick it out and press "
          "Hint here. Either way, the Hint button goes on to say why, and then to write it in."
        </p>
      </div>
    </div>
    <div class="halves">
      <div>
        <h3>"Striking out"</h3>
        <p>
          "Turn on Strike " <Icon name={icons.strikethrough}/>
          " to note what you've ruled out. A pot from the shelf, or a digit, then strikes that grade "
          "from a blank. A drag, or Shift with an arrow key, strikes each step in that direction only."
        </p>
        <StrikeExample/>
        <p>
          "Strike the same thing again, or write it in, to lift the strike. Hints build on your "
          "strikes, and tell you if one is wrong."
        </p>
      </div>
      <div>
        <h3>"Shortcuts"</h3>
        <shortcuts.Sheet commands={commands.all}/>
      </div>
    </div>
  </Dialog>
}

view StrikeExample() {
  (from, to) = (House { row: 0, column: 0 }, House { row: 0, column: 1 })

  <figure>
    <svg viewBox="-40 -40 180 76" aria-hidden="true">
      <StruckStep from={from} to={to}/>
      for house in [from, to] key house.name() {
        <g transform={translate(middle_of(house))}>
          <Cottage house={house} visit={:unknown}><Windows before={none} after={none}/></Cottage>
        </g>
      }
    </svg>
    <figcaption>"A struck step sets out from a house, and ends in a cross."</figcaption>
  </figure>
}
