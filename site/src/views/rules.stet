// The rules in brief, with a picture of one step.
import ../gesture { middle_of }
import ../street { Grade, House }
import ./house { Arrowhead, Cottage, Road, Windows, translate }

pub view Rules(top_grade: Grade) {
  <section class="rules" aria-label="The rules">
    <Example/>
    <ol>
      <li>"He walks " <strong>"one closed loop"</strong> ", never diagonally."</li>
      <li>"Each pot goes to the next house, " <strong>"exactly one grade better"</strong> "."</li>
      <li>"The houses that he skips " <strong>"don't change"</strong> "."</li>
      <li>
        "On each map, "
        <strong>"no row or column repeats"</strong>
        " a grade. Grades run from 1 to {top_grade}, so every line leaves one out."
      </li>
    </ol>
  </section>
}

view Example() {
  (from, to) = (House { row: 0, column: 0 }, House { row: 0, column: 1 })

  <svg
    viewBox="-88 -40 276 98"
    role="img"
    aria-label="A house that held a 2 before leads to one that holds a 3 after."
  >
    <Road class="road" from={from} to={to}/>
    <Arrowhead class="arrowhead" from={from} to={to}/>
    <Cottage house={from} visit={:visited}><Windows before={2} after={none}/></Cottage>
    <g transform={translate(middle_of(to))}>
      <Cottage house={to} visit={:visited}><Windows before={none} after={3}/></Cottage>
    </g>
    <path class="carry" d="M-14.5,27 C-14.5,58 114.5,58 114.5,28 m-5,4 l5,-5 l2,7"/>
    <text x="50" y="44">"+1"</text>
    <text x="-60" y="13">"before"</text>
    <text x="156" y="13">"after"</text>
  </svg>
}
