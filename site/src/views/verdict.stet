// What takes the desk's place when a case is solved.
import ../commands { run }
import ../game

pub view Verdict() {
  live puzzle = game.board.puzzle

  <section class="verdict" aria-label="Verdict">
    <h2 role="status">"Case closed"</h2>
    <p>
      "From {@puzzle.clues.facts().size} clues, you traced him to {@puzzle.heist.round.size} of the "
      "{@puzzle.heist.street.houses().size} houses. He would like you to know that he's very sorry."
    </p>
    <div class="buttons">
      if game.case is some(case) {
        <a class="button primary" href={game.book.first_unsolved(case).link()}>"Next case"</a>
      }
      <button on.click={run(:start_over)}>"Start over"</button>
    </div>
  </section>
}
