// The title, and the choice of case.
import icons { Icon }
import ../casebook { Case }
import ../commands { run }
import ../game
import ../setter { Level }
import ./teapot { Teapot }
import ./thief { Thief }

pub view Masthead(case: Case) {
  <header>
    <div class="brand">
      <svg viewBox="-38 -88 92 92" aria-hidden="true">
        <circle class="moon" cx="4" cy="-40" r="41"/>
        <Thief/>
        <g transform="translate(27 -68) scale(0.42)"><Teapot grade={7}/></g>
      </svg>
      <div>
        <h1>"The Improving Thief"</h1>
        <p>"He takes your teapot, and leaves a neighbor's, nicely polished."</p>
      </div>
    </div>
    <nav class="levels" aria-label="Streets">
      for level in Level.all {
        <a
          href={game.book.first_unsolved(Case { level }).link()}
          aria-label="{level.title}, {level.width} by {level.width}"
          aria-current={if level == case.level { "page" }}
        >
          {level.title}<small>"{level.width}×{level.width} {level.difficulty}"</small>
        </a>
      }
    </nav>
    <nav class="cases" aria-label="Cases">
      <a href={case.plus(-1)?.link()} aria-label="Earlier case">
        <Icon name={icons.chevron_left}/>
      </a>
      <span class="number">
        "Case {case.number}"
        <small>
          if game.book.solved.has(case) { "solved" } else { "unsolved" }
        </small>
      </span>
      <a href={case.plus(1)?.link()} aria-label="Later case"><Icon name={icons.chevron_right}/></a>
    </nav>
    <button class="icon help" aria-label="How to play" data-tip="How to play" on.click={run(:help)}>
      <Icon name={icons.circle_help}/>
    </button>
  </header>
}
