// What Hint and Hint here are saying.
import ./game
import ./hints { Hint, hint_for }
import ./inquiry { hint_about }
import ./sheet { Panel, Sheet }
import ./sight
import ./street { House }

// A hint is given in stages, so that its nudge needn't spoil the deduction.
pub type Remark = nudge(hint: Hint) | explanation(hint: Hint) | nothing_more(house: House)

data Spoken { remark: Remark, sheet: Sheet }

var latest: Spoken? = none

// A remark is about the sheet as it was. So it goes when the sheet changes, and a hint comes back
// if the sheet does, as by Undo.
pub live remark: Remark? = if @latest?.sheet == game.sheet { @latest?.remark } else { none }

// "Nothing more" doesn't come back.
task forget_nothing_more {
  restart on game.sheet

  if @latest?.remark is some(:nothing_more(_)) { @latest = none }
}

// Says where to look, then why, and then makes the move.
pub fn go_on() {
  if game.is_solved { return }
  match @remark {
    none | some(:nothing_more(_)) =>
      begin(hint_for(game.board, game.cursor) else panic("an unsolved board always has a hint"))
    some(:nudge(hint)) => say(:explanation(hint))
    some(:explanation(hint)) => {
      @latest = none
      game.play(hint.move())
    }
  }
}

// Starts afresh, with a hint about the house that's picked out.
pub fn ask_here() {
  // It makes no move, and saves nothing.
  claim game.play never called and game.start_over never called
  claim game.undo never called and game.redo never called
  claim never uses Storage

  if game.is_solved { return }
  match hint_about(game.board, game.cursor, game.panel) {
    some(hint) => begin(hint)
    none => say(:nothing_more(game.cursor))
  }
}

fn begin(hint: Hint) {
  game.select(hint.fact().panel(), hint.subject())
  say(:nudge(hint))
}

fn say(new: Remark) {
  @latest = Spoken { remark: new, sheet: game.sheet }
  sight.bring_into_sight()
}

pub fn points_at(panel: Panel, house: House) -> Bool {
  some(:nudge(hint) | :explanation(hint)) = @remark else return false
  panel == hint.fact().panel() and house == hint.subject()
}
