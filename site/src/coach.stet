// The hint that's on show. It's given in stages, so that a nudge needn't spoil the deduction.
import ./game
import ./hints { Hint, hint_for }
import ./inquiry { hint_about }
import ./sheet { Panel, Sheet }
import ./sight
import ./street { House }

pub data Advice { sheet: Sheet, hint: Hint, is_explained: Bool = false }

var latest: Advice? = none

// Advice is about the sheet as it was, so it goes away when the sheet changes.
pub live advice: Advice? = if @latest?.sheet == game.sheet { @latest } else { none }

// The house that the player asked about, if nothing more could be worked out about it.
pub var stumped_by: House? = none

task forget_being_stumped {
  restart on game.sheet

  @stumped_by = none
}

pub live is_speaking = @advice is not none or @stumped_by is not none

// Says where to look, then why, and then makes the move.
pub fn go_on() {
  if game.is_solved { return }
  match @advice {
    none =>
      nudge(hint_for(game.board, game.cursor) else panic("an unsolved board always has a hint"))
    some(shown) if not shown.is_explained => @latest = Advice { ..shown, is_explained: true }
    some(shown) => {
      @latest = none
      game.play(shown.hint.move())
    }
  }

  if @advice is not none { sight.bring_into_sight() }
}

// Starts afresh, with a hint about the house that's picked out.
pub fn ask_here() {
  // It makes no move, and saves nothing.
  claim game.play never called and game.start_over never called
  claim game.undo never called and game.redo never called
  claim never uses Storage

  if game.is_solved { return }
  if hint_about(game.board, game.cursor, game.panel) is some(hint) {
    nudge(hint)
  } else {
    @latest = none
    @stumped_by = game.cursor
  }

  sight.bring_into_sight()
}

fn nudge(hint: Hint) {
  @stumped_by = none
  @latest = Advice { sheet: game.sheet, hint }
  game.select(hint.fact().panel(), hint.subject())
}

pub fn points_at(panel: Panel, house: House) -> Bool {
  hint = @advice?.hint else return false
  panel == hint.fact().panel() and house == hint.subject()
}
