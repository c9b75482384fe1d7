// The hint that's on show. It's given in stages, so that a nudge needn't spoil the deduction.
import ./game
import ./hints { Hint, hint_for }
import ./sheet { Sheet }
import ./street { House }

pub data Advice { sheet: Sheet, hint: Hint, is_explained: Bool = false }

var latest: Advice? = none

// Advice is about the sheet as it was, so it goes away when the sheet changes.
pub live advice: Advice? = if @latest?.sheet == game.sheet { @latest } else { none }

// Says where to look, then why, and then makes the move.
pub fn go_on() {
  if game.is_solved { return }
  match @advice {
    none => nudge()
    some(shown) if not shown.is_explained => @latest = Advice { ..shown, is_explained: true }
    some(shown) => {
      @latest = none
      game.play(shown.hint.move())
    }
  }
}

fn nudge() {
  hint = hint_for(game.board, game.cursor) else panic("an unsolved board always has a hint")
  @latest = Advice { sheet: game.sheet, hint }
  game.select(panel_of(hint), hint.subject())
}

pub fn points_at(panel: game.Panel, house: House) -> Bool {
  hint = @advice?.hint else return false
  panel == panel_of(hint) and house == hint.subject()
}

fn panel_of(hint: Hint) -> game.Panel {
  if hint.fact() is :grade(place, _) { :map(place.time) } else { :street }
}
