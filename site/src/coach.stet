// The hint that's on show. It's given in stages, so that a nudge needn't spoil the deduction.
import page
import ./game
import ./hints { Hint, hint_for }
import ./inquiry { hint_about }
import ./sheet { Panel, Sheet }
import ./street { House }

pub data Advice { sheet: Sheet, hint: Hint, is_explained: Bool = false }

var latest: Advice? = none

// Advice is about the sheet as it was, so it goes away when the sheet changes.
pub live advice: Advice? = if @latest?.sheet == game.sheet { @latest } else { none }

// The house that the player asked about, if nothing more could be worked out about it.
pub var stumped_by: House? = none

task forget_being_stumped {
  restart on game.sheet

  @stumped_by = none
}

pub live is_speaking = @advice is not none or @stumped_by is not none

// Says where to look, then why, and then makes the move.
pub fn go_on() {
  if game.is_solved { return }
  match @advice {
    none =>
      nudge(hint_for(game.board, game.cursor) else panic("an unsolved board always has a hint"))
    some(shown) if not shown.is_explained => @latest = Advice { ..shown, is_explained: true }
    some(shown) => {
      @latest = none
      game.play(shown.hint.move())
    }
  }

  if @advice is not none { bring_into_sight() }
}

// Starts afresh, with a hint about the house that's picked out.
pub fn ask_here() {
  // It makes no move, and saves nothing.
  claim game.play never called and game.start_over never called
  claim game.undo never called and game.redo never called
  claim never uses Storage

  if game.is_solved { return }
  if hint_about(game.board, game.cursor, game.panel) is some(hint) {
    nudge(hint)
    bring_into_sight()
  } else {
    @latest = none
    @stumped_by = game.cursor
  }
}

fn nudge(hint: Hint) {
  @stumped_by = none
  @latest = Advice { sheet: game.sheet, hint }
  game.select(hint.fact().panel(), hint.subject())
}

// Pixels to spare around a house or a plot, for its ring.
const clearance = 10.0

// Scrolls just far enough to show what's ringed. On a phone the desk lies over the foot of the
// window, and grows with the hint's words, so it has to be measured once they're drawn.
action bring_into_sight() {
  restart if running

  await next_draw()
  (some(ringed), some(desk), some(whole)) =
    (page.rect(".hinted"), page.rect(".desk"), page.rect("html")) else return
  is_above_desk = ringed.x < desk.x + desk.width and desk.x < ringed.x + ringed.width
  height = F64(Window.size().1)
  floor = if is_above_desk { min(desk.y, height) } else { height }
  distance = max(ringed.y + ringed.height + clearance - floor, min(ringed.y - clearance, 0.0))
  if distance == 0.0 { return }
  Window.scroll("html", 0, (distance - whole.y).round().to_int() else return)
}

pub fn points_at(panel: Panel, house: House) -> Bool {
  hint = @advice?.hint else return false
  panel == hint.fact().panel() and house == hint.subject()
}
