// Keeps the open case in step with the page's address.
import router
import worker
import ./casebook { Case }
import ./game
import ./setter { set_puzzle }

live named = Case.parse(router.query("street") else "", router.query("case") else "1")

pub live wanted = @named else game.book.latest
pub live is_loading = game.case != @wanted

task open_wanted_case {
  restart on @named

  case = @wanted
  if @named is none { router.replace(case.link()) }
  if game.case == case { return }

  // The largest street can take a second or two to set, so that's done off the page's thread.
  found = await worker.run(() => set_puzzle(case.level, case.number))
  game.open(case, found else set_puzzle(case.level, case.number))
}
