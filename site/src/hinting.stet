// Finds the hint that the player asks for, and the open dish's par.
import worker
import ./aiming
import ./rules/hints
import ./session
import ./soap

// Free play's hint is quick enough to find on the spot.
pub fn give_hint() {
  if session.way == :chain { return find_chain_hint() }
  aiming.take_hint(hints.hint(session.game.dish(), :free, session.game.words()) else return)
}

// A chain's hint takes longer, so a worker finds it. The player may have moved on by then.
pub action find_chain_hint() {
  restart if running

  soap.clear()
  asked = copy session.game
  (dish, earlier) = (copy asked.dish(), asked.words())
  hint =
    await worker.run(() => hints.hint(dish, :chain, earlier)) else hints.hint(dish, :chain, earlier)
  if session.game == asked and soap.typed.is_empty() { aiming.take_hint(hint else return) }
}

// Par is the number of drops that following every hint would take. It's none until that's known.
pub var par: Int? = none

task find_par {
  restart on session.number, session.way

  @par = none
  (start, way) = (copy session.game.start, session.way)
  @par = await worker.run(() => hints.solve(start, way)?.size) else return
}
