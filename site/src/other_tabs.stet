// Keeps this tab in step with what other tabs save for the open dish, in the way that's on.
import ./saving
import ./session

// Another tab may play this dish too. An attempt that ends there stays here, where it does no harm.
task follow_attempt {
  run while session.has_saved_attempt and not session.is_seeing_best
  restart on session.progress

  attempt = session.progress.game_to_open(session.number, session.way)
  if attempt != session.game { session.show(attempt) }
}

// A drop on this dish in any tab, or a win that's saved there, ends the offer to undo Start over.
task end_offer {
  restart on saving.drop_count(session.number, session.way),
    session.progress.best.get(session.number)

  session.forget_set_aside()
}
