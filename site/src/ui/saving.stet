// Keeps the bench and the browser's storage in step. Tasks run in the order that they're written.
import ./closest
import ./player
import ./progress
import ./session
import ./winning

live settled = session.bench.settled.drum
live is_saved = @settled.outline == session.saved_drum.outline

// This comes before `save_drum`, so a tab that follows this one finds the drum kept already.
task keep_closest {
  run while session.bench.is_idle()
  restart on session.drum.outline, closest.kept, session.puzzle.name, session.way

  // The offer compares again, with what another tab may have just saved. But it also writes to
  // storage, even if it changes nothing, so it's only made for a drum that has a chance.
  if session.target.is_new_closest(session.drum, closest.kept) {
    progress.offer_closest(session.puzzle, session.way, session.drum)
  }
}

task save_drum {
  restart on @settled.outline

  if not @is_saved { progress.keep_drum(session.puzzle, session.way, @settled) }
}

// Another tab's change comes in as one step, so Undo still leads to the drum that was here.
task follow_other_tabs {
  restart on session.saved_drum.outline

  if @is_saved { return }
  winning.close_unveiling()
  session.change_bench(it => it.reshape(session.saved_drum.outline))
  player.follow_quietly()
}
