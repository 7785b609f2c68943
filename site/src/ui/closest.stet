// The closest drum that the player has had for this puzzle, and when it can be brought back.
import ./session
import ./winning

// Getting a drum works out its tones. With this step between, other saves don't bring that about.
live all_kept = session.work.closest
pub live kept = @all_kept.get(session.puzzle)

// By ear, this would tell whether each move had come closer, so it waits until the puzzle is won.
pub live is_withheld = session.is_by_ear and not winning.is_solved

pub live can_bring_back = session.bench.is_idle()
  and not @is_withheld
  and @kept is some(kept)
  and session.target.is_closer(kept, session.drum)

pub fn bring_back() {
  if @can_bring_back and @kept is some(kept) {
    session.change_bench(it => it.reshape(kept.outline))
  }
}
