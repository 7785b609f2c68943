// Whether the puzzle has been matched, in either way of playing, and the unveiling that follows.
import ./progress
import ./session

pub var is_unveiling = false

pub live is_solved = session.work.solved.has(session.puzzle.name)

pub live checks = progress.checks_for(session.puzzle.name)

pub live answer = if session.is_by_ear {
  @checks.answer(session.drum, session.target)
} else {
  none
}

live is_unchecked = session.is_by_ear and @answer is none
pub live can_check = session.bench.is_idle() and @is_unchecked

// Passing through a match in the middle of a drag doesn't count, and by ear it takes a check.
pub live is_matched =
  session.bench.is_idle() and not @is_unchecked and session.target.is_matched_by(session.drum)

// This comes before `notice_first_match`, since the next puzzle may be matched already.
task close_for_next_puzzle {
  restart on session.puzzle.name

  close_unveiling()
}

task notice_first_match {
  run while @is_matched and not session.is_by_ear
  restart on session.puzzle.name

  if not @is_solved {
    progress.mark_solved(session.puzzle)
    unveil()
  }
}

pub fn check_drum() {
  if @can_check and progress.record_check(session.puzzle, session.drum) { unveil() }
}

pub fn unveil() { @is_unveiling = true }
pub fn close_unveiling() { @is_unveiling = false }
