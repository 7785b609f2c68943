// The state of the game, and everything that a player can do to it.
import router
import widgets/toasts
import ../drum/code
import ../game/bench { Bench }
import ../game/puzzle { Puzzle }
import ./progress { Way }

// The puzzle that came in the page's address, if one did.
pub var gift: Puzzle? = code.decode(router.query("drum") else "").map(Puzzle.from_friend)

pub var puzzle = @gift else Puzzle.from_shelf(progress.latest_mystery())

// This is read just once, so that another tab's switch doesn't flip this one.
pub var way = progress.latest_way()
pub live is_by_ear = @way == :by_ear

live saved_drum = progress.drum_for(@puzzle, @way)
pub var bench = Bench(@saved_drum)
pub var is_unveiling = false

// The tone that's being held Together with the mystery's.
pub var paired_tone: Int? = none

// How many times a drum has been put on the bench from storage, and not by the player's hand.
pub var load_count = 1

live is_saved = @bench.settled.drum.outline == @saved_drum.outline

pub live is_solved = progress.is_won(@puzzle, @way)
pub live drum = @bench.drum
pub live target = @puzzle.target
pub live readings = @target.readings(@drum)

pub live checks = progress.checks_for(@puzzle.name)
pub live answer = if @is_by_ear { @checks.answer(@drum, @target) } else { none }
live is_unchecked = @is_by_ear and @answer is none
pub live can_check = @bench.is_idle() and @is_unchecked

// Passing through a match in the middle of a drag doesn't count, and by ear it takes a check.
pub live is_matched = @bench.is_idle() and not @is_unchecked and @target.is_matched_by(@drum)

live closest = progress.closest_for(@puzzle, @way)

// By ear, this would tell whether each move had come closer, so it waits until the puzzle is won.
pub live is_closest_withheld = @is_by_ear and not @is_solved

pub live can_bring_back_closest = @bench.is_idle()
  and not @is_closest_withheld
  and @closest is some(closest)
  and @target.is_closer(closest, @drum)

task report_damaged_link {
  if router.query("drum") is not none and @gift is none {
    toasts.show(
      "The drum in that link couldn't be read. Ask for it again.",
      kind: :warning,
      duration: 0s,
    )
  }
}

// This comes before `save_drum`, so a tab that follows this one finds the drum kept already.
task keep_closest {
  run while @bench.is_idle()
  restart on @drum.outline, @closest, @load_count

  if @closest is some(closest) and not @target.is_closer(@drum, closest) { return }
  progress.offer_closest(@puzzle, @way, @drum)
}

task save_drum {
  restart on @bench.settled.drum.outline

  if not @is_saved { progress.keep_drum(@puzzle.name, @way, @bench.settled.drum) }
}

// Another tab's change comes in as one step, so Undo still leads to the drum that was here.
task follow_other_tabs {
  restart on @saved_drum.outline

  if @is_saved { return }
  close_unveiling()
  @bench.reshape(@saved_drum.outline)
  @load_count += 1
}

task notice_first_match {
  run while @is_matched and not @is_by_ear
  restart on @puzzle.name

  if not @is_solved {
    progress.mark_solved(@puzzle.name)
    unveil()
  }
}

pub fn check_drum() {
  if @can_check and progress.record_check(@puzzle, @drum) { unveil() }
}

pub fn pair(tone: Int) { @paired_tone = tone }
pub fn unpair() { @paired_tone = none }

pub fn unveil() { @is_unveiling = true }
pub fn close_unveiling() { @is_unveiling = false }

pub fn choose(chosen: Puzzle) {
  close_unveiling()
  if chosen.name == @puzzle.name { return }
  @puzzle = chosen
  load_bench()
  progress.keep_place(chosen.name)
}

pub fn play_by(chosen: Way) {
  @way = chosen
  load_bench()
  progress.keep_way(chosen)
}

fn load_bench() {
  unpair()
  @bench = Bench(@saved_drum)
  @load_count += 1
}

// Only this file can change the bench, so the others hand it their changes.
pub fn change_bench(change: fn(edit Bench)) { change(edit @bench) }

pub fn bring_back_closest() {
  if @can_bring_back_closest and @closest is some(closest) { @bench.reshape(closest.outline) }
}
