// Which puzzle is being played, in which way, and the bench that has the player's drum for it.
import router
import widgets/toasts
import ../drum/code
import ../game/bench { Bench }
import ../game/mysteries { round_drum }
import ../game/puzzle { Puzzle }
import ./progress { Way }

// The puzzle that came in the page's address, if one did.
pub var gift: Puzzle? = code.decode(router.query("drum") else "").map(Puzzle.from_friend)

pub var puzzle = @gift else Puzzle.from_shelf(progress.latest_mystery())

// This is read just once, so that another tab's switch doesn't flip this one.
pub var way = progress.latest_way()
pub live is_by_ear = @way == :by_ear

pub live work = progress.work_for(@puzzle, @way)

// Reading a code works out its tones. With this step between, that waits for the code to change.
live saved_code = @work.drums.get(@puzzle.name)
pub live saved_drum = code.decode(@saved_code else "") else round_drum()
pub var bench = Bench(@saved_drum)

pub live drum = @bench.drum
pub live target = @puzzle.target
pub live readings = @target.readings(@drum)

task report_damaged_link {
  if router.query("drum") is not none and @gift is none {
    toasts.show(
      "The drum in that link couldn't be read. Ask for it again.",
      kind: :warning,
      duration: 0s,
    )
  }
}

pub fn choose(chosen: Puzzle) {
  if chosen.name == @puzzle.name { return }
  @puzzle = chosen
  @bench = Bench(@saved_drum)
  progress.keep_place(chosen)
  progress.retry_failed_saves()
}

pub fn play_by(chosen: Way) {
  @way = chosen
  @bench = Bench(@saved_drum)
  progress.keep_way(chosen)
}

// Only this file can change the bench, so the others hand it their changes.
pub fn change_bench(change: fn(edit Bench)) { change(edit @bench) }
