// The state of the game, and everything that a player can do to it.
import ../drum/point { Point }
import ../game/bench { Bench }
import ../game/mysteries { Mystery, round_drum }

pub var mystery = Mystery.egg
pub var bench = Bench(round_drum())
pub live drum = @bench.drum
pub live target = @mystery.target()
pub live readings = @target.readings(@drum)

pub fn choose(chosen: Mystery) {
  if chosen == @mystery { return }
  @mystery = chosen
  @bench = Bench(round_drum())
}

pub fn start_tug(place: Point) { @bench.start_tug(place, :thumb) }
pub fn move_to(place: Point) { @bench.move_to(place) }
pub fn finish() { @bench.finish() }
pub fn cancel() { @bench.cancel() }
