// What's kept in the browser between visits.
import json { Json }
import storage
import ../drum/code
import ../drum/drum { Drum }
import ../game/checks { Checks }
import ../game/closest { ClosestDrums }
import ../game/mysteries { Mystery }
import ../game/old_gifts
import ../game/puzzle { Puzzle }

// `drums` has the code of the player's drum, by the name of the mystery that it's for.
data Progress { solved: List<Text> = [], drums: Map<Text, Text> = Map(), latest: Text = "" }
Progress is Json

// This has a slot of its own, since a tab with an older page would drop it from the other.
data EarProgress { drums: Map<Text, Text> = Map(), checks: Map<Text, Checks> = Map() }
EarProgress is Json

pub type Way = ordinary | by_ear

live saved = storage.slot("progress", Progress {})
live saved_by_ear = storage.slot("progress-by-ear", EarProgress {})
live saved_switch = storage.slot("is-by-ear", false)
live saved_closest = storage.slot("closest", ClosestDrums())

// A notice that this couldn't be saved would give away that the drum had come closer.
live saved_closest_by_ear = storage.slot("closest-by-ear", ClosestDrums(), shows_notice: false)

// What one way of playing has saved, by the name of each puzzle. A puzzle is solved once it has
// been matched, whatever becomes of its drum.
pub data Work { drums: Map<Text, Text>, solved: List<Text>, closest: ClosestDrums }

// Only this and `write` choose between the two ways' slots. A win by ear solves a puzzle in
// ordinary play too, but not the other way round.
fn work_in(way: Way) -> Work {
  won_by_ear = @saved_by_ear.value.checks.keys().filter(name => is_won_by_ear(name))
  match way {
    :ordinary => Work {
      drums: @saved.value.drums,
      solved: @saved.value.solved + won_by_ear,
      closest: @saved_closest.value,
    }
    :by_ear => Work {
      drums: @saved_by_ear.value.drums,
      solved: won_by_ear,
      closest: @saved_closest_by_ear.value,
    }
  }
}

// That puzzle's work can be found in this by its name, even if it was saved under an old one.
pub fn work_for(puzzle: Puzzle, way: Way) -> Work {
  var work = work_in(way)
  if puzzle.mystery is none {
    old_gifts.carry_over(puzzle, edit work.drums, edit work.solved)
  }

  work
}

// Each way of playing keeps two drums for a puzzle.
type Role = latest | closest

// Each change is made to the newest saved value, so another tab's work isn't lost.
fn write(puzzle: Puzzle, way: Way, role: Role, drum: Drum) {
  match (way, role) {
    (:ordinary, :latest) => @saved.change(it => it.drums[puzzle.name] = code.encode(drum.outline))
    (:by_ear, :latest) =>
      @saved_by_ear.change(it => it.drums[puzzle.name] = code.encode(drum.outline))
    (:ordinary, :closest) => @saved_closest.change(it => it.offer(puzzle, drum))
    (:by_ear, :closest) => @saved_closest_by_ear.change(it => it.offer(puzzle, drum))
  }
}

pub fn keep_drum(puzzle: Puzzle, way: Way, drum: Drum) {
  write(puzzle, way, :latest, drum)
  keep_place(puzzle)
  retry_failed_saves()
}

pub fn offer_closest(puzzle: Puzzle, way: Way, drum: Drum) { write(puzzle, way, :closest, drum) }
pub fn mark_solved(puzzle: Puzzle) { @saved.change(it => it.solved.push(puzzle.name)) }

pub fn checks_for(name: Str) -> Checks { @saved_by_ear.value.checks.get(name) else Checks() }
pub fn is_won_by_ear(name: Str) -> Bool { checks_for(name).is_won }

// Adds to the newest saved count, so no other tab's check is lost. Returns whether this one wins.
pub fn record_check(puzzle: Puzzle, drum: Drum) -> Bool {
  @saved_by_ear.change(
    it => it.checks.get_or_insert(puzzle.name, Checks()).record(drum, puzzle.target)
  )
}

pub fn latest_mystery() -> Mystery { Mystery.from_name(@saved.value.latest) else :egg }
pub fn keep_place(puzzle: Puzzle) { @saved.change(it => it.latest = puzzle.name) }

pub fn latest_way() -> Way {
  if @saved_switch.value { :by_ear } else { :ordinary }
}

pub fn keep_way(way: Way) { @saved_switch.set(way == :by_ear) }

// Saves any work that there was no room for, whichever way it was played. This goes with
// `keep_place`, which has just written the one slot of work that's left out here.
pub fn retry_failed_saves() {
  retry(@saved_by_ear)
  retry(@saved_closest)
  retry(@saved_closest_by_ear)
}

// A slot keeps the value that it couldn't save, and any change, even an empty one, writes it again.
fn retry<T: Json + Copy + Owned>(slot: storage.slot<T>) {
  if slot.has_failed {
    slot.change(_ => {})
  }
}
