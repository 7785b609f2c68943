// By ear, a drum is only judged when the player asks, and the asking is counted.
import json { Json }
import ../drum/code
import ../drum/drum { Drum }
import ./score { Target, Verdict }

// One puzzle's checks. `is_won` says that one of them won it, which an ordinary match never does.
// `last_drum` is the code of the drum that was last checked.
pub type Checks {
  pub readonly count: Size = 0,
  pub readonly is_won: Bool = false,
  last_drum: Text? = none,
}
  // Nothing lowers the count, and a win and its count are final.
  claim every method {
    @count >= old @count and (not old @is_won or (@is_won and @count == old @count))
  }

pub Checks is Json

pub fn Checks.new() -> Checks {
  claim result.count == 0 and not result.is_won and result.last_drum is none

  Checks {}
}

// Returns whether this is the check that wins.
pub fn Checks.record(edit self, drum: Drum, target: Target) -> Bool {
  spec is_in_tune = every i, wanted in target.pitches {
    wanted - target.tolerance <= drum.modes[i].pitch <= wanted + target.tolerance
  }

  claim result == (is_in_tune and not old @is_won) and @is_won == (result or old @is_won)
  claim if not old @is_won { @count == old @count + 1 }
  claim @last_drum == code.encode(drum.outline)

  @last_drum = code.encode(drum.outline)
  if @is_won { return false }
  @count += 1
  @is_won = target.is_matched_by(drum)
  @is_won
}

// There's only an answer for the drum that was last checked.
pub fn Checks.answer(self, drum: Drum, target: Target) -> List<Verdict>? {
  claim (result is not none) == (@last_drum == code.encode(drum.outline))
  claim if result is some(verdicts) {
    verdicts.size == target.pitches.size and every i, verdict in verdicts {
      (verdict == :low) == (drum.modes[i].pitch < target.pitches[i] - target.tolerance)
        and (verdict == :high) == (drum.modes[i].pitch > target.pitches[i] + target.tolerance)
    }
  }

  if @last_drum != code.encode(drum.outline) { return none }
  target.readings(drum).map(reading => reading.verdict)
}

// A player is never told that every tone is in tune without winning, and never wins if not.
pub fn the_answer_agrees_with_the_win(
  first: Checks,
  drum: Drum,
  target: Target,
) -> ProofOnly<Bool> {
  require not first.is_won
  claim result

  var checks = first
  _ = checks.record(drum, target)
  verdicts = checks.answer(drum, target) else return proof_only(false)
  proof_only(checks.is_won == every verdict in verdicts { verdict == :in_tune })
}
