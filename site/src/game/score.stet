// Compares a drum's tones with a mystery drum's.
import ../drum/drum { Drum }
import ../drum/vibration { mode_count }

pub type ToneCount = Int where 1 <= it <= mode_count

// The tones that are listed, and how many cents each may be out by. A target doesn't hold the shape
// that it came from, so no score can depend on that.
pub type Target { pub readonly pitches: List<Int>, pub readonly tolerance: Size }
  claim 1 <= @pitches.size <= mode_count

pub fn Target.of(hidden: Drum, tone_count: ToneCount, tolerance: Size) -> Target {
  claim result.pitches.size == tone_count and result.tolerance == tolerance
  claim every i, pitch in result.pitches { pitch == hidden.modes[i].pitch }

  Target { pitches: hidden.modes[..tone_count].map(mode => mode.pitch), tolerance }
}

pub type Verdict = low | in_tune | high

// One of a drum's tones, beside the one that it should be.
pub data Reading { pitch: Int, wanted: Int, verdict: Verdict }

pub fn Reading.gap(self) -> Int { @pitch - @wanted }

pub fn Target.readings(self, drum: Drum) -> List<Reading> {
  claim result.size == @pitches.size
  claim every i, reading in result {
    reading.pitch == drum.modes[i].pitch
      and reading.wanted == @pitches[i]
      and (reading.verdict == :low) == (reading.pitch < reading.wanted - @tolerance)
      and (reading.verdict == :high) == (reading.pitch > reading.wanted + @tolerance)
  }

  List.filled_by(@pitches.size, i => compare(drum.modes[i].pitch, @pitches[i], @tolerance))
}

fn compare(pitch: Int, wanted: Int, tolerance: Size) -> Reading {
  gap = pitch - wanted
  verdict: Verdict = if gap.abs() <= tolerance { :in_tune } else if gap < 0 { :low } else { :high }
  Reading { pitch, wanted, verdict }
}

pub fn Target.is_matched_by(self, drum: Drum) -> Bool {
  claim result == every i, wanted in @pitches {
    wanted - @tolerance <= drum.modes[i].pitch <= wanted + @tolerance
  }

  @readings(drum).all(reading => reading.verdict == :in_tune)
}

// A drum is as many cents off as its worst listed tone, high or low.
pub fn Target.distance_to(self, drum: Drum) -> Int {
  claim every i, wanted in @pitches { wanted - result <= drum.modes[i].pitch <= wanted + result }
  claim any i, wanted in @pitches { (drum.modes[i].pitch - wanted).abs() == result }

  @readings(drum).map(reading => reading.gap().abs()).max() else panic("a tone is listed")
}

pub fn Target.is_closer(self, drum: Drum, other: Drum) -> Bool {
  @distance_to(drum) < @distance_to(other)
}

// `kept` is the closest drum so far, if there is one. It stays if the two are equally close.
pub fn Target.is_new_closest(self, drum: Drum, kept: Drum?) -> Bool {
  other = kept else return true
  @is_closer(drum, other)
}

// Nobody is set a puzzle that has no answer, since making the hidden outline always wins.
pub proof fn hidden_outline_wins(hidden: Drum, made: Drum, tone_count: ToneCount, tolerance: Size) {
  require identical(made.outline, hidden.outline)
  claim Target.of(hidden, tone_count, tolerance).is_matched_by(made)
}
