// A pitch is a whole number of cents, which are hundredths of a semitone. The same number is both
// scored and played.

const concert_a = 6900
const concert_a_hertz = 440.0
const octave = 1200.0

pub fn hertz(pitch: Int) -> F64 { concert_a_hertz * ratio(F64(pitch - concert_a)) }

pub fn nearest_to(frequency: F64) -> Int {
  cents = (frequency / concert_a_hertz).log2() * octave
  concert_a + (cents.round().to_int() else panic("a frequency is positive"))
}

// What a frequency is multiplied by when it rises by this many cents.
pub fn ratio(cents: F64) -> F64 { (cents / octave).exp2() }

expect hertz(5700) == 220.0
expect nearest_to(261.626) == 6000
