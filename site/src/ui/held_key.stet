// A key that changes the drum is one gesture for as long as it's held, as a drag is.
import ../game/bench { Bench }
import ./grips
import ./session

// A fresh press calls `start`. Returns false for a repeat of a key whose hold has ended.
pub fn press(event: KeyEvent, start: fn(edit Bench)) -> Bool {
  if grips.is_down(:key(event.key)) { return true }
  if event.repeat { return false }
  grips.take_hold(:key(event.key))
  session.change_bench(start)
  true
}

// A Mac doesn't report a key that's let go while Command is down.
pub fn release(event: KeyEvent) {
  if grips.is_down(:key(event.key)) or event.key == "Meta" { let_go() }
}

pub fn let_go() {
  if grips.key_grip is some(grip) { grips.let_go(grip) }
}
