// A key that changes the drum is one gesture for as long as it's held, as a drag is.
import ./grips

// Calls `start` for a fresh press. Returns false for a repeat of a key whose hold has ended.
pub fn press(event: KeyEvent, start: fn()) -> Bool {
  if grips.is_down(:key(event.key)) { return true }
  if event.repeat { return false }
  grips.take_hold(:key(event.key))
  start()
  true
}

// A Mac doesn't report a key that's let go while Command is down.
pub fn release(event: KeyEvent) {
  if grips.is_down(:key(event.key)) or event.key == "Meta" { let_go() }
}

pub fn let_go() {
  if grips.key_grip is some(grip) { grips.let_go(grip) }
}
