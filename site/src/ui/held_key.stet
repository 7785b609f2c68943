// A key that changes the drum is one gesture for as long as it's held, as a drag is.
import ./session

// This lasts until the key is let go, even if its gesture has been taken back.
var held: Text? = none

// Calls `start` for a fresh press. Returns false for a repeat of a key whose hold has ended.
pub fn press(event: KeyEvent, start: fn()) -> Bool {
  if @held == event.key { return true }
  if event.repeat { return false }
  @held = event.key
  start()
  true
}

// A Mac doesn't report a key that's let go while Command is down.
pub fn release(event: KeyEvent) {
  if @held == event.key or event.key == "Meta" { let_go() }
}

pub fn let_go() {
  if @held.take() is not none { session.end_hold() }
}
