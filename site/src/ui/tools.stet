// The tool that's in the player's hand. Choosing one takes back any gesture.
import ../drum/shaping { Touch }
import ./session

pub var touch = Touch.palm
pub var has_pen = false

pub fn use_touch(chosen: Touch) {
  @touch = chosen
  put_down_pen()
  session.change_bench(it => it.cancel())
}

pub fn use_pen() {
  @has_pen = true
  session.change_bench(it => it.cancel())
}

pub fn put_down_pen() { @has_pen = false }
