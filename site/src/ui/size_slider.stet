// The Size slider, which makes the drum larger or smaller and keeps its shape.
import ../game/bench { SizeRange }
import ./grips
import ./held_key
import ./session

// The arrows may go past the ends of the track, which then grows.
fn size_after(key: Str, size: Int, range: SizeRange) -> Int? {
  page = (range.largest - range.smallest) / 10
  match key {
    "ArrowLeft" | "ArrowDown" => size - 1
    "ArrowRight" | "ArrowUp" => size + 1
    "PageDown" => max(size - page, range.smallest)
    "PageUp" => size + page
    "Home" => range.smallest
    "End" => range.largest
    else => none
  }
}

pub view SizeSlider() {
  live range = session.bench.size_range()

  fn slide(size: Int) {
    if not grips.is_down(:slider) {
      grips.take_hold(:slider)
      session.change_bench(it => it.start_resizing())
    }

    session.change_bench(it => it.resize(size))
  }

  // Left to itself, a slider would report each repeat of a key as a finished change.
  fn press_key(event: KeyEvent) {
    size = size_after(event.key, session.drum.outline.size(), @range) else return
    event.prevent_default()
    if held_key.press(event, it => it.start_resizing()) {
      session.change_bench(it => it.resize(size))
    }
  }

  <label class="size">
    "Size"
    // A slider that's let go where it began sends no change, so the pointer's events end it too.
    <input
      type="range"
      min={@range.smallest}
      max={@range.largest}
      value={session.drum.outline.size()}
      on.input={slide(value)}
      on.change={grips.let_go(:slider)}
      on.pointerup={grips.let_go(:slider)}
      on.pointercancel={grips.let_go(:slider, is_interrupted: true)}
      on.keydown={press_key(event)}
      on.keyup={held_key.release(event)}
      on.blur={held_key.let_go()}
    />
  </label>
}
