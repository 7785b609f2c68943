// The tools beside the board, and the slider under it.
import icons { Icon }
import ../drum/shaping { Touch }
import ../game/bench { SizeRange }
import ../game/mysteries { round_drum }
import ./closest
import ./grips
import ./held_key
import ./session
import ./tools

pub view Toolbox() {
  // The button is disabled by its own press, and would drop the focus.
  fn bring_back_closest() {
    Window.focus("steps")
    closest.bring_back()
  }

  <div class="toolbox">
    <div role="group" aria-label="Tools">
      for touch in Touch.all {
        <button
          class="plain"
          aria-pressed={tools.touch == touch and not tools.has_pen}
          on.click={tools.use_touch(touch)}
        >
          <Bump width={touch.reach / 48.0}/>{touch.label}
        </button>
      }
      <button class="plain" aria-pressed={tools.has_pen} on.click={tools.use_pen()}>
        <Icon name={icons.pencil}/>"Draw"
      </button>
    </div>
    <div id="steps" role="group" aria-label="Steps" tabindex="-1">
      <button
        class="plain"
        disabled={not session.bench.can_undo()}
        on.click={session.change_bench(it => it.undo())}
      >
        <Icon name={icons.undo_2}/>"Undo"
      </button>
      <button
        class="plain"
        disabled={not session.bench.can_redo()}
        on.click={session.change_bench(it => it.redo())}
      >
        <Icon name={icons.redo_2}/>"Redo"
      </button>
      <button class="plain" on.click={session.change_bench(it => it.reshape(round_drum().outline))}>
        <Icon name={icons.circle}/>"Reset"
      </button>
      <button
        class="plain"
        title={if closest.is_withheld { "By ear, this waits until you've won." } else { none }}
        disabled={not closest.can_bring_back}
        on.click={bring_back_closest()}
      >
        <Icon name={icons.target}/>"Closest"
      </button>
    </div>
  </div>
}

// An icon of the bump that a tug raises.
view Bump(width: F64) {
  <svg class="bump" viewBox="-12 -12 24 24" aria-hidden="true">
    <path d="M-11 7H{-width}C{-width / 2.0} 7 {-width / 2.0} -7 0 -7S{width / 2.0} 7 {width} 7H11"/>
  </svg>
}

// The arrows may go past the ends of the track, which then grows.
fn size_after(key: Str, size: Int, range: SizeRange) -> Int? {
  page = (range.largest - range.smallest) / 10
  match key {
    "ArrowLeft" | "ArrowDown" => size - 1
    "ArrowRight" | "ArrowUp" => size + 1
    "PageDown" => max(size - page, range.smallest)
    "PageUp" => size + page
    "Home" => range.smallest
    "End" => range.largest
    else => none
  }
}

pub view SizeSlider() {
  live range = session.bench.size_range()

  fn slide(size: Int) {
    if not grips.is_down(:slider) {
      grips.take_hold(:slider)
      session.change_bench(it => it.start_resizing())
    }

    session.change_bench(it => it.resize(size))
  }

  // Left to itself, a slider would report each repeat of a key as a finished change.
  fn press_key(event: KeyEvent) {
    size = size_after(event.key, session.drum.outline.size(), @range) else return
    event.prevent_default()
    if held_key.press(event, it => it.start_resizing()) {
      session.change_bench(it => it.resize(size))
    }
  }

  <label class="size">
    "Size"
    // A slider that's let go where it began sends no change, so the pointer's events end it too.
    <input
      type="range"
      min={@range.smallest}
      max={@range.largest}
      value={session.drum.outline.size()}
      on.input={slide(value)}
      on.change={grips.let_go(:slider)}
      on.pointerup={grips.let_go(:slider)}
      on.pointercancel={grips.let_go(:slider, is_interrupted: true)}
      on.keydown={press_key(event)}
      on.keyup={held_key.release(event)}
      on.blur={held_key.let_go()}
    />
  </label>
}
