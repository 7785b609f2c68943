// The canvases that show how the skin moves.
import browser
import ../drum/motion { Motion, mixture }
import ../drum/outline { board_center, board_size }
import ./brush { Brush }
import ./player
import ./session

pub view MovingSkin() {
  <canvas
    class="moving-skin"
    width="1000"
    height="1000"
    role="img"
    aria-label="The skin, moving in tone {player.watched + 1}"
    on.mount={await animate(element)}
  ></canvas>
}

fn animate(canvas: HTMLCanvasElement) {
  brush = Brush.on(canvas) else return
  var motion = Motion()
  var last_frame = await Window.next_frame()
  loop {
    now = await Window.next_frame()
    seconds = min(now - last_frame, 50.0) / 1000.0
    last_frame = now

    drum = session.drum
    is_still = Window.matches_media("(prefers-reduced-motion: reduce)")
    if not is_still { motion.advance(drum, player.shown_strengths, seconds) }
    surface = if is_still { mixture(drum, player.shown_strengths) } else { motion.surface(drum) }
    brush.start(board_center, board_size)
    brush.paint_skin(surface)
    brush.paint_threads(surface)
    if not is_still { brush.paint_sand(motion.sand) }
    brush.trim_to(drum.outline)
  }
}

// One mode at the top of its swing.
pub view ModePicture(tone: Int) {
  var brush: Brush? = none

  task paint {
    run while @brush is not none
    restart on session.drum.outline

    ready = @brush else return
    (middle, width) = session.drum.outline.square_around()
    ready.start(middle, width)
    ready.paint_skin(session.drum.modes[tone].surface)
    ready.trim_to(session.drum.outline)
  }

  <canvas
    class="mode-picture"
    width="160"
    height="160"
    aria-hidden="true"
    on.mount={@brush = Brush.on(element)}
  ></canvas>
}
