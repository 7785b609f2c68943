// The board on which the drum is shaped.
import ../drum/outline { board_size }
import ../drum/point { Point }
import ../drum/shaping { shares_of_tug }
import ../game/bench { Refused }
import ./advice { AdviceArrow }
import ./held_key
import ./input
import ./pottery { Pot, svg_points }
import ./session
import ./skins { MovingSkin }
import ./tools
import ./winning

pub view Board() {
  <div class="board" class.drawing={tools.has_pen}>
    <svg viewBox="0 0 {board_size} {board_size}" aria-hidden="true">
      <Pot outline={session.drum.outline} is_glazed={winning.is_matched}/>
    </svg>
    <MovingSkin/>
    <svg
      id="board"
      role="application"
      tabindex="0"
      aria-label="The rim"
      aria-describedby="board-keys"
      viewBox="0 0 {board_size} {board_size}"
      class.can-grip={input.hand is not none}
      on.pointerdown={input.press(event)}
      on.pointermove={input.move(event)}
      on.pointerup={input.release(event)}
      on.pointercancel={input.release(event, is_interrupted: true)}
      on.pointerleave={input.leave()}
      on.keydown={input.press_key(event)}
      on.keyup={held_key.release(event)}
      on.blur={held_key.let_go()}
    >
      if session.bench.refused is some(refused) { <RefusedOutline refused={refused}/> }
      if session.bench.gesture is :drawing(stroke) {
        <Stroke points={if input.is_drawing_by_keys { stroke + [input.spot] } else { stroke }}/>
      }
      if advice.current is some(given) and not tools.has_pen { <AdviceArrow advice={given}/> }
      if input.hand is some(place) and not tools.has_pen { <Hand place={place}/> }
      <circle class="spot" cx={input.spot.x} cy={input.spot.y} r="14"/>
    </svg>
    <p id="board-keys">
      if tools.has_pen {
        "The arrows move the ring. Space puts a corner there, and Enter closes the loop."
      } else {
        "Left and Right walk round the rim. Up pulls it out, and Down pushes it in. "
        "Shift and the arrows move the ring, and Space strikes the skin there."
      }
    </p>
  </div>
}

// Marks the point that's held, and the stretch of rim that follows it.
view Hand(place: Point) {
  outline = session.drum.outline
  held = outline.nearest_to(place)

  for i, share in shares_of_tug(outline, held, tools.touch) key i {
    if share > 0.02 {
      <circle class="follower" cx={outline.at(i).x} cy={outline.at(i).y} r={1.5 + 4.0 * share}/>
    }
  }
  <circle class="hand" cx={outline.at(held).x} cy={outline.at(held).y} r="19"/>
}

// The dotted line shows how the stroke will be closed.
view Stroke(points: [Point]) {
  <polygon class="closing" points={svg_points(points)}/>
  <polyline class="stroke" points={svg_points(points)}/>
}

view RefusedOutline(refused: Refused) {
  <polygon class="refused" points={svg_points(refused.outline.points)}/>
  if refused.reason is :pinched_off(knots) {
    for i, knot in knots key i { <circle class="cut-off" cx={knot.x} cy={knot.y} r="7"/> }
  }
}
