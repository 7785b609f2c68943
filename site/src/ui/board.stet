// The board on which the drum is shaped.
import ../drum/outline { board_size }
import ../drum/point { Point }
import ../drum/shaping { shares_of_tug }
import ../game/bench { Refused }
import ./player
import ./pottery { Pot, svg_points }
import ./session
import ./skins { MovingSkin }

// A press this close to the rim takes hold of it.
const grip_distance = 55.0

// The pointer that's making the gesture. Any other, such as a resting finger, is ignored.
var gripping_pointer: Int? = none

// Where the rim is being held, or would be by a press.
var hand: Point? = none

fn place_of(event: PointerEvent) -> Point { Point(event.x, event.y) * (board_size / event.width) }

fn is_near_rim(place: Point) -> Bool {
  outline = session.drum.outline
  outline.at(outline.nearest_to(place)).distance_to(place) <= grip_distance
}

fn is_gripping(event: PointerEvent) -> Bool {
  @gripping_pointer == event.id and not session.bench.is_idle()
}

fn press(event: PointerEvent) {
  if event.button != 0 or not session.bench.is_idle() { return }

  place = place_of(event)
  @gripping_pointer = event.id
  if session.has_pen {
    session.start_drawing(place)
  } else if is_near_rim(place) {
    @hand = place
    session.start_tug(place)
  } else if session.drum.has_skin_at(place) {
    player.tap(place)
  }
}

fn move(event: PointerEvent) {
  place = place_of(event)
  if is_gripping(event) {
    session.move_to(place)
    @hand = place
  } else if session.bench.is_idle() {
    @hand = if is_near_rim(place) { place } else { none }
  }
}

fn release(event: PointerEvent, is_interrupted: Bool = false) {
  if is_gripping(event) {
    if is_interrupted { session.cancel() } else { session.finish() }
  }

  if @gripping_pointer == event.id { @gripping_pointer = none }
}

pub view Board() {
  <div class="board" class.drawing={session.has_pen}>
    <svg viewBox="0 0 {board_size} {board_size}" aria-hidden="true">
      <Pot outline={session.drum.outline}/>
    </svg>
    <MovingSkin/>
    <svg
      id="board"
      viewBox="0 0 {board_size} {board_size}"
      class.can-grip={@hand is not none}
      on.pointerdown={press(event)}
      on.pointermove={move(event)}
      on.pointerup={release(event)}
      on.pointercancel={release(event, is_interrupted: true)}
      on.pointerleave={@hand = none}
    >
      if session.bench.refused is some(refused) { <RefusedOutline refused={refused}/> }
      if session.bench.gesture is :drawing(stroke) { <Stroke points={stroke}/> }
      if @hand is some(place) and not session.has_pen { <Hand place={place}/> }
    </svg>
  </div>
}

// Marks the point that's held, and the stretch of rim that follows it.
view Hand(place: Point) {
  outline = session.drum.outline
  held = outline.nearest_to(place)

  for i, share in shares_of_tug(outline, held, session.touch) key i {
    if share > 0.02 {
      <circle class="follower" cx={outline.at(i).x} cy={outline.at(i).y} r={2.5 + 7.0 * share}/>
    }
  }
  <circle class="hand" cx={outline.at(held).x} cy={outline.at(held).y} r="19"/>
}

// The dotted line shows how the stroke will be closed.
view Stroke(points: [Point]) {
  <polygon class="closing" points={svg_points(points)}/>
  <polyline class="stroke" points={svg_points(points)}/>
}

view RefusedOutline(refused: Refused) {
  <polygon class="refused" points={svg_points(refused.outline.points)}/>
  if refused.reason is :pinched_off(knots) {
    for i, knot in knots key i { <circle class="cut-off" cx={knot.x} cy={knot.y} r="7"/> }
  }
}
