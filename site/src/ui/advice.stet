// The hint that the player has asked for.
import icons { Icon }
import ../drum/outline { Outline }
import ../game/hint { Hint, suggest }
import ../game/score { Target }
import ./session
import ./tools
import ./winning

// `hint` is none if no move was found that helps.
pub data Advice { outline: Outline, target: Target, hint: Hint? }

var latest: Advice? = none

// Advice lasts through the drag that follows it, and only fits the drum that it was given for.
// By ear there's none, not even what's left over from ordinary play.
pub live current: Advice? = match @latest {
  some(advice)
    if not session.is_by_ear
      and advice.outline == session.bench.settled.drum.outline
      and advice.target == session.target => advice
  else => none
}

fn ask() {
  // A hint is for the drum at rest, and the pen couldn't follow its arrow.
  session.change_bench(it => it.cancel())
  tools.put_down_pen()

  hint = suggest(session.drum, session.target)
  if hint is some(:tug(_, touch, _)) { tools.use_touch(touch) }
  @latest = Advice { outline: session.drum.outline, target: session.target, hint }
}

fn follow(hint: Hint, outline: Outline) {
  session.change_bench(it => it.reshape(hint.applied_to(outline)))
}

pub view HintButton() {
  <button disabled={winning.is_matched} on.click={ask()}>
    <Icon name={icons.lightbulb}/>"Hint"
  </button>
}

pub view AdviceWords(advice: Advice) {
  <span>
    match advice.hint {
      some(:tug(_, touch, _)) => "With the {touch.name}, drag the rim along the arrow. "
      some(:scale(exact_size))
        if exact_size
          > advice.outline.exact_size() => "Your tones are high on the whole, so make the drum larger. "
      some(:scale(_)) => "Your tones are low on the whole, so make the drum smaller. "
      none => "No single tug seems to help from here. Read the clue again, and try drawing a fresh outline."
    }
    if advice.hint is some(hint) {
      <button class="link" on.click={follow(hint, advice.outline)}>"Do it for me"</button>
    }
  </span>
}

// This goes inside the board's <svg>.
pub view AdviceArrow(advice: Advice) {
  some(:tug(held, _, to)) = advice.hint else return
  from = advice.outline.at(held)
  length = from.distance_to(to)
  degrees = (to.y - from.y).atan2(to.x - from.x).to_degrees()

  <g class="arrow" transform="translate({from.x} {from.y}) rotate({degrees})">
    <circle class="tail" r="15"/>
    <path d="M0 0H{length}M{length - 24.0} -22L{length} 0L{length - 24.0} 22"/>
    <circle class="tip" cx={length} r="1"/>
  </g>
}
