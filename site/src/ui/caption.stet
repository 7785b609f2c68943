// The line that goes with the board, which says what to do or why an outline was refused.
import ../drum/drum { Refusal }
import ./advice { AdviceWords }
import ./player
import ./session
import ./tools
import ./winning

table explain(reason: Refusal) -> Str {
  :crossed        => "Refused: that rim crosses itself, so it fences off more than one patch of skin."
  :pinched_off(_) => "Refused: that's so thin that the red dots are a separate patch of skin."
  :too_small      => "Refused: that's too little skin to ring. Make it larger."
  :too_long       => "Refused: there isn't enough clay for a rim that long."
}

pub view Caption() {
  <p role="status" class="caption" class.refusal={session.bench.refused is not none}>
    if session.bench.refused is some(refused) {
      {explain(refused.reason)}
    } else if tools.has_pen {
      "Draw one loop, anywhere on the board. It closes when you let go."
    } else if winning.is_matched {
      <span>
        "Every tone agrees, so your drum has earned its glaze. "
        <button class="link" on.click={winning.unveil()}>"See the two together"</button>
      </span>
    } else if advice.current is some(given) {
      <AdviceWords advice={given}/>
    } else if player.paired_tone is some(tone) {
      "Reshape the drum, and listen to tone {tone + 1} throb. The slower it throbs, the closer you are."
    } else {
      "Drag the rim to reshape the drum, or tap the skin to strike it. Sand gathers where the skin keeps still."
    }
  </p>
}
