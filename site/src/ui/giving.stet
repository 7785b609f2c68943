// Lets the player hide their own drum in a link, as a mystery for a friend.
import browser
import icons { Icon }
import widgets/dialog { Dialog }
import ../drum/code
import ../game/mysteries { round_drum }
import ../game/puzzle { Puzzle }
import ./session

pub view GiveButton() {
  var is_open = false

  <button class="ghost" aria-label="Challenge a friend" on.click={@is_open = true}>
    <Icon name={icons.gift}/><span class="words">"Challenge a friend"</span>
  </button>
  if @is_open { <GiftDialog on.close={@is_open = false}/> }
}

view GiftDialog(on.close) {
  var page_address = "{window.location.origin}{window.location.pathname}"
  var notice = ""
  live link = "{@page_address}?drum={code.encode(session.drum.outline)}"
  live is_too_plain = Puzzle.from_friend(session.drum).target.is_matched_by(round_drum())

  action copy_link() {
    skip if running

    @notice = if await Clipboard.write(@link) {
      "Copied."
    } else {
      "Select the link, and copy it by hand."
    }
  }

  <Dialog aria-label="Challenge a friend" on.close={on.close()}>
    <h2>"Put your drum under the cloth"</h2>
    if @is_too_plain {
      <p>
        "It still sounds like the round drum that your friend will start with. Reshape it first."
      </p>
    } else {
      <p>
        "Whoever opens this link will hear your drum, and will see it only when they've matched it."
      </p>
      <input readonly aria-label="Link" value={@link}/>
    }
    <div class="row">
      <p role="status">{@notice}</p>
      <button class="end" on.click={on.close()}>"Close"</button>
      if not @is_too_plain {
        <button class="primary" autofocus on.click={copy_link()}>"Copy the link"</button>
      }
    </div>
  </Dialog>
}
