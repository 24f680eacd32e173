// Pins an input to a channel, changes its pin or unpins it.
import widgets/dialog { AlertDialog }
import ../rules/outline { Id }
import ../rules/same_input { Pick, spots_in_outline_order }
import ../rules/tour_edits { pin_input, unpin }
import ../rules/wording { details, reason }
import ../state/state
import ../state/tonight

// An input and the channel of any pin that it has, as they were when the dialog opened.
pub data Pinning { show: Id, input: Pick, pin: Int? }

pub view PinDialog(seen: Pinning, on.close) {
  var number = ""
  var refusal = ""

  live feed = seen.input.spot().feed

  fn save() {
    (show, input, typed) = (seen.show, copy seen.input, copy @number)
    if state.change(tour => pin_input(edit tour, show, input, typed)) is some(obstacle) {
      @refusal = "It can’t be pinned there. {reason(obstacle)}"
    } else {
      close()
    }
  }

  fn remove(channel: Int) {
    show = seen.show
    state.change(tour => unpin(edit tour, show, channel))
    close()
  }

  // The input may be on another row now, so the focus is sent after it.
  fn close() {
    if tonight.verdict is :fits(sheet) {
      inputs = spots_in_outline_order(sheet)
      if seen.input.find_in(inputs) is some(at) { Window.focus("pin-{inputs[at].channel}") }
    }

    on.close()
  }

  <AlertDialog aria-label="Pin" on.close={on.close()}>
    <form on.submit={save()}>
      <h2>"Pin {@feed.name} " <small class="muted">{details(@feed)}</small></h2>
      <p class="muted">
        "It’s on {seen.input.spot().channels()}"
        if seen.pin is some(channel) { ", and pinned to {channel}." } else { "." }
      </p>
      <label>
        if @feed.form is :left { "Left channel" } else { "Channel" }
        <input
          autofocus
          autocomplete="off"
          inputmode="numeric"
          aria-invalid={not @refusal.is_empty()}
          value={edit @number}
          on.input={@refusal = ""}
        />
      </label>
      if not @refusal.is_empty() { <p class="danger" role="alert">{@refusal}</p> }
      <footer>
        if seen.pin is some(channel) {
          <button type="button" class="ghost danger apart" on.click={remove(channel)}>
            "Unpin"
          </button>
        }
        <button type="button" on.click={on.close()}>"Cancel"</button>
        <button class="primary">"Pin"</button>
      </footer>
    </form>
  </AlertDialog>
}
