// Lists tonight's pins that have no effect, and why.
import icons { Icon }
import ../rules/tour_edits
import ../rules/wording { details, reason }
import ../state/state
import ../state/tonight

pub view UnmetPins() {
  live unmet = tonight.pins.filter(pin => pin.obstacle is not none)

  if @unmet.is_empty() { return }

  <section class="alert unmet screen-only" aria-label="Pins that aren’t met">
    <Icon name={icons.pin_off}/>
    <div>
      <strong>
        if @unmet.size == 1 { "A pin isn’t met." } else { "{@unmet.size} pins aren’t met." }
      </strong>
      <ul>
        for pin in @unmet {
          obstacle = pin.obstacle else continue
          <li>
            <span>
              <b>{pin.feed.name}</b>
              " {details(pin.feed)} pinned to {pin.channel}. {reason(obstacle)}"
            </span>
            <button
              id="unpin-{pin.channel}"
              class="small"
              aria-label="Unpin {pin.feed.name} from {pin.channel}"
              disabled={state.show.played is not none}
              on.click={unpin(pin.channel)}
            >
              "Unpin"
            </button>
          </li>
        }
      </ul>
    </div>
  </section>
}

// The button goes with its pin, so the focus is sent to another, or else back to the desk.
fn unpin(channel: Int) {
  show = state.show.id
  state.change(tour => tour_edits.unpin(edit tour, show, channel))
  next = tonight.pins.first_where(pin => pin.obstacle is not none)?.channel
  Window.focus(if next is some(other) { "unpin-{other}" } else { "channels" })
}
