// The field for the channel that doesn't work on tonight's desk.
import widgets/toasts
import ../rules/tour_edits { set_dead_channel }
import ../rules/wording { reason }
import ../state/state

// It's a text field, since a number field gives what it can't read as blank, which means none.
pub view DeadChannel() {
  <label class="dead-channel">
    "Dead channel"
    <input
      autocomplete="off"
      inputmode="numeric"
      placeholder="None"
      value={state.show.desk.dead.map(it => "{it}") else ""}
      disabled={state.show.played is not none}
      on.change={save(value)}
    />
  </label>
}

fn save(typed: Str) {
  show = state.show.id
  if state.change(tour => set_dead_channel(edit tour, show, typed)) is some(obstacle) {
    toasts.show("The dead channel wasn’t changed. {reason(obstacle)}", kind: :error)
  }
}
