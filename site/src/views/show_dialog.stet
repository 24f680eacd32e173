// Books a new show, or changes one. Nothing is saved until the form is sent.
import time
import widgets/dialog { AlertDialog }
import widgets/toasts
import ../rules/outline { Id, or_unnamed }
import ../rules/patch { Desk, DeskSize, largest_desk }
import ../rules/tour { Show }
import ../rules/tour_edits { add_show, rebook_show, remove_show }
import ../state

// `show` is as it was when the dialog opened, whatever another tab has done since.
pub view ShowDialog(show: Show?, on.close) {
  var venue: Text = show?.venue else ""
  var date: time.Date? = if show is some(it) { it.date } else { day_after_the_tour() }
  var size: DeskSize? = state.show.desk.size

  fn save() {
    (name, day, channels) = (copy @venue.trim(), @date else return, @size else return)
    if show is some(seen) {
      state.change(tour => rebook_show(edit tour, seen, name, day))
    } else {
      state.choose_show(state.change(tour => add_show(edit tour, name, day, Desk {
        size: channels,
      })))
    }

    on.close()
  }

  fn delete(id: Id) {
    toasts.show("Deleted {or_unnamed(show?.venue else "")}. Undo brings it back.")
    on.close()
    state.change(tour => remove_show(edit tour, id))
  }

  <AlertDialog aria-label="Show" on.close={on.close()}>
    <form on.submit={save()}>
      <h2>
        if show is none { "New show" } else { "Edit show" }
      </h2>
      <label>"Venue" <input autofocus autocomplete="off" value={edit @venue}/></label>
      <label>"Date" <input type="date" required value={edit @date}/></label>
      if show is none {
        <label>
          "Channels on its desk"
          <input type="number" required min="1" max={largest_desk} value={edit @size}/>
        </label>
        <p class="muted">"It starts with the set list of the show before it."</p>
      }
      <footer>
        if show is some(it) and state.tour.shows.size > 1 {
          <button type="button" class="ghost danger apart" on.click={delete(it.id)}>
            "Delete show"
          </button>
        }
        <button type="button" on.click={on.close()}>"Cancel"</button>
        <button class="primary" disabled={@venue.is_blank()}>"Save"</button>
      </footer>
    </form>
  </AlertDialog>
}

fn day_after_the_tour() -> time.Date? { (try state.tour.shows.last()).date.plus_days(1) }
