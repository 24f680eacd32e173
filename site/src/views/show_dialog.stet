// Books a new show, or changes one. Nothing is saved until the form is sent.
import locale
import time
import widgets/dialog { AlertDialog }
import widgets/toasts
import ../rules/outline { Id, or_unnamed }
import ../rules/patch { Desk, DeskSize, largest_desk }
import ../rules/tour { Show }
import ../rules/tour_edits { add_show, rebook_show, remove_played_show, remove_show }
import ../state/state

// `show` is as it was when the dialog opened, whatever another tab has done since.
pub view ShowDialog(show: Show?, on.close) {
  var venue: Text = show?.venue else ""
  var date: time.Date? = if show is some(it) { it.date } else { day_after_the_tour() }
  var size: DeskSize? = state.show.desk.size

  fn save() {
    (name, day, channels) = (copy @venue.trim(), @date else return, @size else return)
    if show is some(seen) {
      state.change(tour => rebook_show(edit tour, seen, name, day))
    } else {
      added = state.add(tour => add_show(edit tour, name, day, Desk { size: channels }))
      if added is some(id) { state.choose_show(id) }
    }

    on.close()
  }

  action delete(id: Id) {
    skip if running

    // Another tab may have marked it as played since the dialog opened.
    state.read_again()
    if state.tour.shows.first_where(it => it.id == id and it.played is not none) is some(played) {
      if not await may_lose_list("Delete", played) { return }
      state.change(tour => remove_played_show(edit tour, id))
    } else {
      state.change(tour => remove_show(edit tour, id))
    }

    toasts.show("Deleted {or_unnamed(show?.venue else "")}. Undo brings it back.")
    await on.close()
  }

  <AlertDialog aria-label="Show" on.close={on.close()}>
    <form on.submit={save()}>
      <h2>
        if show is none { "New show" } else { "Edit show" }
      </h2>
      <label>"Venue" <input autofocus autocomplete="off" value={edit @venue}/></label>
      <label>"Date" <input type="date" required value={edit @date}/></label>
      if show is none {
        <label>
          "Channels on its desk"
          <input type="number" required min="1" max={largest_desk} value={edit @size}/>
        </label>
        <p class="muted">
          "It starts with the set list of the show before it, and keeps channels if that one does."
        </p>
      }
      <footer>
        if show is some(it) and state.tour.shows.size > 1 {
          <button type="button" class="ghost danger apart" on.click={delete(it.id)}>
            "Delete show"
          </button>
        }
        <button type="button" on.click={on.close()}>"Cancel"</button>
        <button class="primary" disabled={@venue.is_blank()}>"Save"</button>
      </footer>
    </form>
  </AlertDialog>
}

// The question has the date too, since a tour may come back to a venue.
pub fn may_lose_list(verb: Str, show: Show) -> Bool {
  date = locale.date(show.date, style: :long)
  await dialog.confirm(
    "{verb} {or_unnamed(show.venue)}?",
    detail: "Its kept input list will be lost. That’s the record of what was patched on {date}.",
    accept: verb,
    is_destructive: true,
  )
}

fn day_after_the_tour() -> time.Date? { (try state.tour.shows.last()).date.plus_days(1) }
