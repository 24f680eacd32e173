// Writes a new song, or changes one. Nothing is saved until the form is sent.
import widgets/dialog { AlertDialog }
import widgets/toasts
import ../rules/outline { Id, or_unnamed }
import ../rules/tour { Song }
import ../rules/tour_edits { add_song, remove_song, rewrite_song }
import ../state/state
import ../state/tonight
import ./picker { Picker, instruments_of }

// `song` is as it was when the dialog opened, whatever another tab has done since.
pub view SongDialog(song: Song?, on.close) {
  var title: Text = song?.title else ""

  // A new song starts with what's on stage already, so it costs nothing until it's changed.
  var instruments: List<Id> = song?.instruments else tonight.needed
  var unpicked = ""
  var is_refused = false

  fn save() {
    if not @unpicked.is_blank() {
      @is_refused = true
      Window.focus("song-instruments")
      return
    }

    (name, chosen, show) = (copy @title.trim(), copy @instruments, state.show.id)
    if song is some(seen) {
      state.change(tour => rewrite_song(edit tour, seen, name, chosen))
    } else {
      _ = state.add(tour => add_song(edit tour, show, name, chosen))
    }

    on.close()
  }

  fn delete(id: Id) {
    state.change(tour => remove_song(edit tour, id))
    toasts.show("Deleted {or_unnamed(song?.title else "")} from every set. Undo brings it back.")
    on.close()
  }

  <AlertDialog aria-label="Song" on.close={on.close()}>
    <form on.submit={save()}>
      <h2>
        if song is none { "New song" } else { "Edit song" }
      </h2>
      <label>"Title" <input autofocus autocomplete="off" value={edit @title}/></label>
      <div class="field">
        <span>"Instruments"</span>
        // It's above the field, since the field's list would cover it below.
        if @is_refused {
          <div class="danger" role="alert">
            "Pick the instrument from the list, or clear the text, before you save."
          </div>
        }
        <Picker
          id="song-instruments"
          label="Instruments"
          aria-invalid={@is_refused}
          choices={instruments_of(state.band)}
          chosen={@instruments}
          on.change={@instruments = value}
          on.search={(@unpicked, @is_refused) = (value, false)}
        />
      </div>
      <footer>
        if song is some(it) {
          <button type="button" class="ghost danger apart" on.click={delete(it.id)}>
            "Delete song"
          </button>
        }
        <button type="button" on.click={on.close()}>"Cancel"</button>
        <button class="primary" disabled={@title.is_blank()}>"Save"</button>
      </footer>
    </form>
  </AlertDialog>
}
