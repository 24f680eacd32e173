// Tonight's songs, which decide what needs a channel, beside the songs that are left out.
import icons { Icon }
import extra/sortable { Move, Sortable }
import ../rules/outline { Id, or_unnamed }
import ../rules/tour { Song, needed_by }
import ../rules/tour_edits { add_to_set, cut_from_set, reorder_set }
import ../state/state
import ./picker { instruments_of }
import ./player { hue_of }
import ./song_dialog { SongDialog }

type Editing = nothing | new_song | song(Song)

var editing = Editing.nothing

live is_locked = state.show.played is not none

pub view SetList() {
  live tonight = state.tour.set_of(state.show)
  live others = state.tour.songs.filter(song => not state.show.set_list.has(song.id))

  <section class="tonight">
    <h3>"Tonight’s set"</h3>
    if @tonight.is_empty() {
      <p class="empty">"With no songs in the set, nothing needs a channel."</p>
    } else if @is_locked {
      <FixedList songs={@tonight}/>
    } else {
      <Sortable
        items={@tonight}
        id={song => song.id}
        name={song => or_unnamed(song.title)}
        label="Tonight’s set"
        on.move={reorder(value)}
      >
        view row(song) { <SongRow song={song}/> }
      </Sortable>
    }
  </section>
  <section class="others">
    <h3>"Other songs"</h3>
    if @others.is_empty() {
      <p class="muted">"There are none."</p>
    } else {
      <FixedList songs={@others}/>
    }
    <button class="add" on.click={@editing = :new_song}>
      <Icon name={icons.plus}/>"Add a song"
    </button>
  </section>
  match @editing {
    :nothing => {}
    :new_song => <SongDialog key="new" song={none} on.close={@editing = :nothing}/>
    :song(song) => <SongDialog key={song.id} song={song} on.close={@editing = :nothing}/>
  }
}

view FixedList(songs: List<Song>) {
  <ul>
    for song in songs { <li><SongRow song={song}/></li> }
  </ul>
}

view SongRow(song: Song) {
  live title = or_unnamed(song.title)
  live is_in_set = state.show.set_list.has(song.id)
  live verb = if @is_in_set { "Cut" } else { "Play" }

  <div class="song">
    <div class="words"><b>{@title}</b><Instruments song={song} is_in_set={@is_in_set}/></div>
    <button class="ghost icon" aria-label="Edit {@title}" on.click={@editing = :song(song)}>
      <Icon name={icons.pencil}/>
    </button>
    <button
      id="song-{song.id}"
      class="small"
      aria-label="{@verb} {@title}"
      disabled={@is_locked}
      on.click={if @is_in_set { cut_song(song.id) } else { play(song.id) }}
    >
      {@verb}
    </button>
  </div>
}

// A song's instruments, and which of them no other song of the set needs.
view Instruments(song: Song, is_in_set: Bool) {
  live played = instruments_of(state.band).filter(((id, _)) => song.instruments.has(id))
  live needed_anyway = needed_by(state.tour.songs, state.show.set_list.filter(id => id != song.id))
  live extra = @played.filter(((id, _)) => not @needed_anyway.has(id))

  <span class="instruments">
    for (id, name) in @played key id {
      <span data-hue={hue_of(state.band.player_of(id))}>{or_unnamed(name)}</span>
    }
  </span>
  if @played.is_empty() {
    <small>"It has no instruments yet."</small>
  } else if not @extra.is_empty() {
    <small>
      if is_in_set { "The only song tonight with " } else { "It would add " }
      "{@extra.map(((_, name)) => or_unnamed(name)).join(", ")}."
    </small>
  }
}

// A song's button is drawn anew when it changes lists, so the focus is sent after it. A shortfall
// can also cut a song while the lists aren't on the page.
fn follow_song(song: Id) {
  if not Window.find(".song button[id]", "id").is_empty() { Window.focus("song-{song}") }
}

pub fn cut_song(song: Id) {
  show = state.show.id
  state.change(tour => cut_from_set(edit tour, show, song))
  follow_song(song)
}

fn play(song: Id) {
  show = state.show.id
  state.change(tour => add_to_set(edit tour, show, song))
  follow_song(song)
}

fn reorder(move: Move<Id>) {
  show = state.show.id
  state.change(tour => reorder_set(edit tour, show, move))
}
