// Tonight's songs, which decide what needs a channel, beside the songs that are left out.
import icons { Icon }
import extra/sortable { Move, Sortable }
import ../rules/outline { Id, or_unnamed }
import ../rules/tour { Song }
import ../rules/tour_edits { add_to_set }
import ../state
import ./player { hue_of }
import ./song_dialog { SongDialog }

type Editing = nothing | new_song | song(Song)

pub view SetList() {
  var editing = Editing.nothing

  live tonight = state.tour.set_of(state.show)
  live others = state.tour.songs.filter(song => not state.show.set_list.has(song.id))
  live is_locked = state.show.played is not none

  <section class="tonight">
    <h3>"Tonight’s set"</h3>
    if @tonight.is_empty() {
      <p class="empty">"With no songs in the set, nothing needs a channel."</p>
    }
    <Sortable
      items={@tonight}
      id={song => song.id}
      name={song => or_unnamed(song.title)}
      label="Tonight’s set"
      on.move={reorder(value)}
    >
      view row(song) {
        <SongRow song={song} on.edit={@editing = :song(song)}>
          <button
            class="small"
            aria-label="Cut {or_unnamed(song.title)}"
            disabled={@is_locked}
            on.click={cut_song(song.id)}
          >
            "Cut"
          </button>
        </SongRow>
      }
    </Sortable>
  </section>
  <section class="others">
    <h3>"Other songs"</h3>
    if @others.is_empty() { <p class="muted">"There are none."</p> }
    <ul>
      for song in @others {
        <li>
          <SongRow song={song} on.edit={@editing = :song(song)}>
            <button
              class="small"
              aria-label="Play {or_unnamed(song.title)}"
              disabled={@is_locked}
              on.click={play(song.id)}
            >
              "Play"
            </button>
          </SongRow>
        </li>
      }
    </ul>
    <button class="add" on.click={@editing = :new_song}>
      <Icon name={icons.plus}/>"Add a song"
    </button>
  </section>
  match @editing {
    :nothing => {}
    :new_song => <SongDialog key="new" song={none} on.close={@editing = :nothing}/>
    :song(song) => <SongDialog key={song.id} song={song} on.close={@editing = :nothing}/>
  }
}

view SongRow(song: Song, on.edit, children: view()) {
  live instruments = state.band.instruments()
    .filter(it => song.instruments.has(it.id))
    .map(it => (it.id, or_unnamed(it.name)))
  live needed_anyway = state.tour.needed(state.show.set_list.filter(id => id != song.id))
  live extra = @instruments.filter(((id, _)) => not @needed_anyway.has(id)).map(((_, name)) => name)

  <div class="song">
    <div class="words">
      <b>{or_unnamed(song.title)}</b>
      <span class="instruments">
        for (id, name) in @instruments key id {
          <span data-hue={hue_of(state.band.player_of(id))}>{name}</span>
        }
      </span>
      if @instruments.is_empty() {
        <small>"It has no instruments yet."</small>
      } else if not @extra.is_empty() {
        <small>
          if state.show.set_list.has(song.id) {
            "The only song tonight with "
          } else {
            "It would add "
          }
          "{@extra.join(", ")}."
        </small>
      }
    </div>
    <button class="ghost icon" aria-label="Edit {or_unnamed(song.title)}" on.click={on.edit()}>
      <Icon name={icons.pencil}/>
    </button>
    children()
  </div>
}

pub fn cut_song(song: Id) {
  state.change_show(show => show.set_list.retain(id => id != song))
}

fn play(song: Id) {
  show = state.show.id
  state.change(tour => add_to_set(edit tour, show, song))
}

fn reorder(move: Move<Id>) {
  state.change_show(show => move.apply(edit show.set_list, id => id))
}
