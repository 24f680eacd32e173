// Edits the branch that's chosen in the outline.
import icons { Icon }
import widgets/toasts
import ../rules/outline { Branch, Id, or_unnamed }
import ../rules/outline_edits {
  add_group, add_instrument, has_room, remove_branch, rename, shares_its_name,
}
import ../state/state
import ./picker { Picker }
import ./player { hue_of }
import ./setups { Setups }

table Role   | label: Str        | example: Str {
  band       | "Band name"       | "Your band"
  player     | "Player name"     | "Who’s playing?"
  group      | "Group name"      | "Keyboards, horns…"
  instrument | "Instrument name" | "Drum kit, lead vocal…"
}

fn role_of(branch: Branch) -> Role {
  if branch.id == state.band.id { return :band }
  if not branch.is_group() { return :instrument }
  if state.band.player_of(branch.id).id == branch.id { :player } else { :group }
}

pub view BranchEditor(branch: Branch) {
  // It's settled as the typing starts, since "Glockenspiel" passes through its input's "Glock".
  var renames_input = false

  live role = role_of(branch)

  <section
    id="editor"
    class="editor"
    aria-label="Branch"
    data-hue={hue_of(state.band.player_of(branch.id))}
  >
    <header>
      <label>
        {@role.label}
        <input
          id="branch-name"
          placeholder={@role.example}
          autocomplete="off"
          value={branch.name}
          on.focus={@renames_input = shares_its_name(branch)}
          on.input={set_name(value, @renames_input)}
        />
      </label>
      if @role != :band {
        <button
          class="ghost icon"
          aria-label="Delete {or_unnamed(branch.name)}"
          data-tip="Delete"
          on.click={delete()}
        >
          <Icon name={icons.trash_2}/>
        </button>
      }
    </header>
    match @role {
      :band => {}
      :player | :group => <AddButtons parent={branch.id}/>
      :instrument => <Songs instrument={branch.id}/>
    }
    if not branch.instruments().is_empty() { <Setups branch={branch}/> }
  </section>
}

view AddButtons(parent: Id) {
  <div class="row">
    <button
      disabled={not has_room(state.band, parent, 1)}
      on.click={start_naming(state.add(tour => add_instrument(edit tour, parent)))}
    >
      <Icon name={icons.mic}/>"Add an instrument"
    </button>
    <button
      disabled={not has_room(state.band, parent, 2)}
      on.click={start_naming(state.add(tour => add_group(edit tour, parent)))}
    >
      <Icon name={icons.folder_plus}/>"Add a group"
    </button>
  </div>
}

view Songs(instrument: Id) {
  live songs = state.tour.songs

  <div class="field">
    <span>"Played in"</span>
    <Picker
      label="Played in"
      choices={@songs.map(song => (song.id, song.title))}
      chosen={@songs.filter(song => song.instruments.has(instrument)).map(song => song.id)}
      on.change={set_songs(instrument, value)}
    />
  </div>
}

pub fn add_player() {
  start_naming(state.add(tour => add_group(edit tour, tour.band.id)))
}

fn start_naming(added: Id?) {
  state.choose_branch(added else return)
  Window.focus("branch-name")
}

fn set_name(name: Str, renames_input: Bool) {
  state.change_branch(
    branch => if renames_input { rename(edit branch, name) } else { branch.name = name },
    in_burst: "name",
  )
}

fn set_songs(instrument: Id, songs: [Id]) {
  state.change(tour => outline_edits.set_songs(edit tour, instrument, songs))
}

fn delete() {
  (id, name) = (state.branch.id, or_unnamed(state.branch.name))
  parent = state.band.parent_of(id) else return
  state.change(tour => remove_branch(edit tour, id))
  state.choose_branch(parent)
  toasts.show("Deleted {name}. Undo brings it back.")
}
