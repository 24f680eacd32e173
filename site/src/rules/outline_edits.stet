// Changes to the outline. One that names a branch which has gone, as it may have in another tab,
// does nothing.
import ./outline { Branch, Content, Fallback, Id, Input, Inputs, Score, max_levels }
import ./tour { Tour }

// Returns the new group's id, or none if it would be too deep to hold an instrument.
pub fn add_group(edit tour: Tour, parent: Id) -> Id? {
  if not has_room(tour.band, parent, 2) { return none }
  add_branch(edit tour, parent, :group([]))
}

// A new instrument starts out in every song, since a spare channel is safer than a missing one.
pub fn add_instrument(edit tour: Tour, parent: Id) -> Id? {
  if not has_room(tour.band, parent, 1) { return none }
  id = add_branch(edit tour, parent, :instrument([Input { name: "" }]))
  for edit song in tour.songs { song.instruments.push(id) }
  id
}

fn add_branch(edit tour: Tour, parent: Id, content: Content) -> Id {
  id = tour.new_id()
  insert(edit tour.band, parent, Branch { id, name: "", content }, none)
  id
}

// Puts an instrument in just these songs.
pub fn set_songs(edit tour: Tour, instrument: Id, songs: [Id]) {
  if not tour.band.has_instrument(instrument) { return }
  for edit song in tour.songs {
    song.instruments.retain(id => id != instrument)
    if songs.has(song.id) { song.instruments.push(instrument) }
  }
}

// Whether `parent` is a group that can take this many more levels.
pub fn has_room(branch: Branch, parent: Id, levels: Int) -> Bool {
  if branch.id == parent { return branch.is_group() and levels < max_levels }
  branch.children().any(child => has_room(child, parent, levels + 1))
}

// The band itself can't be removed.
pub fn remove_branch(edit tour: Tour, id: Id) {
  detach(edit tour.band, id)
  remaining = tour.band.instruments().map(it => it.id)
  for edit song in tour.songs { song.instruments.retain(it => remaining.has(it)) }
}

// Puts a branch into `parent`, ahead of the child `before` or else last. Returns false, and changes
// nothing, if that's inside the branch itself or too deep.
pub fn move_branch(edit tour: Tour, id: Id, parent: Id, before: Id?) -> Bool {
  moved = copy (tour.band.find(id) else return false)
  if moved.find(parent) is not none or not has_room(tour.band, parent, moved.levels()) {
    return false
  }

  detach(edit tour.band, id)
  insert(edit tour.band, parent, moved, before)
  true
}

fn insert(edit band: Branch, parent: Id, child: Branch, before: Id?) {
  band.change_at(parent, branch => {
    :group(children) = edit branch.content else return
    children.insert(children.find_where(it => it.id == before) else children.size, child)
  })
}

fn detach(edit branch: Branch, id: Id) {
  :group(children) = edit branch.content else return
  children.retain(child => child.id != id)
  for edit child in children { detach(edit child, id) }
}

// An instrument that's just one input of the same name keeps the two alike.
pub fn rename(edit branch: Branch, name: Str) {
  if edit branch.content is :instrument(inputs) and branch.fallbacks.is_empty() {
    if inputs.size == 1 and inputs[0].name == branch.name { inputs[0].name = name }
  }

  branch.name = name
}

// Adds a first draft of a fallback that's one step simpler, and more painful, than the last.
pub fn add_fallback(edit branch: Branch) {
  last: read Fallback? = branch.fallbacks.last()
  sacrifice = Score.of((last?.sacrifice else 0) + 5) else 100
  inputs: Inputs = match (last, branch.content) {
    (some(fallback), _) => one_fewer(fallback.inputs)
    (none, :instrument(own)) => one_fewer(own)
    (none, :group(_)) => [
      Input { name: "Shared mic", hears: branch.instruments().map(it => it.id) },
    ]
  }

  branch.fallbacks.push(Fallback { name: "", sacrifice, inputs })
}

fn one_fewer(inputs: Inputs) -> Inputs { inputs[..max(1, inputs.size - 1)] }

// Changes the inputs of a fallback, or the instrument's own if that's none. A change that would
// leave none is refused.
pub fn change_inputs(edit branch: Branch, fallback: Size?, make_change: fn(edit List<Input>)) {
  var inputs: List<Input> = branch.inputs_of(fallback) else return
  make_change(edit inputs)
  if inputs.is_empty() { return }

  if fallback is some(index) {
    branch.fallbacks[index].inputs = inputs
  } else {
    branch.content = :instrument(inputs)
  }
}
