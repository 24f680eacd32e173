// Changes to the outline. One that names a branch which has gone, as it may have in another tab,
// does nothing.
import ./outline {
  Branch, Content, Fallback, Id, Input, Inputs, Score, differs_only_at, fits_in, is_within,
  max_levels, times_used,
}
import ./tour { Tour }
import ./well_formed { holds_together }

// `rest` is `whole` with `part` taken out from somewhere under it, and is otherwise just the same.
spec fn is_cut_from(whole: Branch, part: Branch, rest: Branch) -> Bool {
  (whole.id, whole.name, whole.fallbacks) == (rest.id, rest.name, rest.fallbacks)
    and whole.content is :group(had)
    and rest.content is :group(left)
    and any at in 0..had.size {
      (had[at] == part and left == had[..at] + had[at + 1..])
        or (left.size == had.size
          and is_cut_from(had[at], part, left[at])
          and every other in 0..had.size { other == at or left[other] == had[other] })
    }
}

// The outline has gained this one blank branch, or is as it was if none was added.
spec fn has_gained(was: Branch, now: Branch, added: Id?, content: Content) -> Bool {
  id = added else return now == was
  is_cut_from(now, Branch { id, name: "", content }, was)
}

// Returns the new group's id, or none if it would be too deep to hold an instrument, or there's no
// id left for it.
pub fn add_group(edit tour: Tour, parent: Id) -> Id? {
  claim if holds_together(old tour) { holds_together(tour) }
  claim tour.shows == (old tour).shows
  claim has_gained((old tour).band, tour.band, result, :group([]))

  add_branch(edit tour, parent, :group([]), 2)
}

// A new instrument starts out in every song, since a spare channel is safer than a missing one.
pub fn add_instrument(edit tour: Tour, parent: Id) -> Id? {
  claim if holds_together(old tour) { holds_together(tour) }
  claim tour.shows == (old tour).shows
  claim has_gained((old tour).band, tour.band, result, :instrument([Input { name: "" }]))

  id = try add_branch(edit tour, parent, :instrument([Input { name: "" }]), 1)
  for edit song in tour.songs { song.instruments.push(id) }
  id
}

fn add_branch(edit tour: Tour, parent: Id, content: Content, levels: Int) -> Id? {
  if not has_room(tour.band, parent, levels) { return none }
  id = try tour.new_id()
  insert(edit tour.band, parent, Branch { id, name: "", content }, none, levels)
  id
}

// Puts an instrument in just these songs.
pub fn set_songs(edit tour: Tour, instrument: Id, songs: [Id]) {
  claim if holds_together(old tour) { holds_together(tour) }
  claim tour.shows == (old tour).shows
  claim tour.band == (old tour).band

  if not tour.band.has_instrument(instrument) { return }
  for edit song in tour.songs {
    song.instruments.retain(id => id != instrument)
    if songs.has(song.id) { song.instruments.push(instrument) }
  }
}

spec fn can_take(branch: Branch, parent: Id, levels: Int) -> Bool {
  branch.content is :group(children)
    and if branch.id == parent {
      levels < max_levels
    } else {
      any child in children { can_take(child, parent, levels + 1) }
    }
}

// Whether `parent` is a group that can take this many more levels.
pub fn has_room(branch: Branch, parent: Id, levels: Int) -> Bool {
  claim result == can_take(branch, parent, levels)

  if branch.id == parent { return branch.is_group() and levels < max_levels }
  branch.children().any(child => has_room(child, parent, levels + 1))
}

// The band itself can't be removed.
pub fn remove_branch(edit tour: Tour, id: Id) {
  claim if holds_together(old tour) { holds_together(tour) }
  claim tour.shows == (old tour).shows

  // Just that branch goes, with what's in it.
  claim if times_used((old tour).band, id) > Int((old tour).band.id == id) {
    any part: Branch {
      part.id == id and is_cut_from((old tour).band, part, tour.band)
    }
  } else {
    tour == old tour
  }

  // No song loses an instrument that's still in the outline, which would then get no channel.
  claim if holds_together(old tour) {
    every at, song in (old tour).songs {
      every it in song.instruments {
        tour.songs[at].instruments.has(it) == is_within(tour.band, it)
      }
    }
  }

  removed = detach(edit tour.band, id) else return
  for edit song in tour.songs {
    song.instruments.retain(it => not removed.has_instrument(it))
  }
}

// Puts a branch into `parent`, ahead of the child `before` or else last. Returns false, and changes
// nothing, if that's inside the branch itself or too deep.
pub fn move_branch(edit tour: Tour, id: Id, parent: Id, before: Id?) -> Bool {
  claim if holds_together(old tour) { holds_together(tour) }
  claim tour.shows == (old tour).shows
  claim every it: Id { times_used(tour.band, it) == times_used((old tour).band, it) }
  claim tour.songs == (old tour).songs
  claim if not result { tour == old tour }

  // The branch is as it was, and so is the outline without it.
  claim if result {
    any part: Branch, rest: Branch {
      part.id == id
        and is_cut_from((old tour).band, part, rest)
        and is_cut_from(tour.band, part, rest)
    }
  }

  var band = copy tour.band
  moved = detach(edit band, id) else return false
  levels = moved.levels()
  if not has_room(band, parent, levels) { return false }
  insert(edit band, parent, moved, before, levels)
  tour.band = band
  true
}

// `whole` has the ids and the instruments of `rest` and `part` together.
spec fn is_made_of(whole: Branch, rest: Branch, part: Branch) -> Bool {
  whole.id == rest.id and whole.is_group() and rest.is_group() and every id: Id {
    times_used(whole, id) == times_used(rest, id) + times_used(part, id)
      and is_within(whole, id) == (is_within(rest, id) or is_within(part, id))
  }
}

// It goes where `has_room` found room for that many levels.
fn insert(edit branch: Branch, parent: Id, take child: Branch, before: Id?, levels: Int) {
  proved require can_take(branch, parent, levels)
  claim is_made_of(branch, old branch, old child)
  claim is_cut_from(branch, old child, old branch)

  // `levels` is the child's own, and one more for each step that's been taken down from the band.
  claim every own in 1..=levels {
    if fits_in(old child, own) and fits_in(old branch, max_levels - levels + own) {
      fits_in(branch, max_levels - levels + own)
    }
  }

  :group(children) = edit branch.content else panic("only a group has room")
  if branch.id == parent {
    children.insert(children.find_where(it => it.id == before) else children.size, child)
  } else {
    at = children.find_where(it => has_room(it, parent, levels + 1)) else panic("one has room")
    insert(edit children[at], parent, child, before, levels + 1)
  }
}

// Takes a branch out from under this one, and returns it.
fn detach(edit branch: Branch, id: Id) -> Branch? {
  claim if result is some(part) {
    part.id == id and is_made_of(old branch, branch, part) and is_cut_from(old branch, part, branch)
  } else {
    branch == old branch and times_used(branch, id) == Int(branch.id == id)
  }

  claim every levels: Int {
    if fits_in(old branch, levels) { fits_in(branch, levels) }
  }

  :group(children) = edit branch.content else return none
  at = try children.find_where(child => child.find(id) is not none)
  if children[at].id == id { children.remove(at) } else { detach(edit children[at], id) }
}

// Changes a branch's name, fallbacks or inputs.
pub fn change_branch(edit tour: Tour, id: Id, make_change: fn(edit Branch)) {
  claim if holds_together(old tour) { holds_together(tour) }
  claim tour.shows == (old tour).shows
  claim differs_only_at(tour.band, (old tour).band, id)

  tour.band.change_at(id, make_change)
}

// Whether it's an instrument that's just one input, of the same name.
pub fn shares_its_name(branch: Branch) -> Bool {
  branch.content is :instrument([only]) and only.name == branch.name and branch.fallbacks.is_empty()
}

// An input that shares the instrument's name is renamed too.
pub fn rename(edit branch: Branch, name: Str) {
  if shares_its_name(branch) and edit branch.content is :instrument(inputs) {
    inputs[0].name = name
  }

  branch.name = name
}

// Adds a first draft of a fallback that's one step simpler, and more painful, than the last.
pub fn add_fallback(edit branch: Branch) {
  last: read Fallback? = branch.fallbacks.last()
  sacrifice = Score.of((last?.sacrifice else 0) + 5) else 100
  inputs: Inputs = match (last, branch.content) {
    (some(fallback), _) => one_fewer(fallback.inputs)
    (none, :instrument(own)) => one_fewer(own)
    (none, :group(_)) => [
      Input { name: "Shared mic", hears: branch.instruments().map(it => it.id) },
    ]
  }

  branch.fallbacks.push(Fallback { name: "", sacrifice, inputs })
}

fn one_fewer(inputs: Inputs) -> Inputs { inputs[..max(1, inputs.size - 1)] }

// Changes the inputs of a fallback, or the instrument's own if that's none. A change that would
// leave none is refused.
pub fn change_inputs(edit branch: Branch, fallback: Size?, make_change: fn(edit List<Input>)) {
  var inputs: List<Input> = branch.inputs_of(fallback) else return
  make_change(edit inputs)
  if inputs.is_empty() { return }

  if fallback is some(index) {
    branch.fallbacks[index].inputs = inputs
  } else {
    branch.content = :instrument(inputs)
  }
}
