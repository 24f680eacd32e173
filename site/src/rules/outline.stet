// The band's outline: its players, their instruments, and the simpler setups that each can take.
part proofs/outline

// How deep the outline may go, counting the band itself. Deeper rows would have no room for a name.
pub const max_levels = 6

pub type Id = Int

// How much it hurts to give something up. It's never 0, so nothing is given up without need.
pub type Score = Int where 1 <= it <= 100, "Give a score from 1 to 100."

// A `stereo` pair may be summed to one channel, at the sacrifice that it names.
pub type Signal = mono | stereo(in_mono: Score) | stereo_only

// A microphone or a line. One that's in a group's fallback lists the instruments that it `hears`.
// An instrument's own inputs always hear that instrument, and list nothing.
pub data Input { name: Text, mic: Text = "", signal: Signal = :mono, hears: List<Id> = [] }

pub type Inputs = List<Input> where it.size >= 1, "needs at least one input"

// A simpler setup, which takes the place of everything in its branch.
pub data Fallback { name: Text, sacrifice: Score, inputs: Inputs }

// A group is the band, a player, or any part of a player's rig.
pub type Content = instrument(Inputs) | group(List<Branch>)

pub data Branch { id: Id, name: Text, content: Content, fallbacks: List<Fallback> = [] }

pub spec fn is_within(branch: Branch, instrument: Id) -> Bool {
  match branch.content {
    :instrument(_) => branch.id == instrument
    :group(children) => any child in children { is_within(child, instrument) }
  }
}

// This branch and all that are under it, in the outline's order.
pub spec fn branches_of(branch: Branch) -> [Branch] {
  match branch.content {
    :instrument(_) => [branch]
    :group(children) => [branch] + children.flat_map(child => branches_of(child))
  }
}

// How many branches have this id, from this one down.
pub spec fn times_used(branch: Branch, id: Id) -> Int {
  claim result >= Int(is_within(branch, id))

  Int(branch.id == id) + match branch.content {
    :instrument(_) => 0
    :group(children) => children.sum(child => times_used(child, id))
  }
}

pub spec fn has_distinct_ids(branch: Branch) -> Bool {
  every id: Id { times_used(branch, id) <= 1 }
}

pub spec fn fits_in(branch: Branch, levels: Int) -> Bool {
  levels >= 1 and match branch.content {
    :instrument(_) => true
    :group(children) => every child in children { fits_in(child, levels - 1) }
  }
}

pub fn Branch.has_instrument(self, id: Id) -> Bool {
  claim result == is_within(self, id)

  :group(children) = @content else return @id == id
  for child in children {
    if child.has_instrument(id) { return true }
  }

  false
}

pub fn Input.width(self) -> Int {
  if @signal is :mono { 1 } else { 2 }
}

// Whether this input, which belongs to the branch `owner`, carries the instrument's sound.
pub fn Input.picks_up(self, owner: Id, instrument: Id) -> Bool {
  owner == instrument or @hears.has(instrument)
}

pub fn Branch.with_fallback(self, name: Str, sacrifice: Score, inputs: Inputs) -> Branch {
  Branch { ..self, fallbacks: @fallbacks + [Fallback { name, sacrifice, inputs }] }
}

pub fn Branch.is_group(self) -> Bool { @content is :group(_) }

pub fn Branch.children(self) -> [Branch] {
  :group(children) = @content else return []
  children
}

// Returns the branch with this id, which may be this one.
pub fn Branch.find(self, id: Id) -> read Branch? {
  claim (result is none) == (times_used(self, id) == 0)
  claim if result is some(found) { found.id == id and branches_of(self).has(found) }

  if @id == id { return self }
  for child in @children() {
    if child.find(id) is some(found) { return found }
  }

  none
}

// The two have the same ids, the same instruments and as many levels.
pub spec fn has_same_frame(a: Branch, b: Branch) -> Bool {
  a.id == b.id
    and a.is_group() == b.is_group()
    and (every id: Id {
      times_used(a, id) == times_used(b, id) and is_within(a, id) == is_within(b, id)
    })
    and every levels: Int { fits_in(a, levels) == fits_in(b, levels) }
}

// The two are the same, apart from the name, fallbacks and inputs of the branch with this id.
pub spec fn differs_only_at(a: Branch, b: Branch, id: Id) -> Bool {
  if a.id == id { return b.id == id and a.children() == b.children() }
  (a.id, a.name, a.fallbacks) == (b.id, b.name, b.fallbacks) and match (a.content, b.content) {
    (:group(ours), :group(theirs)) => ours.size == theirs.size and every at in 0..ours.size {
      ours[at] == theirs[at] or differs_only_at(ours[at], theirs[at], id)
    }
    else => a.content == b.content
  }
}

// Changes a branch's name, fallbacks or inputs. Its id and its children stay as they are, whatever
// the closure does, since songs refer to them.
pub fn Branch.change_at(edit self, id: Id, make_change: fn(edit Branch)) {
  claim has_same_frame(self, old self)
  claim differs_only_at(self, old self, id)

  if @id == id {
    var changed = copy self
    make_change(edit changed)
    if not @is_group() and not changed.is_group() { @content = changed.content }
    (@name, @fallbacks) = (changed.name, changed.fallbacks)
    return
  }

  :group(children) = edit @content else return
  at = children.find_where(child => child.find(id) is not none) else return
  children[at].change_at(id, make_change)
}

// Returns the inputs of a fallback, or the instrument's own if that's none.
pub fn Branch.inputs_of(self, fallback: Size?) -> [Input]? {
  if fallback is some(index) { return (try @fallbacks.get(index)).inputs }
  :instrument(inputs) = @content else return none
  inputs
}

// Returns this branch and all that are under it, in the outline's order.
pub fn Branch.branches(self) -> List<read Branch> {
  claim result == branches_of(self)

  var found: List<read Branch> = [self]
  for done, child in @children() {
    invariant found == [self] + @children()[..done].flat_map(it => branches_of(it))

    found += child.branches()
  }

  found
}

pub fn Branch.instruments(self) -> List<read Branch> {
  claim every it in result { branches_of(self).has(it) and not it.is_group() }
  claim every id: Id {
    is_within(self, id) == any it in result { it.id == id }
  } by {
    instruments_are_listed(self, id)
  }

  @branches().filter(it => not it.is_group())
}

pub fn Branch.parent_of(self, id: Id) -> Id? {
  @branches().first_where(it => it.children().any(child => child.id == id))?.id
}

pub fn Branch.levels(self) -> Int {
  claim every levels: Int { fits_in(self, levels) == (result <= levels) }

  below = @children().map(child => child.levels())
  prove every at, child in @children() {
    fits_in(child, below[at])
      and every levels: Int { fits_in(child, levels) == (below[at] <= levels) }
  }

  1 + (below.max() else 0)
}

// A name can be blank while it's being typed, and may be left that way.
pub fn or_unnamed(name: Str) -> Text {
  if name.is_blank() { "Unnamed" } else { name.trim() }
}

// The band's children are its players. Their `number` counts from 1, and picks their color.
pub data Player { id: Id, number: Int, name: Text }

pub spec fn is_player_of(band: Branch, id: Id, player: Player) -> Bool {
  children = band.children()
  if player.number == 0 {
    player.id == band.id
      and player.name == or_unnamed(band.name)
      and every child in children { times_used(child, id) == 0 }
  } else {
    children.get(player.number - 1) is some(child)
      and player.id == child.id
      and player.name == or_unnamed(child.name)
      and times_used(child, id) > 0
  }
}

// Returns the player whose rig has this branch. The band itself is player 0.
pub fn Branch.player_of(self, id: Id) -> Player {
  claim is_player_of(self, id, result)

  for index, child in @children() {
    if child.find(id) is not none {
      return Player { id: child.id, number: index + 1, name: or_unnamed(child.name) }
    }
  }

  Player { id: @id, number: 0, name: or_unnamed(@name) }
}
