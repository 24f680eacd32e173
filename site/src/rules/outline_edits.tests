import ../sample/band { banjo, harmony, kit, lap_steel }
import ../sample/sample { sample_tour }
import ./helpers { group, instrument, mono, two_shows }
import ./tour { Song }
import ./well_formed { is_well_formed }

const ines = 3
const strings = 6

fn names_in(tour: Tour, id: Id) -> List<Text> {
  (tour.band.find(id) else panic("it's there")).children().map(child => child.name)
}

test "a new instrument is in every song, and a deleted one is in none" {
  var tour = sample_tour()
  id = add_instrument(edit tour, strings) else panic("there's room")
  expect tour.songs.all(song => song.instruments.has(id))
  remove_branch(edit tour, strings)
  expect names_in(tour, ines) == ["High harmony"]
  expect not tour.songs.any(song => song.instruments.has(id) or song.instruments.has(banjo))
}

test "a branch moves ahead of another, or to the end" {
  var tour = sample_tour()
  expect move_branch(edit tour, harmony, strings, lap_steel)
  expect move_branch(edit tour, banjo, ines, none)
  expect names_in(tour, strings) == ["Lead guitar", "High harmony", "Lap steel"]
  expect names_in(tour, ines) == ["Strings", "Banjo"]
}

test "a branch can't move into itself or into an instrument" {
  var tour = sample_tour()
  expect not move_branch(edit tour, ines, strings, none)
  expect not move_branch(edit tour, banjo, kit, none)
  expect not move_branch(edit tour, strings, strings, none)
  expect not move_branch(edit tour, tour.band.id, strings, none)
  expect tour == sample_tour()
}

test "a change to a branch can't take its id or its children" {
  var tour = sample_tour()
  change_branch(edit tour, strings, it => it = instrument(kit, "Fiddle", [mono("Fiddle")]))
  change_branch(edit tour, banjo, it => it.content = :group([]))
  expect names_in(tour, ines).has("Fiddle") and names_in(tour, strings).has("Banjo")
  expect tour.band.has_instrument(banjo) and is_well_formed(tour)
}

test "groups nest until only an instrument would fit" {
  var tour = sample_tour(), deepest = strings
  while add_group(edit tour, deepest) is some(id) { deepest = id }
  expect add_instrument(edit tour, deepest) is not none and tour.band.levels() == max_levels
  expect not move_branch(edit tour, 1, deepest, none)
}

test "an instrument's only input follows its name, unless it has its own" {
  var horn = instrument(1, "Horn", [mono("Horn")])
  rename(edit horn, "Sax")
  expect horn == instrument(1, "Sax", [mono("Sax")])

  var voice = instrument(1, "Voice", [mono("Vocal")])
  rename(edit voice, "Lead")
  expect voice == instrument(1, "Lead", [mono("Vocal")])
}

test "each new fallback has one input fewer, and a group's first hears everything" {
  var drums = instrument(1, "Drums", [mono("Kick"), mono("Snare"), mono("Tom")])
  for _ in 0..3 { add_fallback(edit drums) }
  expect drums.fallbacks.map(it => (it.inputs.size, it.sacrifice)) == [(2, 5), (1, 10), (1, 15)]

  var player = group(3, "Player", [drums, instrument(2, "Voice", [mono("Vocal")])])
  add_fallback(edit player)
  expect player.fallbacks[0].inputs == [mono("Shared mic", hears: [1, 2])]
}

// The outline as a flat list: each branch without its children, beside the ids of all above it.
fn rows_of(branch: Branch, above: List<Id> = []) -> List<(List<Id>, Branch)> {
  content: Content = if branch.is_group() { :group([]) } else { branch.content }
  below = branch.children().flat_map(child => rows_of(child, above: above + [branch.id]))
  [(copy above, Branch { ..branch, content })] + below
}

fn rows_outside(band: Branch, id: Id) -> List<(List<Id>, Branch)> {
  rows_of(band).filter(((above, branch)) => branch.id != id and not above.has(id))
}

test "deleting a branch removes just that and what's in it" (seed: u32) {
  tour = two_shows(seed, 8, 8)
  for id in tour.band.branches()[1..].map(it => it.id) + [-1] {
    var changed = copy tour
    remove_branch(edit changed, id)
    expect rows_of(changed.band) == rows_outside(tour.band, id)
    expect changed.songs == tour.songs.map(song => Song {
      ..song,
      instruments: song.instruments.filter(it => changed.band.has_instrument(it)),
    })
  }
}

test "adding or moving a branch leaves the rest of the outline as it was" (seed: u32, pick: u8) {
  tour = two_shows(seed, 8, 8)
  ids = tour.band.branches().map(it => it.id)
  moved = ids[pick % ids.size]
  for parent in ids {
    var changed = copy tour
    if move_branch(edit changed, moved, parent, none) {
      expect rows_outside(changed.band, moved) == rows_outside(tour.band, moved)
      expect changed.band.find(moved) == tour.band.find(moved)
      expect changed.band.parent_of(moved) == parent
    }

    changed = copy tour
    added = if pick % 2 == 0 {
      add_group(edit changed, parent)
    } else {
      add_instrument(edit changed, parent)
    }

    expect rows_outside(changed.band, added else -1) == rows_of(tour.band)
  }
}

// Each number picks one of the branches that are there at the time.
type Step =
  | add_group(u8)
  | add_instrument(u8)
  | remove(u8)
  | move(u8, u8, u8)
  | add_fallback(u8)
  | empty(u8)

test "no edits spoil a tour, and a move loses nothing" (steps: List<Step>) {
  var tour = sample_tour()
  for step in steps {
    ids = tour.band.branches().map(it => it.id)
    match step {
      :add_group(n) => _ = add_group(edit tour, ids[n % ids.size])
      :add_instrument(n) => _ = add_instrument(edit tour, ids[n % ids.size])
      :remove(n) => remove_branch(edit tour, ids[n % ids.size])
      :add_fallback(n) => tour.band.change_at(ids[n % ids.size], it => add_fallback(edit it))
      :empty(n) => tour.band.change_at(
        ids[n % ids.size],
        it => change_inputs(edit it, 0, inputs => inputs.clear()),
      )
      :move(a, b, c) => {
        _ = move_branch(edit tour, ids[a % ids.size], ids[b % ids.size], ids[c % ids.size])
        expect tour.band.branches().map(it => it.id).sorted() == ids.sorted()
      }
    }

    expect is_well_formed(tour)
  }
}
