// Short ways to write an outline in a test, and a maker of random ones.
import random
import time
import ./changes { Change, changes }
import ./looking_back { previous_sheet, verdict_on }
import ./obstacles { Obstacle }
import ./outline { Branch, Fallback, Id, Input, Inputs, Score, Signal }
import ./same_input { Pick, spots_in_outline_order }
import ./tour_edits { mark_played, pin_input }
import ./patch { Desk, DeskSize }
import ./sheet { Sheet }
import ./tour { Show, Song, Tour }

// The ids of the sample's shows and songs.
pub const granary = 72
pub const ferry = 73
pub const saltmarsh = 74
pub const harbour_lights = 61
pub const static_bloom = 62
pub const porch_song = 63
pub const paper_boats = 64
pub const brass_weather = 66

// The sample as it was downloaded before sheets kept their instruments.
pub const old_sample: Str = embed "golden/sample_without_instruments.json"

pub fn mono(name: Str, hears: List<Id> = []) -> Input { Input { name, hears } }
pub fn stereo(name: Str, in_mono: Score) -> Input { Input { name, signal: :stereo(in_mono) } }

pub fn fallback(name: Str, sacrifice: Score, inputs: Inputs) -> Fallback {
  Fallback { name, sacrifice, inputs }
}

pub fn instrument(id: Id, name: Str, inputs: Inputs, fallbacks: List<Fallback> = []) -> Branch {
  Branch { id, name, content: :instrument(inputs), fallbacks }
}

pub fn group(id: Id, name: Str, children: List<Branch>, fallbacks: List<Fallback> = []) -> Branch {
  Branch { id, name, content: :group(children), fallbacks }
}

// Eight channels in full. The guitarist's one amp can stand in for the guitar, but not the banjo.
pub fn trio() -> Branch {
  drums = instrument(1, "Drums", [mono("Kick"), mono("Snare"), mono("Overhead")], fallbacks: [
    fallback("One mic", 10, [mono("Kit")]),
  ])
  keys = instrument(2, "Keys", [stereo("Piano", 6)])
  strings = group(
    3,
    "Strings",
    [instrument(4, "Guitar", [mono("Amp"), mono("Room")]), instrument(5, "Banjo", [mono("Banjo")])],
    fallbacks: [fallback("Just the amp", 3, [mono("Amp", hears: [4])])],
  )
  group(0, "Trio", [drums, keys, strings])
}

pub fn sheet_at(tour: Tour, id: Id) -> Sheet {
  show = tour.shows.first_where(it => it.id == id) else panic("it's booked")
  :fits(sheet) = verdict_on(tour, show) else panic("it fits")
  sheet
}

// What's on each of a show's channels, from number 1 on.
pub fn labels_at(tour: Tour, id: Id) -> Text {
  sheet_at(tour, id).feeds.map(it => it?.label() else "-").join(", ")
}

pub fn changes_at(tour: Tour, id: Id) -> List<Change> {
  (_, previous) = previous_sheet(tour, id) else panic("an earlier show fits")
  changes(previous, sheet_at(tour, id))
}

// Pins the input that's now on channel `from`.
pub fn pin_from(edit tour: Tour, show: Id, from: Int, to: Int) -> Obstacle? {
  inputs = spots_in_outline_order(sheet_at(tour, show))
  at = inputs.find_where(it => it.channel == from) else panic("an input starts there")
  pin_input(edit tour, show, Pick(inputs, at), "{to}")
}

// Lays down pairs from the low end, wherever they'll go.
pub fn places_for_pairs(desk: Desk) -> Int {
  var places = 0, is_half_laid = false
  for channel in 1..=desk.size {
    works = channel != desk.dead
    places += Int(works and is_half_laid)
    is_half_laid = works and not is_half_laid and (channel % 2 == 1 or not desk.pairs_start_odd)
  }

  places
}

// A random outline, and a random set of the ids in it. Each child's id adds a digit to its
// parent's.
pub fn random_night(seed: u32) -> (Branch, List<Id>) {
  var rng = random.new(seed)
  band = random_branch(edit rng, 1)
  (band, some_ids(edit rng, band))
}

// The shows of `tour_of`, and so of the tours that are made from it.
pub const first_show = 1003
pub const second_show = 1004

// Two shows on desks of these sizes. Each has a song of its own, for all the band's instruments.
pub fn tour_of(band: Branch, first: DeskSize, second: DeskSize) -> Tour {
  instruments = band.instruments().map(it => it.id)
  date = time.Date.of(2027, 3, 1) else panic("it's a day")
  Tour {
    band,
    songs: [
      Song { id: 1001, title: "Early", instruments },
      Song { id: 1002, title: "Late", instruments },
    ],
    shows: [
      Show { id: first_show, venue: "First", date, desk: Desk { size: first }, set_list: [1001] },
      Show {
        id: second_show,
        venue: "Second",
        date,
        desk: Desk { size: second },
        set_list: [1002],
      },
    ],
    next_id: 1005,
  }
}

// A random band's tour, with some of its instruments in each show.
pub fn two_shows(seed: u32, first: DeskSize, second: DeskSize) -> Tour {
  var rng = random.new(seed)
  var tour = tour_of(random_branch(edit rng, 1), first, second)
  for edit song in tour.songs { song.instruments = some_ids(edit rng, tour.band) }
  tour
}

// Theo's two keyboards have inputs of one name. The first show is played with the synth on 1–2, and
// the piano summed on 3. The second has June too, so the two share one mono input of that name.
pub fn keys_tour(first_keeps_channels: Bool) -> Tour {
  theo = group(
    1,
    "Theo",
    [instrument(2, "Piano", [stereo("Keys", 1)]), instrument(3, "Synth", [stereo("Keys", 5)])],
    fallbacks: [fallback("Shared", 5, [mono("Keys", hears: [2, 3])])],
  )
  june = group(4, "June", [
    instrument(5, "Voice", [mono("Voice")]),
    instrument(6, "Bass", [mono("Bass")]),
  ])

  var tour = tour_of(group(0, "Duo", [theo, june]), 3, 3)
  tour.songs[0].instruments = [2, 3]
  (tour.shows[0].keeps_channels, tour.shows[1].keeps_channels) = (first_keeps_channels, true)
  mark_played(edit tour, first_show)
  tour
}

fn random_branch(edit rng: random.Rng, id: Id) -> Branch {
  var branch = instrument(id, "Branch {id}", random_inputs(edit rng, none))
  if id == 1 or (id < 100 and rng.below(3) == 0) {
    var children = List<Branch>()
    for digit in 0..rng.below(4) { children.push(random_branch(edit rng, id * 10 + digit)) }
    branch.content = :group(children)
  }

  for _ in 0..rng.below(3) {
    inputs = random_inputs(edit rng, if branch.content is :group(_) { branch } else { none })
    branch.fallbacks.push(fallback("Fallback", 1 + rng.below(9), inputs))
  }

  branch
}

fn random_inputs(edit rng: random.Rng, heard: Branch?) -> Inputs {
  var inputs = List<Input>()
  for number in 0..=rng.below(3) {
    signals: List<Signal> = [:mono, :mono, :stereo(1 + rng.below(5)), :stereo_only]
    hears = if heard is some(branch) { some_ids(edit rng, branch) } else { [] }
    inputs.push(Input { name: "Input {number}", signal: signals[rng.below(4)], hears })
  }

  inputs
}

fn some_ids(edit rng: random.Rng, branch: Branch) -> List<Id> {
  :group(children) = branch.content else return if rng.below(4) > 0 { [branch.id] } else { [] }
  var ids = List<Id>()
  for child in children { ids += some_ids(edit rng, child) }
  ids
}
