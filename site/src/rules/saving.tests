import time
import ../sample/band { bass, lap_steel, trumpet }
import ../sample/sample { sample_tour }
import ./changes { changes }
import ./helpers { group, instrument, labels_at, mono, old_sample, pin_from, sheet_at, two_shows }
import ./outline { Input }
import ./outline_edits { add_group, add_instrument, remove_branch, rename }
import ./pinning { statuses }
import ./sheet { Sheet }
import ./tour_edits { add_show, add_song, mark_played }
import ./wording { changes_text }

test "the sample tour reads back as it was saved" {
  expect read_tour(write_tour(sample_tour())) == sample_tour()
}

test "any band reads back, with any name and date, at the outline's full depth" (
  seed: u32,
  name: Text,
  date: time.Date,
) {
  var tour = two_shows(seed, 4, 40)
  while tour.band.levels() < max_levels {
    id = tour.new_id() else panic("there are plenty")
    tour.band = group(id, name, [tour.band])
  }

  for edit show in tour.shows { (show.venue, show.date) = (name, date) }
  for id in tour.shows.map(show => show.id) { mark_played(edit tour, id) }
  expect read_tour(write_tour(tour)) == tour
}

test "text that isn't a tour isn't read" {
  saved = write_tour(sample_tour())
  expect read_tour(each("", "[]", "\{}", "[".repeat(5000))) is none
  expect read_tour(saved.replace(`"size":16`, `"size":0`)) is none
  expect read_tour(saved.replace(`"sacrifice":45`, `"sacrifice":-45`)) is none
}

test "a pin reads back if it's from 1 to 128, whatever the desk" {
  var tour = sample_tour()
  expect pin_from(edit tour, tour.shows[1].id, 1, 16) is none
  channel = each(-1, 0, 1, 128, 129)
  text = write_tour(tour).replace(`"channel":16`, "\"channel\":{channel}")
  expect read_tour(text)?.shows[1].pins[0].channel
    == if channel is 1 | 128 { some(channel) } else { none }
}

test "a dead channel reads back if it's from 1 to 128, whatever the desk" {
  var tour = sample_tour()
  tour.shows[1].desk.dead = 5
  dead = each("-1", "0", "1", "2.5", "128", "129")
  text = write_tour(tour).replace(`"dead":5`, "\"dead\":{dead}")
  expect read_tour(text).map(it => "{it.shows[1].desk.dead else 0}")
    == if dead is "1" | "128" { some("{dead}") } else { none }
}

type Damage =
  | shared_id
  | reused_id
  | no_group
  | too_deep
  | lost_song
  | song_twice
  | lost_instrument
  | unsorted
  | overfull
  | played_on_a_dead_channel
  | two_pins_on_one_channel

fn spoil(edit tour: Tour, damage: Damage) {
  match damage {
    :shared_id => tour.shows[1].id = tour.shows[0].id
    :reused_id => tour.next_id = tour.shows[4].id
    :no_group => {
      tour.band = instrument(0, "Band", [mono("Mic")])
      for edit song in tour.songs { song.instruments = [] }
    }
    :too_deep => for id in 90..93 { tour.band = group(id, "Wrapper", [tour.band]) }
    :lost_song => tour.shows[1].set_list.push(99)
    :song_twice => tour.shows[1].set_list.push(61)
    :lost_instrument => tour.songs[0].instruments.push(99)
    :unsorted => tour.shows.reverse()
    :overfull => tour.shows[0].desk.size = 31
    :played_on_a_dead_channel => tour.shows[0].desk.dead = 32
    :two_pins_on_one_channel => {
      for channel in [1, 2] { _ = pin_from(edit tour, tour.shows[1].id, channel, channel) }
      tour.shows[1].pins[1].channel = 1
    }
  }
}

test "a tour whose parts don't agree isn't read" (damage: Damage) {
  var tour = sample_tour()
  spoil(edit tour, damage)
  expect read_tour(write_tour(tour)) is none
}

test "an edit that would leave a tour unreadable fails" (damage: Damage) {
  var tour = sample_tour()
  expect change_checked(edit tour, it => it.new_id()) == 100
  expect change_checked(edit tour, it => spoil(edit it, damage)) fails Spoiled {}
}

// The list is built from whole pairs and stray sides. Two strays in a row may make a pair.
type Piece = gap | single | pair(is_pad: Bool) | left(is_pad: Bool) | right(is_pad: Bool)

test "a played list is read just when all its pairs are whole, on any channel" (
  pieces: List<Piece>,
) {
  var tour = sample_tour(), feeds = List<Feed?>()
  some(sheet) = edit tour.shows[0].played else panic("Albion Hall has been played")
  for piece in pieces[..min(6, pieces.size)] {
    channels: List<Int> = match piece {
      :gap => []
      :single => [1]
      :pair(is_pad) => if is_pad { [9, 10] } else { [7, 8] }
      :left(is_pad) => if is_pad { [9] } else { [7] }
      :right(is_pad) => if is_pad { [10] } else { [8] }
    }

    feeds += if piece is :gap { [none] } else { channels.map(it => copy sheet.feeds[it - 1]) }
  }

  sheet.feeds = feeds
  labels = feeds.map(it => it?.label() else "Empty").join(", ")
  strays = labels.replace("Overheads L, Overheads R", "").replace("Pad L, Pad R", "")
  expect (read_tour(write_tour(tour)) is none)
    == (strays.contains("Overheads") or strays.contains("Pad"))
}

fn read_with(next_id: Int) -> Tour? {
  read_tour(write_tour(Tour { ..two_shows(0, 4, 4), next_id }))
}

// It's found by trying, so that it owes nothing to the limit in the code.
fn largest_next_id() -> Int {
  var low = 2000, high = Int.max_value()
  while low < high {
    middle = high - (high - low) / 2
    if read_with(middle) is none { high = middle - 1 } else { low = middle }
  }

  low
}

const last_readable = largest_next_id()

type Addition = player | instrument | song | show

test "any tour that's read can be added to, and still reads back" (
  next_id: Int,
  spare: u8,
  additions: List<Addition>,
) {
  for start in [next_id, last_readable - spare % 4] {
    var tour = read_with(start) else continue
    (band, show) = (tour.band.id, copy tour.shows[0])
    for addition in additions {
      match addition {
        :player => _ = add_group(edit tour, band)
        :instrument => _ = add_instrument(edit tour, band)
        :song => _ = add_song(edit tour, show.id, "Song", [])
        :show => _ = add_show(edit tour, "Venue", show.date, show.desk)
      }
    }

    expect read_tour(write_tour(tour)) == tour
  }
}

// Saves the tour with the played lists as they used to be kept, and opens it.
fn reopened_as_old(take tour: Tour) -> Tour {
  for edit show in tour.shows { show.played = show.played.map(sheet => sheet.as_printed()) }
  read_tour(write_tour(tour)) else panic("it's well formed")
}

// The Old Granary has been played, and The Ferry Inn has the same desk and set.
fn same_show_twice() -> Tour {
  var tour = sample_tour()
  tour.shows[2].desk = tour.shows[1].desk
  tour.shows[2].set_list = tour.shows[1].set_list
  mark_played(edit tour, tour.shows[1].id)
  tour
}

fn changes_at_the_ferry(tour: Tour) -> Text {
  (_, previous) = tour.previous_sheet(tour.shows[2].id) else panic("an earlier show fits")
  :fits(sheet) = tour.verdict_on(tour.shows[2]) else panic("it fits")
  changes_text(changes(previous, sheet))
}

// Nothing can give an old list back the outline's order, if it didn't keep that.
fn without_order(take tour: Tour) -> Tour {
  for edit show in tour.shows {
    show.played = show.played.map(it => Sheet { ..it, order: [] })
  }

  tour
}

test "old played lists get back their instruments, however far they were folded" {
  expect read_tour(old_sample) == without_order(sample_tour())
  for size in 10..=32 {
    var tour = sample_tour()
    tour.shows[1].desk.size = size
    mark_played(edit tour, tour.shows[1].id)
    expect tour.shows[1].played is not none and reopened_as_old(tour) == without_order(tour)
  }
}

test "an instrument can be renamed once an old list has been opened" {
  var tour = reopened_as_old(same_show_twice())
  tour.band.change_at(lap_steel, it => it.name = "Pedal steel")
  tour.band.change_at(trumpet, it => rename(edit it, "Cornet"))
  saved = read_tour(write_tour(tour)) else panic("it's well formed")
  expect changes_at_the_ferry(saved) == "Nothing changes.\n"
}

test "an input is listed if an old list names an instrument that the outline doesn't" {
  var tour = same_show_twice()
  tour.band.change_at(lap_steel, it => it.name = "Pedal steel")
  expect changes_at_the_ferry(reopened_as_old(tour))
    == "Instruments:\n- Lead amp (SM57, Ines) on 7, now for Lead guitar, Pedal steel\n"
}

test "an input is listed if an old list could mean either of two instruments" {
  var tour = same_show_twice()
  tour.band.change_at(bass, it => it.fallbacks[0].inputs = [
    Input { name: "Bass synth", mic: "DI" },
  ])
  text = changes_at_the_ferry(reopened_as_old(tour))
  expect text.ends_with("Instruments:\n- Bass synth (DI, Dev) on 6, now for Bass synth\n")
}

test "two old lists agree on instruments that have left the outline" {
  var tour = same_show_twice()
  mark_played(edit tour, tour.shows[2].id)
  for id in [lap_steel, trumpet] { remove_branch(edit tour, id) }
  expect changes_at_the_ferry(reopened_as_old(tour)) == "Nothing changes.\n"
}

test "an old list's input is told from others of its name by its mic and its player" {
  var tour = same_show_twice()
  tour.band.change_at(bass, it => it.fallbacks[0].inputs = [
    Input { name: "Bass synth", mic: "D112" },
  ])
  tour.band.change_at(trumpet, it => it.content =
    :instrument([Input { name: "Bass synth", mic: "DI" }]))
  expect reopened_as_old(tour).shows[1].played?.feeds[5] == tour.shows[1].played?.feeds[5]
}

// The tour of `keys_tour(false)` with Voice pinned to 2, as it was saved before every list had its
// order, and every pin its instruments to rule out.
const old_keys: Str = embed "golden/keys_without_order.json"

test "an old pin is still met, and an old list with no order gives its homes by channel" {
  tour = read_tour(old_keys) else panic("it opens")
  expect labels_at(tour, tour.shows[0].id) == "Keys L, Keys R, Keys (mono)"
  expect not tour.has_changed_since(tour.shows[0])
  expect labels_at(tour, tour.shows[1].id) == "Keys, Voice, Bass"
  show = tour.shows[1]
  expect statuses(tour.band, show.pins, show.desk, sheet_at(tour, show.id)) is [pin]
    and pin.feed.name == "Voice"
    and pin.obstacle is none
}
