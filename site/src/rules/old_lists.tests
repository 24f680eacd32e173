import ../sample/band { bass, lap_steel, trumpet }
import ../sample/sample { sample_tour }
import ./changes { changes }
import ./helpers { labels_at, old_sample, sheet_at }
import ./looking_back { previous_sheet, verdict_on }
import ./outline { Input }
import ./outline_edits { remove_branch, rename }
import ./pin_status { statuses }
import ./saving { read_tour, write_tour }
import ./sheet { Sheet }
import ./tour_edits { mark_played }
import ./verdict { has_changed_since }
import ./wording { changes_text }

// Saves the tour with the played lists as they used to be kept, and opens it.
fn reopened_as_old(take tour: Tour) -> Tour {
  for edit show in tour.shows { show.played = show.played.map(sheet => sheet.as_printed()) }
  read_tour(write_tour(tour)) else panic("it's well formed")
}

// The Old Granary has been played, and The Ferry Inn has the same desk and set.
fn same_show_twice() -> Tour {
  var tour = sample_tour()
  tour.shows[2].desk = tour.shows[1].desk
  tour.shows[2].set_list = tour.shows[1].set_list
  mark_played(edit tour, tour.shows[1].id)
  tour
}

fn changes_at_the_ferry(tour: Tour) -> Text {
  (_, previous) = previous_sheet(tour, tour.shows[2].id) else panic("an earlier show fits")
  :fits(sheet) = verdict_on(tour, tour.shows[2]) else panic("it fits")
  changes_text(changes(previous, sheet))
}

// Nothing can give an old list back the outline's order, if it didn't keep that.
fn without_order(take tour: Tour) -> Tour {
  for edit show in tour.shows {
    show.played = show.played.map(it => Sheet { ..it, order: [] })
  }

  tour
}

test "old played lists get back their instruments, however far they were folded" {
  expect read_tour(old_sample) == without_order(sample_tour())
  for size in 10..=32 {
    var tour = sample_tour()
    tour.shows[1].desk.size = size
    mark_played(edit tour, tour.shows[1].id)
    expect tour.shows[1].played is not none and reopened_as_old(tour) == without_order(tour)
  }
}

test "an instrument can be renamed once an old list has been opened" {
  var tour = reopened_as_old(same_show_twice())
  tour.band.change_at(lap_steel, it => it.name = "Pedal steel")
  tour.band.change_at(trumpet, it => rename(edit it, "Cornet"))
  saved = read_tour(write_tour(tour)) else panic("it's well formed")
  expect changes_at_the_ferry(saved) == "Nothing changes.\n"
}

test "an input is listed if an old list names an instrument that the outline doesn't" {
  var tour = same_show_twice()
  tour.band.change_at(lap_steel, it => it.name = "Pedal steel")
  expect changes_at_the_ferry(reopened_as_old(tour))
    == "Instruments:\n- Lead amp (SM57, Ines) on 7, now for Lead guitar, Pedal steel\n"
}

test "an input is listed if an old list could mean either of two instruments" {
  var tour = same_show_twice()
  tour.band.change_at(bass, it => it.fallbacks[0].inputs = [
    Input { name: "Bass synth", mic: "DI" },
  ])
  text = changes_at_the_ferry(reopened_as_old(tour))
  expect text.ends_with("Instruments:\n- Bass synth (DI, Dev) on 6, now for Bass synth\n")
}

test "two old lists agree on instruments that have left the outline" {
  var tour = same_show_twice()
  mark_played(edit tour, tour.shows[2].id)
  for id in [lap_steel, trumpet] { remove_branch(edit tour, id) }
  expect changes_at_the_ferry(reopened_as_old(tour)) == "Nothing changes.\n"
}

test "an old list's input is told from others of its name by its mic and its player" {
  var tour = same_show_twice()
  tour.band.change_at(bass, it => it.fallbacks[0].inputs = [
    Input { name: "Bass synth", mic: "D112" },
  ])
  tour.band.change_at(trumpet, it => it.content =
    :instrument([Input { name: "Bass synth", mic: "DI" }]))
  expect reopened_as_old(tour).shows[1].played?.feeds[5] == tour.shows[1].played?.feeds[5]
}

// The tour of `keys_tour(false)` with Voice pinned to 2, as it was saved before every list had its
// order, and every pin its instruments to rule out.
const old_keys: Str = embed "golden/keys_without_order.json"

test "an old pin is still met, and an old list with no order gives its homes by channel" {
  tour = read_tour(old_keys) else panic("it opens")
  expect labels_at(tour, tour.shows[0].id) == "Keys L, Keys R, Keys (mono)"
  expect not has_changed_since(tour, tour.shows[0])
  expect labels_at(tour, tour.shows[1].id) == "Keys, Voice, Bass"
  show = tour.shows[1]
  expect statuses(tour.band, show.pins, show.desk, sheet_at(tour, show.id)) is [pin]
    and pin.feed.name == "Voice"
    and pin.obstacle is none
}
