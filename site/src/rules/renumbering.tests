import ../sample/band { trumpet }
import ../sample/sample { sample_tour }
import ./helpers { changes_at, group, instrument, labels_at, mono, sheet_at, stereo, two_shows }
import ./outline { Id, Inputs }
import ./outline_edits { rename }
import ./patch { DeskSize }
import ./tour { Show, Tour }
import ./tour_edits { add_show, change_desk, keep_channels, mark_played, rebook_show, remove_show }
import ./wording { changes_text }

const granary = 72
const ferry = 73
const saltmarsh = 74

fn keep_on(edit tour: Tour, show: Id, size: DeskSize) {
  change_desk(edit tour, show, desk => desk.size = size)
  keep_channels(edit tour, show, true)
}

fn steps_under(heading: Str, tour: Tour, show: Id) -> List<Text> {
  text = changes_text(changes_at(tour, show)).cut_text("{heading}:\n").1 else ""
  lines = text.lines()
  lines[..(lines.find_where(it => not it.starts_with("- ")) else lines.size)].map(
    line => "{line[2..].cut_text(" (").0} {line.cut_text(") ").1 else ""}"
  )
}

test "a pair that needs a place takes it from the highest home that will do" {
  var tour = sample_tour()
  keep_on(edit tour, granary, 29)
  expect steps_under("Mono and stereo", tour, granary) == ["Pad 9–10 → 9, now mono"]
  expect steps_under("Move", tour, granary)
    == ["Ines vocal 18 → 10", "June vocal 31 → 12", "Vocal FX 29–30 → 17–18", "Harmonica 32 → 29"]

  change_desk(edit tour, granary, desk => desk.pairs_start_odd = false)
  expect steps_under("Move", tour, granary)
    == ["Rhythm amp 28 → 10", "June vocal 31 → 12", "Harmonica 32 → 17", "Vocal FX 29–30 → 28–29"]
}

const kept_granary = "Kick, Snare, Overhead, Ines vocal, Keys mix L, Keys mix R, Glock, Trumpet, Pad (mono), Theo vocal, Bass DI, Acoustic DI, Bass synth, Lead amp, Rhythm amp, June vocal"

test "channels are kept from the latest show that has a list" {
  var tour = sample_tour()
  keep_channels(edit tour, granary, true)
  expect labels_at(tour, granary) == kept_granary
  keep_on(edit tour, ferry, 6)
  expect tour.verdict_on(tour.shows[2]) == :short(2)
  keep_on(edit tour, saltmarsh, 16)
  expect labels_at(tour, saltmarsh) == kept_granary.replace("Glock", "Banjo")
  expect steps_under("Move", tour, saltmarsh).is_empty()
}

test "a later show follows when an earlier one is edited, redated or deleted" {
  var tour = sample_tour()
  tour.shows[2].set_list = tour.shows[1].set_list
  keep_on(edit tour, ferry, 16)
  expect labels_at(tour, ferry) == labels_at(sample_tour(), granary)
  match each("edit", "redate", "delete") {
    "edit" => keep_channels(edit tour, granary, true)
    "redate" => rebook_show(edit tour, copy tour.shows[1], "Later", tour.shows[4].date)
    else => remove_show(edit tour, granary)
  }

  expect labels_at(tour, ferry) == kept_granary
}

test "a home follows an input through its instrument's rename" {
  var tour = sample_tour()
  keep_on(edit tour, granary, 32)
  tour.band.change_at(trumpet, it => rename(edit it, "Cornet"))
  expect sheet_at(tour, granary).feeds[23]?.name == "Cornet"
  expect sheet_at(tour, granary).feeds[16] is none
}

test "a played list keeps its numbers, and hasn't changed just because an earlier one has" {
  var tour = sample_tour()
  keep_on(edit tour, ferry, 16)
  labels = labels_at(tour, ferry)
  mark_played(edit tour, ferry)
  keep_channels(edit tour, granary, true)
  keep_channels(edit tour, ferry, false)
  expect labels_at(tour, ferry) == labels and tour.shows[2].keeps_channels
  expect not tour.has_changed_since(tour.shows[2])
  tour.band.change_at(trumpet, it => rename(edit it, "Cornet"))
  expect tour.has_changed_since(tour.shows[2])
}

test "a new show takes the switch from the show that gives it its set list" {
  var tour = sample_tour()
  keep_channels(edit tour, each(granary, ferry), true)
  _ = add_show(edit tour, "Late show", tour.shows[1].date, Desk { size: 8 })
  expect tour.shows[2].keeps_channels == tour.shows[1].keeps_channels
}

test "with no earlier list, the switch leaves every input on its usual channel" (
  seed: u32,
  pairs_start_odd: Bool,
) {
  for size in [3, 5, 8, 40] {
    var tour = two_shows(seed, size, size)
    tour.shows[0].desk.pairs_start_odd = pairs_start_odd
    :fits(usual) = tour.verdict_on(tour.shows[0]) else continue
    tour.shows[0].keeps_channels = true
    expect sheet_at(tour, tour.shows[0].id).feeds == usual.feeds
  }
}

// A random band's inputs have only three names, so many of them are alike.
test "an unchanged patch stays unchanged, even once the players have been reordered" (
  seed: u32,
  is_reordered: Bool,
) {
  for size in [3, 5, 8, 40] {
    var tour = two_shows(seed, size, size)
    tour.shows[1].set_list = tour.shows[0].set_list
    (first, second) = (tour.shows[0].id, tour.shows[1].id)
    mark_played(edit tour, first)
    played = tour.shows[0].played else continue
    if is_reordered and edit tour.band.content is :group(players) { players.reverse() }

    // Reordering may break a tie between two folds the other way.
    if changes_at(tour, second).any(it => it is not :moved(_, _)) and is_reordered { continue }
    keep_channels(edit tour, second, true)
    expect changes_at(tour, second).is_empty()
  }
}

test "a long run of shows that keep channels is planned, whether they fit or not" {
  set_time_limit(2m)
  var tour = two_shows(0, 1, 1)
  tour.band = group(0, "Duo", [instrument(1, "Rig", [mono("A"), mono("B")])])
  for edit song in tour.songs { song.instruments = [1] }
  tour.shows = List.filled_by(200, at => Show {
    ..tour.shows[0],
    id: 2000 + at,
    desk: Desk { size: if 100 < at < 199 { 1 } else { 2 } },
    keeps_channels: true,
  })

  expect labels_at(tour, 2199) == "A, B"
}
