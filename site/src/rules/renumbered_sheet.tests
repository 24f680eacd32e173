import ../sample/band { trumpet }
import ../sample/sample { sample_tour }
import ./fold { Line }
import ./helpers {
  changes_at, fallback, ferry, granary, group, instrument, keys_tour, labels_at, mono, pin_from,
  saltmarsh, sheet_at, stereo, tour_of, two_shows,
}
import ./looking_back { verdict_on }
import ./outline { Branch, Id, Input, Inputs }
import ./outline_edits { change_inputs, rename }
import ./patch { Channel, DeskSize, patch }
import ./saving { read_tour, write_tour }
import ./show_plan { plan_for }
import ./tour { Show, Tour }
import ./tour_edits { add_show, change_desk, keep_channels, mark_played, rebook_show, remove_show }
import ./verdict { has_changed_since }
import ./wording { changes_text }

fn keep_on(edit tour: Tour, show: Id, size: DeskSize) {
  change_desk(edit tour, show, desk => desk.size = size)
  keep_channels(edit tour, show, true)
}

fn steps_under(heading: Str, tour: Tour, show: Id) -> List<Text> {
  text = changes_text(changes_at(tour, show)).cut_text("{heading}:\n").1 else ""
  lines = text.lines()
  lines[..(lines.find_where(it => not it.starts_with("- ")) else lines.size)].map(
    line => "{line[2..].cut_text(" (").0} {line.cut_text(") ").1 else ""}"
  )
}

test "a pair that needs a place takes it from the highest home that will do" {
  var tour = sample_tour()
  keep_on(edit tour, granary, 29)
  expect steps_under("Mono and stereo", tour, granary) == ["Pad 9–10 → 9, now mono"]
  expect steps_under("Move", tour, granary)
    == ["Ines vocal 18 → 10", "June vocal 31 → 12", "Vocal FX 29–30 → 17–18", "Harmonica 32 → 29"]

  change_desk(edit tour, granary, desk => desk.pairs_start_odd = false)
  expect steps_under("Move", tour, granary)
    == ["Rhythm amp 28 → 10", "June vocal 31 → 12", "Harmonica 32 → 17", "Vocal FX 29–30 → 28–29"]
}

const kept_granary = "Kick, Snare, Overhead, Ines vocal, Keys mix L, Keys mix R, Glock, Trumpet, Pad (mono), Theo vocal, Bass DI, Acoustic DI, Bass synth, Lead amp, Rhythm amp, June vocal"

test "channels are kept from the latest show that has a list" {
  var tour = sample_tour()
  keep_channels(edit tour, granary, true)
  expect labels_at(tour, granary) == kept_granary
  keep_on(edit tour, ferry, 6)
  expect verdict_on(tour, tour.shows[2]) == :short(2)
  keep_on(edit tour, saltmarsh, 16)
  expect labels_at(tour, saltmarsh) == kept_granary.replace("Glock", "Banjo")
  expect steps_under("Move", tour, saltmarsh).is_empty()
}

test "a later show follows when an earlier one is edited, redated or deleted" {
  var tour = sample_tour()
  tour.shows[2].set_list = tour.shows[1].set_list
  keep_on(edit tour, ferry, 16)
  expect labels_at(tour, ferry) == labels_at(sample_tour(), granary)
  match each("edit", "redate", "delete") {
    "edit" => keep_channels(edit tour, granary, true)
    "redate" => rebook_show(edit tour, copy tour.shows[1], "Later", tour.shows[4].date)
    else => remove_show(edit tour, granary)
  }

  expect labels_at(tour, ferry) == kept_granary
}

test "a home follows an input through its instrument's rename" {
  var tour = sample_tour()
  keep_on(edit tour, granary, 32)
  tour.band.change_at(trumpet, it => rename(edit it, "Cornet"))
  expect sheet_at(tour, granary).feeds[23]?.name == "Cornet"
  expect sheet_at(tour, granary).feeds[16] is none
}

test "a played list keeps its numbers, and hasn't changed just because an earlier one has" {
  var tour = sample_tour()
  keep_on(edit tour, ferry, 16)
  labels = labels_at(tour, ferry)
  mark_played(edit tour, ferry)
  keep_channels(edit tour, granary, true)
  keep_channels(edit tour, ferry, false)
  expect labels_at(tour, ferry) == labels and tour.shows[2].keeps_channels
  expect not has_changed_since(tour, tour.shows[2])
  tour.band.change_at(trumpet, it => rename(edit it, "Cornet"))
  expect has_changed_since(tour, tour.shows[2])
}

test "like inputs get their homes in the outline's order, though a pair went ahead of one" {
  tour = keys_tour(each(true, false))
  expect labels_at(tour, tour.shows[0].id) == "Keys L, Keys R, Keys (mono)"
  expect labels_at(tour, tour.shows[1].id) == "Voice, Bass, Keys"
}

test "a new show takes the switch from the show that gives it its set list" {
  var tour = sample_tour()
  keep_channels(edit tour, each(granary, ferry), true)
  _ = add_show(edit tour, "Late show", tour.shows[1].date, Desk { size: 8 })
  expect tour.shows[2].keeps_channels == tour.shows[1].keeps_channels
}

test "with no earlier list, the switch leaves every input on its usual channel" (
  seed: u32,
  pairs_start_odd: Bool,
) {
  for size in [3, 5, 8, 40] {
    var tour = two_shows(seed, size, size)
    tour.shows[0].desk.pairs_start_odd = pairs_start_odd
    :fits(usual) = verdict_on(tour, tour.shows[0]) else continue
    tour.shows[0].keeps_channels = true
    expect sheet_at(tour, tour.shows[0].id).feeds == usual.feeds
  }
}

// The plan's lines are in the outline's order, and owe nothing to the sheet.
test "every list gives its inputs in the outline's order, however it was numbered or kept" (
  seed: u32,
  keeps_channels: Bool,
  is_played: Bool,
) {
  for size in 1..=12 {
    var tour = two_shows(seed, 9, size)
    tell_apart(edit tour.band)
    tour.shows[1].keeps_channels = keeps_channels
    if verdict_on(tour, tour.shows[1]) is :short(_) { continue }
    if is_played { mark_played(edit tour, tour.shows[1].id) }
    saved = read_tour(write_tour(tour)) else panic("it's well formed")
    expect spots_in_outline_order(sheet_at(saved, tour.shows[1].id))
        .map(it => (it.feed.name, it.feed.mic))
      == plan_for(tour.band, tour.songs, tour.shows[1]).fold
        .lines()
        .map(it => (it.input.name, it.input.mic))
  }
}

// Gives each branch's inputs a mic of their own, so that no two inputs of a list are alike.
fn tell_apart(edit branch: Branch) {
  mic = "Mic {branch.id}"
  for fallback in [none] + List.filled_by(branch.fallbacks.size, at => Size.of(at)) {
    change_inputs(edit branch, fallback, inputs => for edit input in inputs { input.mic = mic })
  }

  :group(children) = edit branch.content else return
  for edit child in children { tell_apart(edit child) }
}

fn channel_of(line: Line, sheet: Sheet) -> Int? {
  sheet.feeds
    .find_where(it => it?.name == line.input.name and it?.mic == line.input.mic)
    .map(at => at + 1)
}

// The requests are taken from the plan and from the names on the lists, and not from the pairing.
test "a random show is numbered in the outline's order, by its pins and its homes" (
  seed: u32,
  keeps_channels: Bool,
  pairs_start_odd: Bool,
  wishes: List<(u8, u8)>,
) {
  for (first, second) in [(3, 8), (8, 5), (40, 12), (9, 9)] {
    var tour = two_shows(seed, first, second)
    tell_apart(edit tour.band)
    tour.shows[1].desk.pairs_start_odd = pairs_start_odd
    :fits(usual) = verdict_on(tour, tour.shows[1]) else continue
    id = tour.shows[1].id
    lines = plan_for(tour.band, tour.songs, tour.shows[1]).fold.lines()
    if lines.is_empty() { continue }

    keep_channels(edit tour, id, keeps_channels)
    homes = if keeps_channels and verdict_on(tour, tour.shows[0]) is :fits(last) {
      last
    } else {
      usual
    }

    var requests = lines.map(it => Request { is_pair: it.is_pair(), home: channel_of(it, homes) })
    for (input, channel) in wishes[..min(3, wishes.size)] {
      (at, to) = (input % lines.size, 1 + channel % second)
      from = channel_of(lines[at], sheet_at(tour, id)) else panic("it's on the list")
      if pin_from(edit tour, id, from, to) is none { requests[at].pin = to }
    }

    sheet = sheet_at(tour, id)
    expect lines.filter_map(it => channel_of(it, sheet)) == number(requests, tour.shows[1].desk)
  }
}

// A random band's inputs have only three names, so many of them are alike.
test "an unchanged patch stays unchanged, even once the players have been reordered" (
  seed: u32,
  is_reordered: Bool,
) {
  for size in [3, 5, 8, 40] {
    var tour = two_shows(seed, size, size)
    tour.shows[1].set_list = tour.shows[0].set_list
    (first, second) = (tour.shows[0].id, tour.shows[1].id)
    mark_played(edit tour, first)
    played = tour.shows[0].played else continue
    if is_reordered and edit tour.band.content is :group(players) { players.reverse() }

    // Reordering may break a tie between two folds the other way.
    if changes_at(tour, second).any(it => it is not :moved(_, _)) and is_reordered { continue }
    keep_channels(edit tour, second, true)
    expect changes_at(tour, second).is_empty()
  }
}

test "a long run of shows that keep channels is planned, whether they fit or not" {
  set_time_limit(2m)
  var tour = tour_of(group(0, "Duo", [instrument(1, "Rig", [mono("A"), mono("B")])]), 1, 1)
  tour.shows = List.filled_by(200, at => Show {
    ..tour.shows[0],
    id: 2000 + at,
    desk: Desk { size: if 100 < at < 199 { 1 } else { 2 } },
    keeps_channels: true,
  })

  expect labels_at(tour, 2199) == "A, B"
}

// Both shows have the one instrument, and the first has this desk.
fn rig_on(rig: Branch, desk: Desk) -> Text {
  var tour = tour_of(group(0, "Solo", [rig]), desk.size, desk.size)
  tour.shows[0].desk = desk
  if verdict_on(tour, tour.shows[0]) is :short(by) { return "{by} short" }
  labels_at(tour, tour.shows[0].id)
}

test "pairs that a dead channel leaves no place for are folded, at the least sacrifice" {
  pairs: Inputs = [stereo("A", 5), stereo("B", 6)]
  keys = instrument(1, "Keys", pairs)
  expect rig_on(keys, Desk { size: 5, dead: 5 }) == "A L, A R, B L, B R"
  expect rig_on(keys, Desk { size: 5, dead: 3 }) == "B L, B R, -, A (mono)"
  expect rig_on(keys, Desk { size: 5, dead: 3, pairs_start_odd: false }) == "A L, A R, -, B L, B R"
  expect rig_on(keys, Desk { size: 5, dead: 2, pairs_start_odd: false }) == "A (mono), -, B L, B R"

  // This takes no fewer channels, so only a dead one makes it worth its sacrifice.
  split = fallback("Split", 1, [stereo("A", 5), mono("C"), mono("D")])
  expect rig_on(instrument(1, "Keys", pairs, fallbacks: [split]), Desk { size: 5, dead: 3 })
    == "A L, A R, -, D, C"
}

test "a pair that can't be summed is short until two channels side by side work" {
  organ = instrument(1, "Organ", [Input { name: "A", signal: :stereo_only }])
  expect [1, 2, 3, 4].map(size => rig_on(organ, Desk { size, dead: 1 }))
    == ["3 short", "2 short", "1 short", "-, -, A L, A R"]
}

fn home_among(channels: [Channel], line: Line) -> Int? {
  channels.find_where(it => it == :single(line) or it == :left(line)).map(at => at + 1)
}

test "with a dead channel, homes are as if it worked, and nothing is put on it" (
  seed: u32,
  keeps_channels: Bool,
  pairs_start_odd: Bool,
  input: u8,
  pin: u8,
  dead: u8,
) {
  for size in [3, 5, 7, 9, 12] {
    var tour = two_shows(seed, 9, size)
    tell_apart(edit tour.band)
    (tour.shows[1].desk.pairs_start_odd, tour.shows[1].keeps_channels) =
      (pairs_start_odd, keeps_channels)
    id = tour.shows[1].id

    // The pin is made first, so it may be on the channel that dies.
    var pinned: Feed? = none
    if verdict_on(tour, tour.shows[1]) is :fits(sheet) and sheet.channels_used() > 0 {
      inputs = spots_in_outline_order(sheet)
      spot = inputs[input % inputs.size]
      if pin_from(edit tour, id, spot.channel, 1 + pin % size) is none { pinned = spot.feed }
    }

    tour.shows[1].desk.dead = 1 + dead % size
    :fits(sheet) = verdict_on(tour, tour.shows[1]) else continue
    expect (sheet.feeds.get(dead % size) else none) is none

    lines = plan_for(tour.band, tour.songs, tour.shows[1]).fold.lines()
    usual = patch(lines, Desk { size, pairs_start_odd })
    last = verdict_on(tour, tour.shows[0])
    requests = lines.map(it => Request {
      is_pair: it.is_pair(),
      pin: if pinned?.name == it.input.name and pinned?.mic == it.input.mic {
        1 + pin % size
      } else {
        none
      },
      home: if keeps_channels and last is :fits(kept) {
        channel_of(it, kept)
      } else {
        home_among(usual, it)
      },
    })

    expect lines.filter_map(it => channel_of(it, sheet)) == number(requests, tour.shows[1].desk)
  }
}

test "a dead channel that the desk hasn't got changes no list, and leaves a shortfall exact" (
  seed: u32,
  keeps_channels: Bool,
) {
  for size in 1..=9 {
    var tour = two_shows(seed, 9, size)
    tour.shows[1].keeps_channels = keeps_channels
    verdict = verdict_on(tour, tour.shows[1])
    for dead in size + 1..=size + 4 {
      show = Show { ..tour.shows[1], desk: Desk { size, dead } }
      if not (verdict is :short(by) and size + by >= dead) {
        expect verdict_on(tour, show) == verdict
        continue
      }

      :short(more) = verdict_on(tour, show) else panic("it was short already")
      expect verdict_on(tour, Show { ..show, desk: show.desk.resized(size + more) }) is :fits(_)
      expect verdict_on(tour, Show { ..show, desk: show.desk.resized(size + more - 1) })
        == :short(1)
    }
  }
}
