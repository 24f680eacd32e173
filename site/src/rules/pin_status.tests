import random
import ../sample/band { trumpet }
import ../sample/sample { sample_tour }
import ./helpers {
  brass_weather, changes_at, first_show, granary, group, instrument, labels_at, mono, pin_from,
  second_show, sheet_at, stereo, tour_of, two_shows,
}
import ./looking_back { verdict_on }
import ./outline { Id, Inputs }
import ./outline_edits { rename }
import ./patch { DeskSize }
import ./same_input { old_channels, spots_in_outline_order }
import ./tour { Tour }
import ./tour_edits { add_to_set, change_desk, cut_from_set, keep_channels, mark_played, unpin }
import ./verdict { has_changed_since }
import ./wording { details, reason }

fn statuses_at(tour: Tour, id: Id) -> List<PinStatus> {
  show = tour.shows.first_where(it => it.id == id) else panic("it's booked")
  verdict = verdict_on(tour, show)
  statuses(tour.band, show.pins, show.desk, verdict.sheet())
}

fn unmet_at(tour: Tour, id: Id) -> List<Text> {
  statuses_at(tour, id).filter_map(
    it => it.obstacle.map(why => "{it.feed.name} {details(it.feed)} on {it.channel}: {reason(why)}")
  )
}

fn refusal(edit tour: Tour, show: Id, from: Int, to: Int) -> Text {
  pin_from(edit tour, show, from, to).map(it => reason(it)) else "It's accepted."
}

// A band of one player, who plays all these instruments at both shows.
fn solo(rigs: List<Inputs>, desk: Desk) -> Tour {
  instruments = List.filled_by(rigs.size, at => instrument(at + 2, "Rig {at}", rigs[at]))
  var tour = tour_of(group(0, "Solo", [group(1, "Ada", instruments)]), desk.size, desk.size)
  for edit show in tour.shows { show.desk = desk }
  tour
}

test "a new pin is refused with its reason, and changes nothing" {
  var tour = solo([[mono("A"), mono("B"), stereo("C", 1)]], Desk { size: 4 })
  expect pin_from(edit tour, first_show, 1, 2) is none
  before = copy tour
  expect labels_at(tour, first_show) == "B, A, C L, C R"
  for channel in [Int.min_value(), 0, 5, Int.max_value()] {
    expect refusal(edit tour, first_show, 1, channel)
      == "The desk’s channels are numbered from 1 to 4."
  }

  expect refusal(edit tour, first_show, 1, 2) == "A (Ada) already has a pin with that number."
  expect refusal(edit tour, first_show, 1, 3) == "It would leave no place for a stereo pair."
  expect refusal(edit tour, first_show, 3, 4)
    == "It’s a stereo pair, and pairs start on odd channels."

  // The pair would win the tie, but it mayn't push a pin that's met off its channel.
  expect refusal(edit tour, first_show, 3, 1) == "A (Ada) is pinned to 2."
  expect tour == before

  change_desk(edit tour, first_show, desk => desk.pairs_start_odd = false)
  expect refusal(edit tour, first_show, 3, 4)
    == "It’s a stereo pair, and can’t start on the desk’s last channel."
}

test "an input's own pin isn't in the way of its new one" {
  var tour = solo([[mono("A"), mono("B"), stereo("C", 1)]], Desk { size: 4 })
  for (from, to) in [(1, 2), (2, 2), (2, 4)] {
    expect pin_from(edit tour, first_show, from, to) is none
  }

  expect labels_at(tour, first_show) == "C L, C R, B, A" and tour.shows[0].pins.size == 1
  unpin(edit tour, first_show, 4)
  expect labels_at(tour, first_show) == "A, B, C L, C R"
}

test "a pin follows its input between mono and stereo, and the lower of two that clash is met" {
  var tour = solo([[stereo("A", 1), mono("B")]], Desk { size: 2 })
  for channel in [1, 2] {
    expect pin_from(edit tour, first_show, channel, channel) is none
  }

  change_desk(edit tour, first_show, desk => desk.size = 3)
  expect labels_at(tour, first_show) == "A L, A R, B"
  expect unmet_at(tour, first_show) == ["B (Ada) on 2: A (Ada) is pinned to 1–2."]
  change_desk(edit tour, first_show, desk => desk.size = 1)
  expect statuses_at(tour, first_show).map(it => it.obstacle) == [:no_list, :no_list]
}

test "a pin that isn't met still has its number, and is listed under its input's new names" {
  var tour = sample_tour()
  expect pin_from(edit tour, granary, 12, 1) is none
  cut_from_set(edit tour, granary, brass_weather)
  tour.band.change_at(trumpet, it => rename(edit it, "Cornet"))
  tour.band.change_at(4, it => rename(edit it, "Teo"))
  expect unmet_at(tour, granary) == ["Cornet (MD 421, Teo) on 1: It isn’t on the input list."]
  expect refusal(edit tour, granary, 2, 1)
    == "Cornet (MD 421, Teo) already has a pin with that number."
  add_to_set(edit tour, granary, brass_weather)
  expect labels_at(tour, granary).starts_with("Cornet, Snare, ")
}

test "a pin doesn't pass to a like input that was on the list beside its own" {
  var tour = solo([[mono("DI")], [mono("DI")]], Desk { size: 4 })
  expect pin_from(edit tour, first_show, 1, 4) is none
  expect labels_at(tour, first_show) == "-, DI, -, DI"
  tour.songs[0].instruments = [3]
  expect labels_at(tour, first_show) == "DI"
  expect unmet_at(tour, first_show) == ["DI (Ada) on 4: It isn’t on the input list."]
}

test "of two pins that come to mean one input, the one that was made for it counts" {
  var tour = solo([[mono("DI")], [mono("DI")]], Desk { size: 4 })
  tour.songs[0].instruments = [2]
  expect pin_from(edit tour, first_show, 1, 3) is none
  tour.songs[0].instruments = [2, 3]
  expect pin_from(edit tour, first_show, 2, 4) is none
  tour.songs[0].instruments = [3]
  expect labels_at(tour, first_show) == "-, -, -, DI"
  expect unmet_at(tour, first_show) == ["DI (Ada) on 3: It has another pin."]
}

test "two inputs that are just the same keep their own channels, with or without the same pin" {
  var tour = solo([[mono("Kick"), mono("Tom"), mono("Tom")]], Desk { size: 6 })
  expect pin_from(edit tour, first_show, 2, 6) is none
  expect labels_at(tour, first_show) == "Kick, -, Tom, -, -, Tom"
  if each(true, false) { mark_played(edit tour, first_show) }
  if each(true, false) { expect pin_from(edit tour, second_show, 2, 6) is none }
  keep_channels(edit tour, second_show, true)
  expect changes_at(tour, second_show).is_empty()
}

test "a played show's pins are locked, and stay met whatever happens to the outline" {
  var tour = sample_tour()
  expect pin_from(edit tour, granary, 12, 1) is none
  mark_played(edit tour, granary)
  expect not has_changed_since(tour, tour.shows[1])
  tour.band.content = :group([])
  unpin(edit tour, granary, 1)
  expect pin_from(edit tour, granary, 1, 2) == :locked
  expect statuses_at(tour, granary).map(it => (it.channel, it.obstacle)) == [(1, none)]
}

test "a pin on a dead channel says so, whatever else is in its way" {
  var tour = solo([[mono("A")], [mono("B"), stereo("C", 1)]], Desk { size: 6 })
  expect pin_from(edit tour, first_show, 1, 6) is none
  tour.shows[0].desk.dead = 6
  expect labels_at(tour, first_show) == "A, B, C L, C R"
  for (from, to) in [(1, 6), (2, 6), (3, 6), (3, 5)] {
    expect refusal(edit tour, first_show, from, to) == "Channel 6 is dead."
  }

  match each("on the list", "off the list", "short") {
    "off the list" => tour.songs[0].instruments = [3]
    "short" => tour.band.change_at(3, it => it.content = :instrument(List.filled(9, mono("B"))))
    else => {}
  }

  expect unmet_at(tour, first_show) == ["A (Ada) on 6: Channel 6 is dead."]
}

test "a pair's pin isn't met while its right side is dead, unless the desk ends before that" {
  var tour = solo([[mono("A"), stereo("B", 1)]], Desk { size: 6 })
  expect pin_from(edit tour, first_show, 3, 5) is none
  tour.shows[0].desk.dead = 6
  expect unmet_at(tour, first_show) == ["B (Ada) on 5: Channel 6 is dead."]
  tour.shows[0].desk.size = 5
  expect statuses_at(tour, first_show).map(it => it.obstacle) == [:last_channel]
}

// The inputs that are on their pins, as the channels that they take.
fn pinned_ranges(tour: Tour, id: Id) -> List<(Int, Int)> {
  statuses_at(tour, id)
    .filter(it => it.obstacle is none)
    .map(it => (it.channel, it.channel + Int(it.feed.form is :left)))
}

// Tries every place for this many more pairs.
fn can_fit(taken: [(Int, Int)], pairs: Int, from: Int, desk: Desk) -> Bool {
  if pairs == 0 { return true }
  for left in from..desk.size {
    is_free = taken.all(((low, high)) => high < left or left + 1 < low)
    is_legal =
      (left % 2 == 1 or not desk.pairs_start_odd) and desk.dead != left and desk.dead != left + 1
    if is_free and is_legal and can_fit(taken, pairs - 1, left + 2, desk) { return true }
  }

  false
}

test "on a random band, a pin is accepted just when it can be met beside the others" (
  seed: u32,
  pairs_start_odd: Bool,
  keeps_channels: Bool,
  dead: u8,
) {
  var rng = random.new(seed)
  desk = Desk {
    size: 4 + rng.below(9),
    pairs_start_odd,
    dead: each(none, DeskSize.of(1 + dead % 12)),
  }

  var tour = two_shows(seed, 12, 12)
  (tour.shows[1].desk, tour.shows[1].keeps_channels) = (desk, keeps_channels)
  if verdict_on(tour, tour.shows[1]) is :short(_) { return }

  for _ in 0..8 {
    inputs = spots_in_outline_order(sheet_at(tour, second_show))
    input = inputs.get(rng.below(max(1, inputs.size))) else return
    channel = 1 + rng.below(desk.size)
    last = channel + Int(input.feed.form is :left)
    others = pinned_ranges(tour, second_show).filter(it => it.0 != input.channel)
    taken = others + [(channel, last)]
    pairs = inputs.count(it => it.feed.form is :left) - taken.count(it => it.0 != it.1)
    is_possible = last <= desk.size
      and desk.dead != channel
      and desk.dead != last
      and (last == channel or channel % 2 == 1 or not pairs_start_odd)
      and others.all(((low, high)) => high < channel or last < low)
      and can_fit(taken, pairs, 1, desk)

    expect (pin_from(edit tour, second_show, input.channel, channel) is none) == is_possible
    if is_possible {
      expect sheet_at(tour, second_show).feeds[channel - 1] == input.feed
      expect pinned_ranges(tour, second_show) == taken.sorted()
        and unmet_at(tour, second_show).is_empty()
    }
  }
}

// Names every instrument and its input afresh, from so few names that they often clash or swap.
fn rename_all(edit tour: Tour, edit rng: random.Rng) {
  for id in tour.band.instruments().map(it => it.id) {
    name = "Name {rng.below(4)}"
    tour.band.change_at(id, it => rename(edit it, name))
  }

  tour.songs[0].instruments = tour.band.instruments().map(it => it.id)
  for _ in 0..rng.below(4) { _ = tour.songs[0].instruments.remove(rng.below(3)) }
}

test "through any renames and cuts, a pin is for the input that a played list would lead to" (
  seed: u32,
) {
  var rng = random.new(seed), rigs = List<Inputs>()
  for at in 0..6 {
    // Most are named after their instruments, and so are followed.
    name = if rng.below(4) > 0 { "Rig {at}" } else { "Name {rng.below(4)}" }
    rigs.push([if rng.below(2) == 0 { mono(name) } else { stereo(name, 1) }])
  }

  var tour = solo(rigs, Desk { size: 6 + rng.below(7) })
  rename_all(edit tour, edit rng)
  olds = spots_in_outline_order(sheet_at(tour, first_show))
  pinned = olds[rng.below(olds.size)]
  expect pin_from(edit tour, first_show, pinned.channel, pinned.channel) is none
  for _ in 0..4 {
    rename_all(edit tour, edit rng)
    news = spots_in_outline_order(sheet_at(tour, first_show))
    holder = statuses_at(tour, first_show)[0].input
    expect holder == old_channels(olds, news).find(some(pinned.channel)).map(at => copy news[at])
    if holder?.namesake is some(id) and olds.any(it => it.namesake == id) {
      expect pinned.namesake == id
    }
  }
}
