// What has to be repatched between one show's sheet and the next.
part proofs/changes

import ./outline { Id }
import ./sheet { Feed, Instrument, Sheet, lists, plugged_into }

// An input and its channel, which for a pair is the first of its two. An input that's named after
// an instrument has that as its `namesake`, by which it's still known if the two are renamed.
pub data Spot { channel: Int, feed: Feed, namesake: Id? }

pub type Change =
  | removed(Spot)
  | added(Spot)
  | moved(from: Spot, to: Spot)
  // It has gone from stereo to mono or back, and may have moved too.
  | rewired(from: Spot, to: Spot)
  // It picks up different instruments. If it's moved or rewired too, that's a change of its own.
  | reassigned(Spot)

// Where the input is tonight, or where it was if it has gone.
pub fn spot_of(change: Change) -> Spot {
  match change {
    :removed(spot) | :added(spot) | :moved(_, spot) | :rewired(_, spot) | :reassigned(spot) => spot
  }
}

pub fn Spot.channels(self) -> Text {
  if @feed.form is :left { "{@channel}–{@channel + 1}" } else { "{@channel}" }
}

// The instrument that this input is named after: it picks up no other, and is the only input that
// the instrument has on this sheet.
spec fn namesake_of(sheet: Sheet, feed: Feed) -> Id? {
  opaque

  [only] = feed.instruments else return none
  id = only.id else return none
  inputs = sheet.feeds.count(it => it is some(other) and other.form != :right and lists(other, id))
  if only.name == feed.name and inputs == 1 { id } else { none }
}

// Each channel has the same player, mic, form and instruments on both nights. An input has another
// name only where it has followed its instrument's.
spec fn is_only_renamed(before: Sheet, after: Sheet) -> Bool {
  every channel: Int {
    match (input_on(before, channel), input_on(after, channel)) {
      (some(was), some(now)) => (was.player.id, was.mic, was.form)
          == (now.player.id, now.mic, now.form)
        and not hear_differently(was, now)
        and (was.name == now.name
          or (namesake_of(before, was) is not none and namesake_of(after, now) is not none))
      (none, none) => true
      else => false
    }
  }
}

// The input that starts on this channel, if any does.
spec fn input_on(sheet: Sheet, channel: Int) -> Feed? {
  if channel < 1 or channel > sheet.feeds.size { return none }
  feed = sheet.feeds[channel - 1] else return none
  if feed.form == :right { none } else { feed }
}

spec fn spot_on(sheet: Sheet, channel: Int) -> Spot? {
  feed = input_on(sheet, channel) else return none
  Spot { channel, feed, namesake: namesake_of(sheet, feed) }
}

pub spec fn is_on(sheet: Sheet, spot: Spot) -> Bool { spot_on(sheet, spot.channel) == spot }

pub spec fn are_one_input(a: Spot, b: Spot) -> Bool {
  (a.feed.player.id, a.feed.mic) == (b.feed.player.id, b.feed.mic)
    and (a.feed.name == b.feed.name or (a.namesake is some(id) and b.namesake == id))
}

// Both sheets have the same input on this channel, in the same form.
spec fn is_untouched(before: Sheet, after: Sheet, channel: Int) -> Bool {
  spot_on(before, channel) is some(was)
    and spot_on(after, channel) is some(now)
    and are_one_input(was, now)
    and was.feed.form == now.feed.form
}

// Both sheets have the same input on this channel, in whatever form.
spec fn is_kept_on(before: Sheet, after: Sheet, channel: Int) -> Bool {
  spot_on(before, channel) is some(was)
    and spot_on(after, channel) is some(now)
    and are_one_input(was, now)
}

// The change takes no input off a channel that it keeps, and brings no other there.
spec fn spares_those_kept(before: Sheet, after: Sheet, change: Change) -> Bool {
  match change {
    :removed(spot) | :added(spot) => not is_kept_on(before, after, spot.channel)
    :moved(from, to) | :rewired(from, to) => from.channel == to.channel
      or not (is_kept_on(before, after, from.channel) or is_kept_on(before, after, to.channel))
    :reassigned(_) => true
  }
}

// The change names inputs that are really on those channels, and is of the right kind.
spec fn is_true_of(before: Sheet, after: Sheet, change: Change) -> Bool {
  match change {
    :removed(from) => is_on(before, from)
    :added(to) | :reassigned(to) => is_on(after, to)
    :moved(from, to) => is_on(before, from)
      and is_on(after, to)
      and are_one_input(from, to)
      and from.feed.form == to.feed.form
    :rewired(from, to) => is_on(before, from)
      and is_on(after, to)
      and are_one_input(from, to)
      and from.feed.form != to.feed.form
  }
}

spec fn times_emptied(changes: [Change], channel: Int) -> Int {
  changes.count(
    it => it is :removed(from) | :moved(from, _) | :rewired(from, _) and from.channel == channel
  )
}

spec fn times_filled(changes: [Change], channel: Int) -> Int {
  changes.count(it => it is :added(to) | :moved(_, to) | :rewired(_, to) and to.channel == channel)
}

// `sheet` has an input on this channel that `other` doesn't have there.
spec fn differs_on(sheet: Sheet, other: Sheet, channel: Int) -> Bool {
  input_on(sheet, channel) is not none and not is_untouched(sheet, other, channel)
}

spec fn times_among(spots: [Spot], channel: Int) -> Int { spots.count(it => it.channel == channel) }

// One has an instrument that the other lacks. Those with no id go by name, and may be namesakes.
spec fn hear_differently(a: Feed, b: Feed) -> Bool {
  a.instruments.size != b.instruments.size or has_more(a, b) or has_more(b, a)
}

spec fn has_more(feed: Feed, other: Feed) -> Bool {
  any extra in feed.instruments {
    every it in other.instruments {
      it.id != extra.id or (it.id is none and it.name != extra.name)
    }
  }
}

// The input stays on this channel, with other instruments.
spec fn is_reassigned_in_place(before: Sheet, after: Sheet, channel: Int) -> Bool {
  is_untouched(after, before, channel)
    and input_on(before, channel) is some(was)
    and input_on(after, channel) is some(now)
    and hear_differently(was, now)
}

// How many inputs move to this channel, or are rewired on it, with other instruments.
spec fn times_brought_reassigned(changes: [Change], channel: Int) -> Int {
  changes.count(
    it => it is :moved(from, to) | :rewired(from, to)
      and to.channel == channel
      and hear_differently(from.feed, to.feed)
  )
}

spec fn times_reassigned(changes: [Change], channel: Int) -> Int {
  changes.count(it => it is :reassigned(to) and to.channel == channel)
}

spec fn never_swaps_like_for_like(changes: [Change]) -> Bool {
  every first in changes {
    every second in changes {
      if first is :removed(from) and second is :added(to) { not are_one_input(from, to) }
    }
  }
}

// The change takes this input off its channel, and away from the instruments that it had.
spec fn given_up_by(change: Change) -> Spot? {
  match change {
    :removed(from) => from
    :rewired(from, to) if from.channel == to.channel => none
    :moved(from, to) | :rewired(from, to) if hear_differently(from.feed, to.feed) => from
    else => none
  }
}

// The change brings this input to a new channel, and to instruments that it didn't have.
spec fn set_up_by(change: Change) -> Spot? {
  match change {
    :added(to) => to
    :rewired(from, to) if from.channel == to.channel => none
    :moved(from, to) | :rewired(from, to) if hear_differently(from.feed, to.feed) => to
    else => none
  }
}

spec fn would_serve(was: Spot, now: Spot) -> Bool {
  are_one_input(was, now) and not hear_differently(was.feed, now.feed)
}

// Returns the removals in their old order, and then the rest in their new order.
pub fn changes(before: Sheet, after: Sheet) -> List<Change> {
  // No change names the wrong input or channel.
  claim every change in result { is_true_of(before, after, change) }

  // A channel is emptied once if its input doesn't stay, and filled once if its input is new to it.
  // No other is touched. With the count of instruments below, this means that a crew is never
  // told that nothing changes when something does.
  claim every channel: Int {
    times_emptied(result, channel) == Int(differs_on(before, after, channel))
  }

  claim every channel: Int {
    times_filled(result, channel) == Int(differs_on(after, before, channel))
  }

  // An input of both shows is listed for its instruments if they differ, and only then.
  claim every channel: Int {
    times_reassigned(result, channel)
      == Int(is_reassigned_in_place(before, after, channel))
        + times_brought_reassigned(result, channel)
  }

  // An input that keeps its channel stays plugged in there, even if its form changes.
  claim every change in result { spares_those_kept(before, after, change) }

  // Nobody is told to put an input away and then to set up the same one.
  claim never_swaps_like_for_like(result)

  // Nor, among inputs that leave their channels, to take one from its instruments, and then to
  // bring them another of the same name.
  claim every first in result {
    every second in result {
      if given_up_by(first) is some(was) and set_up_by(second) is some(now) {
        not would_serve(was, now)
      }
    }
  }

  (olds, news) = (spots(before), spots(after))

  // Several inputs may have one name. Those that keep their channel are paired first, in whatever
  // form, then those that keep their instruments, and then the rest.
  var unclaimed = olds.filter(old_spot => not news.any(spot => stays_put(old_spot, spot)))
  var found = List<Change>(), waiting = List<Spot>()
  prove every spot in olds {
    news.any(it => stays_put(spot, it)) == is_kept_on(before, after, spot.channel)
  }

  prove every spot in news {
    olds.any(it => stays_put(it, spot)) == is_kept_on(before, after, spot.channel)
  }

  prove every channel: Int {
    times_among(unclaimed, channel)
      == Int(input_on(before, channel) is not none and not is_kept_on(before, after, channel))
  }

  for done, to in news {
    invariant are_real(before, after, unclaimed, waiting, found)
    invariant accounts_for_old(before, after, news[..done], unclaimed, found)
    invariant accounts_for_new(before, after, news[..done], waiting, found)
    invariant accounts_for_instruments(before, after, news[..done], found)
    invariant none_would_serve(unclaimed, waiting)

    if olds.first_where(it => stays_put(it, to)) is some(from) {
      if from.feed.form != to.feed.form { found.push(:rewired(from, to)) }
      if not has_same_instruments(from.feed, to.feed) { found.push(:reassigned(to)) }
    } else if unclaimed.find_where(from => does_same_job(from, to)) is some(index) {
      found.push(repatch(unclaimed.remove(index), to))
    } else {
      waiting.push(to)
    }
  }

  found += pair_by_name(unclaimed, waiting)
  found.sorted_by(change => (change is not :removed(_), spot_of(change).channel))
}

// Renaming instruments never makes an unchanged patch look changed.
pub proof fn renaming_changes_nothing(before: Sheet, after: Sheet) {
  require is_only_renamed(before, after)
  claim changes(before, after).is_empty()

  // No channel differs, and any change would be counted against one.
  prove every channel: Int {
    not differs_on(before, after, channel)
      and not differs_on(after, before, channel)
      and not is_reassigned_in_place(before, after, channel)
  }

  if changes(before, after).first() is some(change) {
    channel = spot_of(change).channel
    prove times_emptied(changes(before, after), channel) == 0
  }
}

// Gives each of the `news` one of the `olds` that's the same input, whatever that picked up.
fn pair_by_name(olds: [Spot], news: [Spot]) -> List<Change> {
  claim every change in result { is_between(olds, news, change) }
  claim every channel: Int { times_emptied(result, channel) == times_among(olds, channel) }
  claim fills_each(news, result)
  claim never_swaps_like_for_like(result)

  var unclaimed: List<Spot> = copy olds
  var found = List<Change>()
  for done, to in news {
    invariant every spot in unclaimed { olds.has(spot) }
    invariant every change in found { is_between(olds, news, change) and change is not :removed(_) }
    invariant every channel: Int {
      times_among(unclaimed, channel) + times_emptied(found, channel) == times_among(olds, channel)
    }

    invariant fills_each(news[..done], found)
    invariant adds_only_the_new(unclaimed, found)

    if unclaimed.find_where(from => is_same_input(from, to)) is some(index) {
      from = unclaimed.remove(index)
      found.push(repatch(from, to))
      if not has_same_instruments(from.feed, to.feed) { found.push(:reassigned(to)) }
    } else {
      found.push(:added(to))
    }
  }

  unclaimed.map(spot => Change.removed(spot)) + found
}

fn repatch(from: Spot, to: Spot) -> Change {
  if from.feed.form == to.feed.form { :moved(from, to) } else { :rewired(from, to) }
}

pub fn spots(sheet: Sheet) -> List<Spot> {
  claim result.map(spot => spot.feed) == plugged_into(sheet.feeds)
  claim every spot in result { is_on(sheet, spot) }
  claim every channel: Int {
    times_among(result, channel) == Int(input_on(sheet, channel) is not none)
  }

  var found = List<Spot>()
  for index, channel in sheet.feeds {
    invariant found.map(spot => spot.feed) == plugged_into(sheet.feeds[..index])
    invariant every it: Int {
      times_among(found, it) == Int(it <= index and input_on(sheet, it) is not none)
    }

    if channel is some(feed) and feed.form != :right {
      found.push(Spot { channel: index + 1, feed, namesake: find_namesake(sheet, feed) })
    }
  }

  found
}

// It goes by the sheet and not the outline, which may have changed since that night.
fn find_namesake(sheet: Sheet, feed: Feed) -> Id? {
  claim result == namesake_of(sheet, feed)

  [instrument] = feed.instruments else return none
  if instrument.id is none or instrument.name != feed.name { return none }
  inputs = sheet.feeds.count(
    channel => channel is some(other)
      and other.form != :right
      and other.instruments.any(it => it.id == instrument.id)
  )
  if inputs == 1 { instrument.id } else { none }
}

// The kick's mic in one setup is the kick's mic in another, since nobody has to touch it.
pub fn is_same_input(a: Spot, b: Spot) -> Bool {
  a.feed.player.id == b.feed.player.id
    and a.feed.mic == b.feed.mic
    and (a.feed.name == b.feed.name or (a.namesake is not none and a.namesake == b.namesake))
}

// Instruments go by their ids, so that renaming one changes nothing. Only those with none go by
// name.
fn is_same_instrument(a: Instrument, b: Instrument) -> Bool {
  a.id == b.id and (a.id is not none or a.name == b.name)
}

pub fn has_same_instruments(a: Feed, b: Feed) -> Bool {
  claim result == not hear_differently(a, b)

  a.instruments.size == b.instruments.size
    and a.instruments.all(it => b.instruments.any(other => is_same_instrument(it, other)))
    and b.instruments.all(it => a.instruments.any(other => is_same_instrument(it, other)))
}

fn does_same_job(a: Spot, b: Spot) -> Bool {
  is_same_input(a, b) and has_same_instruments(a.feed, b.feed)
}

fn stays_put(from: Spot, to: Spot) -> Bool {
  from.channel == to.channel and is_same_input(from, to)
}
