// What has to be repatched between one show's sheet and the next.
part proofs/changes

import ./same_input {
  Spot, are_one_input, has_same_instruments, hear_differently, input_on, is_on, is_same_input,
  namesake_of, spot_on, spots_by_channel, times_among,
}
import ./sheet { Sheet }

pub type Change =
  | removed(Spot)
  | added(Spot)
  | moved(from: Spot, to: Spot)
  // It has gone from stereo to mono or back, and may have moved too.
  | rewired(from: Spot, to: Spot)
  // It picks up different instruments. If it's moved or rewired too, that's a change of its own.
  | reassigned(Spot)

// Where the input is tonight, or where it was if it has gone.
pub fn spot_of(change: Change) -> Spot {
  match change {
    :removed(spot) | :added(spot) | :moved(_, spot) | :rewired(_, spot) | :reassigned(spot) => spot
  }
}

// Each channel has the same player, mic, form and instruments on both nights. An input has another
// name only where it has followed its instrument's.
spec fn is_only_renamed(before: Sheet, after: Sheet) -> Bool {
  every channel: Int {
    match (input_on(before, channel), input_on(after, channel)) {
      (some(was), some(now)) => (was.player.id, was.mic, was.form)
          == (now.player.id, now.mic, now.form)
        and not hear_differently(was, now)
        and (was.name == now.name
          or (namesake_of(before, was) is not none and namesake_of(after, now) is not none))
      (none, none) => true
      else => false
    }
  }
}

// Both sheets have the same input on this channel, in the same form.
spec fn is_untouched(before: Sheet, after: Sheet, channel: Int) -> Bool {
  spot_on(before, channel) is some(was)
    and spot_on(after, channel) is some(now)
    and are_one_input(was, now)
    and was.feed.form == now.feed.form
}

// Both sheets have the same input on this channel, in whatever form.
spec fn is_kept_on(before: Sheet, after: Sheet, channel: Int) -> Bool {
  spot_on(before, channel) is some(was)
    and spot_on(after, channel) is some(now)
    and are_one_input(was, now)
}

// The change takes no input off a channel that it keeps, and brings no other there.
spec fn spares_those_kept(before: Sheet, after: Sheet, change: Change) -> Bool {
  match change {
    :removed(spot) | :added(spot) => not is_kept_on(before, after, spot.channel)
    :moved(from, to) | :rewired(from, to) => from.channel == to.channel
      or not (is_kept_on(before, after, from.channel) or is_kept_on(before, after, to.channel))
    :reassigned(_) => true
  }
}

// The change names inputs that are really on those channels, and is of the right kind.
spec fn is_true_of(before: Sheet, after: Sheet, change: Change) -> Bool {
  match change {
    :removed(from) => is_on(before, from)
    :added(to) | :reassigned(to) => is_on(after, to)
    :moved(from, to) => is_on(before, from)
      and is_on(after, to)
      and are_one_input(from, to)
      and from.feed.form == to.feed.form
    :rewired(from, to) => is_on(before, from)
      and is_on(after, to)
      and are_one_input(from, to)
      and from.feed.form != to.feed.form
  }
}

spec fn times_emptied(changes: [Change], channel: Int) -> Int {
  changes.count(
    it => it is :removed(from) | :moved(from, _) | :rewired(from, _) and from.channel == channel
  )
}

spec fn times_filled(changes: [Change], channel: Int) -> Int {
  changes.count(it => it is :added(to) | :moved(_, to) | :rewired(_, to) and to.channel == channel)
}

// `sheet` has an input on this channel that `other` doesn't have there.
spec fn differs_on(sheet: Sheet, other: Sheet, channel: Int) -> Bool {
  input_on(sheet, channel) is not none and not is_untouched(sheet, other, channel)
}

// The input stays on this channel, with other instruments.
spec fn is_reassigned_in_place(before: Sheet, after: Sheet, channel: Int) -> Bool {
  is_untouched(after, before, channel)
    and input_on(before, channel) is some(was)
    and input_on(after, channel) is some(now)
    and hear_differently(was, now)
}

// How many inputs move to this channel, or are rewired on it, with other instruments.
spec fn times_brought_reassigned(changes: [Change], channel: Int) -> Int {
  changes.count(
    it => it is :moved(from, to) | :rewired(from, to)
      and to.channel == channel
      and hear_differently(from.feed, to.feed)
  )
}

spec fn times_reassigned(changes: [Change], channel: Int) -> Int {
  changes.count(it => it is :reassigned(to) and to.channel == channel)
}

spec fn never_swaps_like_for_like(changes: [Change]) -> Bool {
  every first in changes {
    every second in changes {
      if first is :removed(from) and second is :added(to) { not are_one_input(from, to) }
    }
  }
}

// The change takes this input off its channel, and away from the instruments that it had.
spec fn given_up_by(change: Change) -> Spot? {
  match change {
    :removed(from) => from
    :rewired(from, to) if from.channel == to.channel => none
    :moved(from, to) | :rewired(from, to) if hear_differently(from.feed, to.feed) => from
    else => none
  }
}

// The change brings this input to a new channel, and to instruments that it didn't have.
spec fn set_up_by(change: Change) -> Spot? {
  match change {
    :added(to) => to
    :rewired(from, to) if from.channel == to.channel => none
    :moved(from, to) | :rewired(from, to) if hear_differently(from.feed, to.feed) => to
    else => none
  }
}

spec fn would_serve(was: Spot, now: Spot) -> Bool {
  are_one_input(was, now) and not hear_differently(was.feed, now.feed)
}

// Returns the removals in their old order, and then the rest in their new order.
pub fn changes(before: Sheet, after: Sheet) -> List<Change> {
  // No change names the wrong input or channel.
  claim every change in result { is_true_of(before, after, change) }

  // A channel is emptied once if its input doesn't stay, and filled once if its input is new to it.
  // No other is touched. With the count of instruments below, this means that a crew is never
  // told that nothing changes when something does.
  claim every channel: Int {
    times_emptied(result, channel) == Int(differs_on(before, after, channel))
  }

  claim every channel: Int {
    times_filled(result, channel) == Int(differs_on(after, before, channel))
  }

  // An input of both shows is listed for its instruments if they differ, and only then.
  claim every channel: Int {
    times_reassigned(result, channel)
      == Int(is_reassigned_in_place(before, after, channel))
        + times_brought_reassigned(result, channel)
  }

  // An input that keeps its channel stays plugged in there, even if its form changes.
  claim every change in result { spares_those_kept(before, after, change) }

  // Nobody is told to put an input away and then to set up the same one.
  claim never_swaps_like_for_like(result)

  // Nor, among inputs that leave their channels, to take one from its instruments, and then to
  // bring them another of the same name.
  claim every first in result {
    every second in result {
      if given_up_by(first) is some(was) and set_up_by(second) is some(now) {
        not would_serve(was, now)
      }
    }
  }

  (olds, news) = (spots_by_channel(before), spots_by_channel(after))

  // Several inputs may have one name. Those that keep their channel are paired first, in whatever
  // form, then those that keep their instruments, and then the rest.
  var unclaimed = olds.filter(old_spot => not news.any(spot => stays_put(old_spot, spot)))
  var found = List<Change>(), waiting = List<Spot>()
  prove every spot in olds {
    news.any(it => stays_put(spot, it)) == is_kept_on(before, after, spot.channel)
  }

  prove every spot in news {
    olds.any(it => stays_put(it, spot)) == is_kept_on(before, after, spot.channel)
  }

  prove every channel: Int {
    times_among(unclaimed, channel)
      == Int(input_on(before, channel) is not none and not is_kept_on(before, after, channel))
  }

  for done, to in news {
    invariant are_real(before, after, unclaimed, waiting, found)
    invariant accounts_for_old(before, after, news[..done], unclaimed, found)
    invariant accounts_for_new(before, after, news[..done], waiting, found)
    invariant accounts_for_instruments(before, after, news[..done], found)
    invariant none_would_serve(unclaimed, waiting)

    if olds.first_where(it => stays_put(it, to)) is some(from) {
      if from.feed.form != to.feed.form { found.push(:rewired(from, to)) }
      if not has_same_instruments(from.feed, to.feed) { found.push(:reassigned(to)) }
    } else if unclaimed.find_where(from => does_same_job(from, to)) is some(index) {
      found.push(repatch(unclaimed.remove(index), to))
    } else {
      waiting.push(to)
    }
  }

  found += pair_by_name(unclaimed, waiting)
  found.sorted_by(change => (change is not :removed(_), spot_of(change).channel))
}

// Renaming instruments never makes an unchanged patch look changed.
pub proof fn renaming_changes_nothing(before: Sheet, after: Sheet) {
  require is_only_renamed(before, after)
  claim changes(before, after).is_empty()

  // No channel differs, and any change would be counted against one.
  prove every channel: Int {
    not differs_on(before, after, channel)
      and not differs_on(after, before, channel)
      and not is_reassigned_in_place(before, after, channel)
  }

  if changes(before, after).first() is some(change) {
    channel = spot_of(change).channel
    prove times_emptied(changes(before, after), channel) == 0
  }
}

// Gives each of the `news` one of the `olds` that's the same input, whatever that picked up.
fn pair_by_name(olds: [Spot], news: [Spot]) -> List<Change> {
  claim every change in result { is_between(olds, news, change) }
  claim every channel: Int { times_emptied(result, channel) == times_among(olds, channel) }
  claim fills_each(news, result)
  claim never_swaps_like_for_like(result)

  var unclaimed: List<Spot> = copy olds
  var found = List<Change>()
  for done, to in news {
    invariant every spot in unclaimed { olds.has(spot) }
    invariant every change in found { is_between(olds, news, change) and change is not :removed(_) }
    invariant every channel: Int {
      times_among(unclaimed, channel) + times_emptied(found, channel) == times_among(olds, channel)
    }

    invariant fills_each(news[..done], found)
    invariant adds_only_the_new(unclaimed, found)

    if unclaimed.find_where(from => is_same_input(from, to)) is some(index) {
      from = unclaimed.remove(index)
      found.push(repatch(from, to))
      if not has_same_instruments(from.feed, to.feed) { found.push(:reassigned(to)) }
    } else {
      found.push(:added(to))
    }
  }

  unclaimed.map(spot => Change.removed(spot)) + found
}

fn repatch(from: Spot, to: Spot) -> Change {
  if from.feed.form == to.feed.form { :moved(from, to) } else { :rewired(from, to) }
}

fn does_same_job(a: Spot, b: Spot) -> Bool {
  is_same_input(a, b) and has_same_instruments(a.feed, b.feed)
}

fn stays_put(from: Spot, to: Spot) -> Bool {
  from.channel == to.channel and is_same_input(from, to)
}
