// Says which of tonight's inputs are which of another list's, before tonight's have their channels.
import ./changes { Spot, are_one_input, is_on, has_same_instruments, is_same_input, spots }
import ./sheet { Sheet, plugged_into }

// Returns the sheet's inputs in the outline's order, or by channel if it doesn't give that.
pub fn inputs_of(sheet: Sheet) -> List<Spot> {
  claim is_permutation(result.map(spot => spot.feed), plugged_into(sheet.feeds))
  claim every spot in result { is_on(sheet, spot) }

  var places = Map<Int, Int>()
  for place, channel in sheet.order { places[channel] = place }
  spots(sheet).sorted_by(spot => places.get(spot.channel) else places.size)
}

// How much an input has changed between two lists. Its instruments count for more than its form.
pub fn unlikeness(was: Spot, now: Spot) -> Int {
  2 * Int(not has_same_instruments(was.feed, now.feed)) + Int(was.feed.form != now.feed.form)
}

const most_unlikeness = 3

// Each channel is that of the same input among the `olds`.
pub spec fn is_paired_with(olds: [Spot], news: [Spot], channels: [Int?]) -> Bool {
  channels.size == news.size and every at, now in news {
    if channels[at] is some(channel) {
      any was in olds { was.channel == channel and are_one_input(was, now) }
    }
  }
}

// Returns the channel that each of the `news` had among the `olds`. Of several that are alike,
// those that have changed least are paired first, in order.
pub fn old_channels(olds: [Spot], news: [Spot]) -> List<Int?> {
  claim is_paired_with(olds, news, result)

  // An input counts as new only if all that were like it have gone to others.
  claim every at, now in news {
    every was in olds {
      if result[at] is none and are_one_input(was, now) { result.has(some(was.channel)) }
    }
  }

  var unclaimed: List<read Spot> = olds.map(spot => spot)
  var channels: List<Int?> = List.filled(news.size, none)
  for allowed in 0..=most_unlikeness {
    invariant is_paired_with(olds, news, channels) and accounts_for(olds, unclaimed, channels)

    for at, now in news {
      invariant is_paired_with(olds, news, channels) and accounts_for(olds, unclaimed, channels)
      invariant if allowed == most_unlikeness { none_is_left(unclaimed, news, channels, at) }

      if channels[at] is not none { continue }
      index = unclaimed.find_where(
        was => is_same_input(was, now) and unlikeness(was, now) <= allowed
      ) else continue
      channels[at] = unclaimed.remove(index).channel
    }
  }

  channels
}

spec fn accounts_for(olds: [Spot], unclaimed: [read Spot], channels: [Int?]) -> Bool {
  (every was in unclaimed { olds.has(was) })
    and every was in olds { unclaimed.has(was) or channels.has(some(was.channel)) }
}

spec fn none_is_left(unclaimed: [read Spot], news: [Spot], channels: [Int?], done: Int) -> Bool {
  every at in 0..done {
    every was in unclaimed { channels[at] is not none or not are_one_input(was, news[at]) }
  }
}
