// Says which of tonight's inputs are which of another list's, before tonight's have their channels.
import ./changes { Spot, has_same_instruments, is_same_input, spots }
import ./sheet { Sheet }

// Returns the sheet's inputs in the outline's order, or by channel if it doesn't give that.
pub fn inputs_of(sheet: Sheet) -> List<Spot> {
  var places = Map<Int, Int>()
  for place, channel in sheet.order { places[channel] = place }
  spots(sheet).sorted_by(spot => places.get(spot.channel) else places.size)
}

// How much an input has changed between two lists. Its instruments count for more than its form.
pub fn unlikeness(was: Spot, now: Spot) -> Int {
  2 * Int(not has_same_instruments(was.feed, now.feed)) + Int(was.feed.form != now.feed.form)
}

const most_unlikeness = 3

// Returns the channel that each of the `news` had among the `olds`. Of several that are alike,
// those that have changed least are paired first, in order.
pub fn old_channels(olds: [Spot], news: [Spot]) -> List<Int?> {
  var unclaimed: List<read Spot> = olds.map(spot => spot)
  var channels: List<Int?> = List.filled(news.size, none)
  for allowed in 0..=most_unlikeness {
    for at, now in news {
      if channels[at] is not none { continue }
      index = unclaimed.find_where(
        was => is_same_input(was, now) and unlikeness(was, now) <= allowed
      ) else continue
      channels[at] = unclaimed.remove(index).channel
    }
  }

  channels
}
