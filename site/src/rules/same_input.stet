// Says which input of one list is the same as which of another. The changes, homes and pins all go
// by this. Inputs that pass for the same are *alike*, and one list may have several.
part proofs/same_input

import ./outline { Id }
import ./sheet { Feed, Instrument, Sheet, lists, plugged_into }

// An input and its channel, which for a pair is the first of its two. Its `namesake` is the
// instrument that it's named after, if any, by which it's still known if the two are renamed.
// Pins are saved with their spots.
pub data Spot { channel: Int, feed: Feed, namesake: Id? }

pub fn Spot.channels(self) -> Text {
  if @feed.form is :left { "{@channel}–{@channel + 1}" } else { "{@channel}" }
}

// The instrument that this input is named after: it picks up no other, and is the only input that
// the instrument has on this sheet.
pub spec fn namesake_of(sheet: Sheet, feed: Feed) -> Id? {
  opaque

  [only] = feed.instruments else return none
  id = only.id else return none
  inputs = sheet.feeds.count(it => it is some(other) and other.form != :right and lists(other, id))
  if only.name == feed.name and inputs == 1 { id } else { none }
}

// It goes by the sheet and not the outline, which may have changed since that night.
fn find_namesake(sheet: Sheet, feed: Feed) -> Id? {
  claim result == namesake_of(sheet, feed)

  [instrument] = feed.instruments else return none
  if instrument.id is none or instrument.name != feed.name { return none }
  inputs = sheet.feeds.count(
    channel => channel is some(other)
      and other.form != :right
      and other.instruments.any(it => it.id == instrument.id)
  )
  if inputs == 1 { instrument.id } else { none }
}

// The input that starts on this channel, if any does.
pub spec fn input_on(sheet: Sheet, channel: Int) -> Feed? {
  if channel < 1 or channel > sheet.feeds.size { return none }
  feed = sheet.feeds[channel - 1] else return none
  if feed.form == :right { none } else { feed }
}

pub spec fn spot_on(sheet: Sheet, channel: Int) -> Spot? {
  feed = input_on(sheet, channel) else return none
  Spot { channel, feed, namesake: namesake_of(sheet, feed) }
}

pub spec fn is_on(sheet: Sheet, spot: Spot) -> Bool { spot_on(sheet, spot.channel) == spot }

pub spec fn times_among(spots: [Spot], channel: Int) -> Int {
  spots.count(it => it.channel == channel)
}

pub fn spots_by_channel(sheet: Sheet) -> List<Spot> {
  claim result.map(spot => spot.feed) == plugged_into(sheet.feeds)
  claim every spot in result { is_on(sheet, spot) }
  claim every channel: Int {
    times_among(result, channel) == Int(input_on(sheet, channel) is not none)
  }

  var found = List<Spot>()
  for index, channel in sheet.feeds {
    invariant found.map(spot => spot.feed) == plugged_into(sheet.feeds[..index])
    invariant every it: Int {
      times_among(found, it) == Int(it <= index and input_on(sheet, it) is not none)
    }

    if channel is some(feed) and feed.form != :right {
      found.push(Spot { channel: index + 1, feed, namesake: find_namesake(sheet, feed) })
    }
  }

  found
}

// An old played list may not give that order, and then its spots are by channel.
pub fn spots_in_outline_order(sheet: Sheet) -> List<Spot> {
  claim is_permutation(result.map(spot => spot.feed), plugged_into(sheet.feeds))
  claim every spot in result { is_on(sheet, spot) }

  var places = Map<Int, Int>()
  for place, channel in sheet.order { places[channel] = place }
  spots_by_channel(sheet).sorted_by(spot => places.get(spot.channel) else places.size)
}

pub spec fn are_one_input(a: Spot, b: Spot) -> Bool {
  (a.feed.player.id, a.feed.mic) == (b.feed.player.id, b.feed.mic)
    and (a.feed.name == b.feed.name or (a.namesake is some(id) and b.namesake == id))
}

// The kick's mic in one setup is the kick's mic in another, since nobody has to touch it.
pub fn is_same_input(a: Spot, b: Spot) -> Bool {
  a.feed.player.id == b.feed.player.id
    and a.feed.mic == b.feed.mic
    and (a.feed.name == b.feed.name or (a.namesake is not none and a.namesake == b.namesake))
}

// One has an instrument that the other lacks. Those with no id go by name, and two may have the
// same name, so the numbers are compared too.
pub spec fn hear_differently(a: Feed, b: Feed) -> Bool {
  a.instruments.size != b.instruments.size or has_more(a, b) or has_more(b, a)
}

spec fn has_more(feed: Feed, other: Feed) -> Bool {
  any extra in feed.instruments {
    every it in other.instruments {
      it.id != extra.id or (it.id is none and it.name != extra.name)
    }
  }
}

// Instruments go by their ids, so that renaming one changes nothing. Only those with none go by
// name.
fn is_same_instrument(a: Instrument, b: Instrument) -> Bool {
  a.id == b.id and (a.id is not none or a.name == b.name)
}

pub fn has_same_instruments(a: Feed, b: Feed) -> Bool {
  claim result == not hear_differently(a, b)

  a.instruments.size == b.instruments.size
    and a.instruments.all(it => b.instruments.any(other => is_same_instrument(it, other)))
    and b.instruments.all(it => a.instruments.any(other => is_same_instrument(it, other)))
}

// How much an input has changed between two lists. Its instruments count for more than its form.
pub fn unlikeness(was: Spot, now: Spot) -> Int {
  2 * Int(not has_same_instruments(was.feed, now.feed)) + Int(was.feed.form != now.feed.form)
}

const most_unlikeness = 3

// Each channel is that of the same input among the `olds`.
pub spec fn is_paired_with(olds: [Spot], news: [Spot], channels: [Int?]) -> Bool {
  channels.size == news.size and every at, now in news {
    if channels[at] is some(channel) {
      any was in olds { was.channel == channel and are_one_input(was, now) }
    }
  }
}

// Returns the channel that each of the `news` had among the `olds`. Of several that are alike,
// those that have changed least are paired first, in order.
pub fn old_channels(olds: [Spot], news: [Spot]) -> List<Int?> {
  claim is_paired_with(olds, news, result)

  // An input counts as new only if all that were like it have gone to others.
  claim every at, now in news {
    every was in olds {
      if result[at] is none and are_one_input(was, now) { result.has(some(was.channel)) }
    }
  }

  var unclaimed: List<read Spot> = olds.map(spot => spot)
  var channels: List<Int?> = List.filled(news.size, none)
  for allowed in 0..=most_unlikeness {
    invariant is_paired_with(olds, news, channels) and accounts_for(olds, unclaimed, channels)

    for at, now in news {
      invariant is_paired_with(olds, news, channels) and accounts_for(olds, unclaimed, channels)
      invariant if allowed == most_unlikeness { none_is_left(unclaimed, news, channels, at) }

      if channels[at] is not none { continue }
      index = unclaimed.find_where(
        was => is_same_input(was, now) and unlikeness(was, now) <= allowed
      ) else continue
      channels[at] = unclaimed.remove(index).channel
    }
  }

  channels
}

// One input of a list, with as much of that list as it takes to follow the input to another. Pins
// are saved with these.
// - `alike` is all the list's inputs that were like it, and `which` is the picked one among them.
// - `namesakes` are instruments to rule out. Its player's other inputs with that mic were named
//   after them, so an input that has one as its namesake isn't the picked one, even once it has
//   been renamed to match. An old pin has none.
pub data Pick { alike: List<Spot>, which: Size, namesakes: List<Id> = [] } where which < alike.size

pub fn Pick.new(inputs: [Spot], at: Size) -> Pick {
  own = inputs[at].feed
  unlike = inputs.filter(
    it => (it.feed.player.id, it.feed.mic) == (own.player.id, own.mic)
      and not is_same_input(it, inputs[at])
  )
  Pick {
    alike: inputs.filter(it => is_same_input(it, inputs[at])),
    which: inputs[..at].count(it => is_same_input(it, inputs[at])),
    namesakes: unlike.filter_map(it => it.namesake),
  }
}

pub fn Pick.spot(self) -> read Spot { @alike[@which] }

// Returns the input's position among these, or none if it has gone.
pub fn Pick.find_in(self, inputs: [Spot]) -> Size? {
  candidates = inputs.filter(
    now => @alike.any(was => is_same_input(was, now))
      and not (now.namesake is some(id) and @namesakes.has(id))
  )
  at = try old_channels(@alike, candidates).find_where(it => it == @spot().channel)
  inputs.find(candidates[at])
}

// However instruments are renamed, an input that's followed from one which wasn't like the picked
// one is never taken for that.
pub proof fn never_passes_by_rename(olds: [Spot], picked: Size, news: [Spot]) {
  require picked < olds.size
  claim if Pick(olds, picked).find_in(news) returns some(at) {
    every other in olds {
      if other.namesake is not none
          and other.namesake == news[at].namesake
          and are_one_input(other, news[at]) {
        are_one_input(other, olds[picked])
      }
    }
  }
}
