// Gives inputs their channels: as many as can be get their pins, then their homes, and the rest
// take what's left. Channels count from 1 here, and a pair's channel is its left one.
import ./patch { Desk, largest_desk }

pub data Request { is_pair: Bool, pin: Int? = none, home: Int? = none }

// Returns each input's channel. Together they must take no more channels than the desk has.
pub fn number(requests: [Request], desk: Desk) -> List<Int> {
  var draft = Draft {
    desk,
    are_pairs: requests.map(it => it.is_pair),
    channels: List.filled(requests.size, none),
    is_taken: List.filled(desk.size, false),
  }

  draft.grant(requests.map(it => it.pin))
  draft.grant(requests.map(it => it.home))
  for input in 0..requests.size {
    if draft.channels[input] is none { draft.put(input, draft.lowest_free(input)) }
  }

  draft.channels.map(it => it else panic("every input has been put"))
}

// A numbering that's partly made. An input that has no channel yet is *waiting*.
type Draft { desk: Desk, are_pairs: List<Bool>, channels: List<Int?>, is_taken: List<Bool> }

fn Draft.is_free(self, channel: Int) -> Bool {
  1 <= channel <= @desk.size and not @is_taken[channel - 1]
}

fn Draft.has_room(self, channel: Int, is_pair: Bool) -> Bool {
  @is_free(channel)
    and (not is_pair or (@is_free(channel + 1) and (channel % 2 == 1 or not @desk.pairs_start_odd)))
}

fn Draft.put(edit self, input: Size, channel: Int) {
  @channels[input] = channel
  @is_taken[channel - 1] = true
  if @are_pairs[input] { @is_taken[channel] = true }
}

fn Draft.waiting_pairs(self) -> Int {
  var count = 0
  for input, channel in @channels {
    if channel is none and @are_pairs[input] { count += 1 }
  }

  count
}

// Returns the lowest channel for this input that leaves a place for every other waiting pair.
fn Draft.lowest_free(self, input: Size) -> Int {
  is_pair = @are_pairs[input]
  others = @waiting_pairs() - Int(is_pair)
  for channel in 1..=@desk.size {
    if @has_room(channel, is_pair) and @places_beside(channel, channel + Int(is_pair)) >= others {
      return channel
    }
  }

  panic("the inputs fit the desk, and every pair has been left a place")
}

// How many pairs would fit, if the channels from `first` to `last` were taken too.
fn Draft.places_beside(self, first: Int, last: Int) -> Int {
  var places = 0, channel = 1
  while channel < @desk.size {
    fits = @has_room(channel, true) and (channel + 1 < first or channel > last)
    places += Int(fits)
    channel += if fits { 2 } else { 1 }
  }

  places
}

// What a channel could be given to: a waiting input that wishes for it and has room there, or, if
// it `can_start_pair`, any waiting pair.
data Offer { single: Size? = none, pair: Size? = none, can_start_pair: Bool }

// Puts as many waiting inputs as it can on the channels that they wish for, and leaves a place for
// every pair that still waits. It goes up the desk, and grants each wish that the best outcome
// allows, so a tie goes to the lowest channel.
fn Draft.grant(edit self, wishes: [Int?]) {
  if wishes.all(it => it is none) { return }

  offers = @offers(wishes)
  var owed = 2 * @waiting_pairs()
  most = most_grants(offers, owed)
  var at = 0
  while at < offers.size {
    (offer, best) = (offers[at], most[at][owed])
    if offer.single is some(input) and 1 + most[at + 1][after_single(owed)] == best {
      @put(input, at + 1)
      (at, owed) = (at + 1, after_single(owed))
    } else if offer.pair is some(input) and 1 + most[at + 2][after_pair(owed)] == best {
      @put(input, at + 1)
      (at, owed) = (at + 2, after_pair(owed))
    } else {
      (at, owed) = (at + 1, after_gap(owed, offer))
    }
  }
}

// Returns an offer for each channel, from number 1 on.
fn Draft.offers(self, wishes: [Int?]) -> List<Offer> {
  var offers = List.filled_by(@desk.size, at => Offer { can_start_pair: @has_room(at + 1, true) })
  for input, wish in wishes {
    channel = wish else continue
    if @channels[input] is not none or not @has_room(channel, @are_pairs[input]) { continue }
    edit offer = offers[channel - 1]
    if @are_pairs[input] { offer.pair = input } else { offer.single = input }
  }

  offers
}

// Going up the desk, `owed` is how many channels are still to be found for the waiting pairs. It's
// odd just after a left side has been set aside, which is wasted if the next channel is granted.
fn after_single(owed: Int) -> Int { owed + owed % 2 }
fn after_pair(owed: Int) -> Int { max(0, after_single(owed) - 2) }

fn after_gap(owed: Int, offer: Offer) -> Int {
  if owed % 2 == 1 or (owed > 0 and offer.can_start_pair) { owed - 1 } else { owed }
}

// A score that's still below 0 after a wish has been granted on every channel.
const no_room = -largest_desk - 1

// `result[at][owed]` is the most wishes that can be granted from `offers[at]` on, while finding
// that many channels for pairs. It's below 0 if they can't be found.
fn most_grants(offers: [Offer], most_owed: Int) -> List<List<Int>> {
  var most = List.filled(offers.size + 1, List<Int>())
  most[offers.size] = List.filled_by(most_owed + 1, owed => if owed == 0 { 0 } else { no_room })
  for at, offer in reverse offers {
    most[at] = List.filled_by(most_owed + 1, owed => {
      var best = most[at + 1][after_gap(owed, offer)]
      if offer.single is not none { best = max(best, 1 + most[at + 1][after_single(owed)]) }
      if offer.pair is not none { best = max(best, 1 + most[at + 2][after_pair(owed)]) }
      best
    })
  }

  most
}
