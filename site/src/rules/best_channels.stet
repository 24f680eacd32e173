// Searches for the inputs' best channels: as many as can be get their pins, then their homes, and
// the rest take what's left. It knows nothing of sheets. Channels count from 1 here, and a pair's
// channel is its left one.
part proofs/best_channels

import ./patch { Desk, largest_desk }

pub data Request { is_pair: Bool, pin: Int? = none, home: Int? = none }

pub spec fn is_on_desk(is_pair: Bool, channel: Int, desk: Desk) -> Bool {
  1 <= channel
    and channel + Int(is_pair) <= desk.size
    and desk.dead != channel
    and desk.dead != channel + Int(is_pair)
    and if is_pair and desk.pairs_start_odd { channel % 2 == 1 }
}

// Every input is on channels of the desk that work, and no two share a channel.
pub spec fn is_legal(requests: [Request], channels: [Int], desk: Desk) -> Bool {
  channels.size == requests.size
    and (every i, request in requests { is_on_desk(request.is_pair, channels[i], desk) })
    and every i, a in requests {
      every j, b in requests {
        i == j
          or channels[i] + Int(a.is_pair) < channels[j]
          or channels[j] + Int(b.is_pair) < channels[i]
      }
    }
}

// How many inputs are on the channels that they wish for.
pub spec fn granted(wishes: [Int?], channels: [Int]) -> Int {
  range_list(0, wishes.size).count(i => wishes[i] == channels[i])
}

// No legal numbering meets more pins, or meets the same pins and leaves more inputs at home.
pub spec fn is_best(requests: [Request], channels: [Int], desk: Desk) -> Bool {
  (pins, homes) = (requests.map(it => it.pin), requests.map(it => it.home))
  every rival: List<Int> {
    if is_legal(requests, rival, desk) {
      granted(pins, rival) <= granted(pins, channels)
        and if every i, pin in pins { (pin == rival[i]) == (pin == channels[i]) } {
          granted(homes, rival) <= granted(homes, channels)
        }
    }
  }
}

// Returns each input's channel. Together they must fit the desk.
pub fn number(requests: [Request], desk: Desk) -> List<Int> {
  claim is_legal(requests, result, desk)
  claim is_best(requests, result, desk)

  var draft = Draft {
    desk,
    requests,
    channels: List.filled(requests.size, none),
    holders: List.filled(desk.size, none),
  }

  (pins, homes) = (requests.map(it => it.pin), requests.map(it => it.home))
  spec blank = draft
  draft.grant(pins)
  spec pinned = draft
  draft.grant(homes)
  spec homed = draft
  for input in 0..requests.size {
    invariant builds_on(draft, homed)

    if draft.channels[input] is none { draft.put(input, draft.lowest_free(input)) }
  }

  channels = draft.channels.map(it => it else panic("every input has been put"))

  // What a step has granted stays granted, and each rival was open to that step.
  proof keeps_grants(pins, channels, pinned)
  proof keeps_grants(homes, channels, homed)
  prove every rival: List<Int> {
    if is_legal(requests, rival, desk) { completes(rival, blank) }
  }

  prove every rival: List<Int> {
    if is_legal(requests, rival, desk)
        and every i, pin in pins { (pin == rival[i]) == (pin == channels[i]) } {
      completes(rival, pinned)
    }
  }

  channels
}

// A numbering that's partly made. It has each input's channel, and each channel's input from number
// 1 on. An input that has no channel yet is *waiting*.
type Draft { desk: Desk, requests: List<Request>, channels: List<Int?>, holders: List<Size?> }
  claim @channels.size == @requests.size and @holders.size == @desk.size
  claim every input, request in @requests {
    if @channels[input] is some(channel) {
      is_on_desk(request.is_pair, channel, @desk)
        and @holders[channel - 1] == input
        and if request.is_pair { @holders[channel] == input }
    }
  }
  claim every at, holder in @holders {
    if holder is some(input) {
      input < @requests.size
        and @channels[input] is some(channel)
        and channel <= at + 1 <= channel + Int(@requests[input].is_pair)
    }
  }

fn Draft.is_free(self, channel: Int) -> Bool {
  1 <= channel <= @desk.size and @desk.dead != channel and @holders[channel - 1] is none
}

fn Draft.has_room(self, channel: Int, is_pair: Bool) -> Bool {
  @is_free(channel)
    and (not is_pair or (@is_free(channel + 1) and (channel % 2 == 1 or not @desk.pairs_start_odd)))
}

fn Draft.put(edit self, input: Size, channel: Int) {
  proved require input < @requests.size and @channels[input] is none
  proved require @has_room(channel, @requests[input].is_pair)

  @channels[input] = channel
  @holders[channel - 1] = input
  if @requests[input].is_pair { @holders[channel] = input }
}

fn Draft.waiting_pairs(self) -> Size {
  claim result == waiting_pairs_in(self).size

  var count = 0
  for input, request in @requests {
    if @channels[input] is none and request.is_pair { count += 1 }
  }

  count
}

// Returns the lowest channel for this input that leaves a place for every other waiting pair.
fn Draft.lowest_free(self, input: Size) -> Int {
  claim @has_room(result, @requests[input].is_pair)

  is_pair = @requests[input].is_pair
  others = @waiting_pairs() - Int(is_pair)
  for channel in 1..=@desk.size {
    if @has_room(channel, is_pair) and @places_beside(channel, channel + Int(is_pair)) >= others {
      return channel
    }
  }

  panic("the inputs fit the desk, and every pair has been left a place")
}

// How many pairs would fit, if the channels from `first` to `last` were taken too.
fn Draft.places_beside(self, first: Int, last: Int) -> Int {
  var places = 0, channel = 1
  while channel < @desk.size {
    fits = @has_room(channel, true) and (channel + 1 < first or channel > last)
    places += Int(fits)
    channel += if fits { 2 } else { 1 }
  }

  places
}

// What a channel could be given to: a waiting input that wishes for it and has room there, or, if
// it `can_start_pair`, any waiting pair.
data Offer { single: Size? = none, pair: Size? = none, can_start_pair: Bool }

// Puts as many waiting inputs as it can on the channels that they wish for, and leaves a place for
// every pair that still waits. It goes up the desk, and grants each wish that the best outcome
// allows, so a tie goes to the lowest channel.
fn Draft.grant(edit self, wishes: [Int?]) {
  proved require wishes.size == @requests.size
  claim builds_on(self, old self)
  claim every input, channel in @channels {
    channel == (old @channels)[input] or channel == wishes[input]
  }

  claim every rival: List<Int> {
    if completes(rival, old self) { granted(wishes, rival) <= granted_so_far(wishes, @channels) }
  }

  if wishes.all(it => it is none) { return }

  offers = @offers(wishes)
  var owed = 2 * @waiting_pairs()
  most = most_grants(offers, owed)
  spec (start, most_owed) = (self, owed)
  var at = 0
  while at < offers.size {
    invariant 0 <= at <= offers.size and 0 <= owed <= most_owed
    invariant builds_on(self, start)
    invariant every input, channel in @channels {
      channel == start.channels[input]
        or (channel == wishes[input] and channel is some(it) and it <= at)
    }

    invariant every later in at..offers.size { @holders[later] == start.holders[later] }

    // The best outcome is still within reach.
    invariant granted_so_far(wishes, @channels) + most_from(offers, at, owed)
      == granted_so_far(wishes, start.channels) + most_from(offers, 0, most_owed)

    (offer, best) = (offers[at], most[at][owed])
    if offer.single is some(input) and 1 + most[at + 1][after_single(owed)] == best {
      proof grants_one_more(wishes, @channels, input, at + 1)
      @put(input, at + 1)
      (at, owed) = (at + 1, after_single(owed))
    } else if offer.pair is some(input) and 1 + most[at + 2][after_pair(owed)] == best {
      proof grants_one_more(wishes, @channels, input, at + 1)
      @put(input, at + 1)
      (at, owed) = (at + 2, after_pair(owed))
    } else {
      (at, owed) = (at + 1, after_gap(owed, offer))
    }
  }

  prove every rival: List<Int> {
    if completes(rival, start) {
      granted(wishes, rival)
        <= granted_so_far(wishes, start.channels) + most_from(offers, 0, most_owed)
    }
  } by {
    no_rival_grants_more(start, wishes, offers, rival)
  }
}

// Returns an offer for each channel, from number 1 on.
fn Draft.offers(self, wishes: [Int?]) -> List<Offer> {
  proved require wishes.size == @requests.size
  claim are_offers(self, wishes, wishes.size, result)

  var offers = List.filled_by(@desk.size, at => Offer { can_start_pair: @has_room(at + 1, true) })
  for input, wish in wishes {
    invariant are_offers(self, wishes, input, offers)

    channel = wish else continue
    is_pair = @requests[input].is_pair
    if @channels[input] is not none or not @has_room(channel, is_pair) { continue }
    edit offer = offers[channel - 1]
    if is_pair { offer.pair = input } else { offer.single = input }
  }

  offers
}

// Going up the desk, `owed` is how many channels are still to be found for the waiting pairs. It's
// odd just after a left side has been set aside, which is wasted if the next channel is granted.
fn after_single(owed: Int) -> Int { owed + owed % 2 }
fn after_pair(owed: Int) -> Int { max(0, after_single(owed) - 2) }

fn after_gap(owed: Int, offer: Offer) -> Int {
  if owed % 2 == 1 or (owed > 0 and offer.can_start_pair) { owed - 1 } else { owed }
}

// A score that's still below 0 after a wish has been granted on every channel.
const no_room = -largest_desk - 1

// `result[at][owed]` is the most wishes that can be granted from `offers[at]` on, while finding
// that many channels for pairs. It's below 0 if they can't be found.
fn most_grants(offers: [Offer], most_owed: Int) -> List<List<Int>> {
  proved require most_owed >= 0 and most_owed % 2 == 0
  claim is_filled_from(result, offers, most_owed, 0)

  var most = List.filled(offers.size + 1, List<Int>())
  most[offers.size] = List.filled_by(most_owed + 1, owed => if owed == 0 { 0 } else { no_room })
  for at, offer in reverse offers {
    invariant is_filled_from(most, offers, most_owed, at)

    most[at] = List.filled_by(most_owed + 1, owed => {
      var best = most[at + 1][after_gap(owed, offer)]
      if offer.single is not none { best = max(best, 1 + most[at + 1][after_single(owed)]) }
      if offer.pair is not none { best = max(best, 1 + most[at + 2][after_pair(owed)]) }
      best
    })
  }

  most
}
