// Why `grant` grants the most. Its table holds `most_from`, it grants just that many, and any legal
// numbering is one of the ways up the desk that `most_from` takes the best of.
part of best_channels

spec fn builds_on(later: Draft, earlier: Draft) -> Bool {
  later.desk == earlier.desk
    and later.requests == earlier.requests
    and later.channels.size == earlier.channels.size
    and every input, channel in earlier.channels {
      channel is none or later.channels[input] == channel
    }
}

// It's a legal numbering that leaves the draft's inputs where they are.
spec fn completes(channels: [Int], draft: Draft) -> Bool {
  is_legal(draft.requests, channels, draft.desk)
    and every input, channel in draft.channels { channel is none or channel == channels[input] }
}

spec fn granted_so_far(wishes: [Int?], channels: [Int?]) -> Int {
  range_list(0, wishes.size).count(i => channels[i] is not none and wishes[i] == channels[i])
}

spec fn waiting_pairs_in(draft: Draft) -> [Int] {
  range_list(0, draft.requests.size)
    .filter(i => draft.channels[i] is none and draft.requests[i].is_pair)
}

spec fn could_have(draft: Draft, wishes: [Int?], input: Int, channel: Int, is_pair: Bool) -> Bool {
  0 <= input < wishes.size
    and wishes[input] == channel
    and draft.channels[input] is none
    and draft.requests[input].is_pair == is_pair
    and draft.has_room(channel, is_pair)
}

// The offers are all real, and leave out no wish of the inputs that are `done`.
spec fn are_offers(draft: Draft, wishes: [Int?], done: Int, offers: [Offer]) -> Bool {
  offers.size == draft.desk.size
    and (every at, offer in offers {
      offer.can_start_pair == draft.has_room(at + 1, true)
        and (if offer.single is some(input) { could_have(draft, wishes, input, at + 1, false) })
        and (if offer.pair is some(input) { could_have(draft, wishes, input, at + 1, true) })
    })
    and every input in 0..done {
      if wishes[input] is some(channel) {
        (if could_have(draft, wishes, input, channel, false) {
          offers[channel - 1].single is not none
        })
          and (if could_have(draft, wishes, input, channel, true) {
            offers[channel - 1].pair is not none
          })
      }
    }
}

spec fn most_from(offers: [Offer], at: Int, owed: Int) -> Int {
  decreases offers.size - at

  offer = offers.get(at) else return if owed == 0 { 0 } else { no_room }
  whole = owed + owed % 2
  skips = owed % 2 == 1 or (owed > 0 and offer.can_start_pair)
  as_gap = most_from(offers, at + 1, owed - Int(skips))
  as_single = if offer.single is none { as_gap } else { 1 + most_from(offers, at + 1, whole) }
  as_pair = if offer.pair is none {
    as_gap
  } else {
    1 + most_from(offers, at + 2, max(0, whole - 2))
  }

  max(as_gap, max(as_single, as_pair))
}

spec fn is_filled_from(most: [List<Int>], offers: [Offer], most_owed: Int, first: Int) -> Bool {
  most.size == offers.size + 1 and every at in first..=offers.size {
    most[at].size == most_owed + 1
      and every owed in 0..=most_owed { most[at][owed] == most_from(offers, at, owed) }
  }
}

proof fn grants_one_more(wishes: [Int?], channels: [Int?], input: Int, channel: Int) {
  require channels.size == wishes.size and 0 <= input < wishes.size
  require channels[input] is none and wishes[input] == channel
  claim granted_so_far(wishes, channels.with_item_at(input, some(channel)))
    == granted_so_far(wishes, channels) + 1

  spec after = channels.with_item_at(input, some(channel))
  count_differs_at(
    range_list(0, wishes.size),
    input,
    i => channels[i] is not none and wishes[i] == channels[i],
    i => after[i] is not none and wishes[i] == after[i],
  )
}

proof fn keeps_grants(wishes: [Int?], channels: [Int], draft: Draft) {
  require completes(channels, draft) and wishes.size == channels.size
  claim granted(wishes, channels)
    == granted_so_far(wishes, draft.channels) + wins_of(wishes, channels, draft).size

  grants_add_up(wishes, channels, draft, wishes.size)
}

proof fn grants_add_up(wishes: [Int?], channels: [Int], draft: Draft, done: Int) {
  require completes(channels, draft) and wishes.size == channels.size and 0 <= done <= wishes.size
  claim range_list(0, done).count(i => wishes[i] == channels[i])
    == range_list(0, done)
        .count(i => draft.channels[i] is not none and wishes[i] == draft.channels[i])
      + range_list(0, done).count(i => draft.channels[i] is none and wishes[i] == channels[i])

  if done > 0 { grants_add_up(wishes, channels, draft, done - 1) }
}

// The channels on which a numbering grants the wishes of inputs that the draft has waiting.
spec fn wins_of(wishes: [Int?], channels: [Int], draft: Draft) -> [Int] {
  range_list(0, wishes.size)
    .filter(i => draft.channels[i] is none and wishes[i] == channels[i])
    .map(i => channels[i])
}

// The offers allow for pairs that start on these channels, and for wishes granted on those.
spec fn is_way_up(offers: [Offer], pairs: [Int], wins: [Int]) -> Bool {
  (every channel: Int { pairs.count_of(channel) <= 1 and wins.count_of(channel) <= 1 })
    and (every channel in pairs {
      1 <= channel < offers.size
        and offers[channel - 1].can_start_pair
        and not pairs.has(channel + 1)
        and not wins.has(channel + 1)
    })
    and every channel in wins {
      1 <= channel <= offers.size
        and if pairs.has(channel) {
          offers[channel - 1].pair is not none
        } else {
          offers[channel - 1].single is not none
        }
    }
}

spec fn count_above(channels: [Int], at: Int) -> Int { channels.count(it => it > at) }

proof fn count_steps_down(channels: [Int], at: Int) {
  claim count_above(channels, at - 1) == count_above(channels, at) + channels.count_of(at)
}

proof fn no_way_grants_more(offers: [Offer], pairs: [Int], wins: [Int], at: Int, owed: Int) {
  require is_way_up(offers, pairs, wins) and 0 <= at <= offers.size
  require 0 <= owed <= count_above(pairs, at) + count_above(pairs, at - 1)
  decreases offers.size - at
  claim count_above(wins, at) <= most_from(offers, at, owed)

  if at == offers.size { return }

  count_steps_down(wins, at + 1)
  spec whole = owed + owed % 2
  if not wins.has(at + 1) {
    spec skips = owed % 2 == 1 or (owed > 0 and offers[at].can_start_pair)
    no_way_grants_more(offers, pairs, wins, at + 1, owed - Int(skips))
  } else if pairs.has(at + 1) {
    no_way_grants_more(offers, pairs, wins, at + 2, max(0, whole - 2))
  } else {
    no_way_grants_more(offers, pairs, wins, at + 1, whole)
  }
}

proof fn no_rival_grants_more(draft: Draft, wishes: [Int?], offers: [Offer], rival: [Int]) {
  require wishes.size == draft.requests.size and are_offers(draft, wishes, wishes.size, offers)
  require completes(rival, draft)
  claim granted(wishes, rival)
    <= granted_so_far(wishes, draft.channels)
      + most_from(offers, 0, 2 * waiting_pairs_in(draft).size)

  spec pairs = waiting_pairs_in(draft).map(i => rival[i])
  spec wins = wins_of(wishes, rival, draft)
  prove every input, request in draft.requests {
    if draft.channels[input] is none { draft.has_room(rival[input], request.is_pair) }
  }

  prove every channel: Int { pairs.count_of(channel) <= 1 }
  prove every channel: Int { wins.count_of(channel) <= 1 }
  prove is_way_up(offers, pairs, wins)
  no_way_grants_more(offers, pairs, wins, 0, 2 * pairs.size)

  // The rival's other grants are those that the draft had already.
  keeps_grants(wishes, rival, draft)
}
