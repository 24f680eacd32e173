// Says whether each of a show's pins is met, and if not, why.
import ./obstacles { Obstacle, PinFacts, check_pin, why_missed }
import ./outline { Branch, or_unnamed }
import ./patch { Desk }
import ./pins { Pin, pinned_channels }
import ./same_input { Spot, spots_in_outline_order }
import ./sheet { Feed, Sheet }

// `input` is where the pin's input is on the list, if it's there and this is its pin.
pub data PinStatus { key channel: Int, feed: Feed, input: Spot?, obstacle: Obstacle? }

// It goes by the sheet, so it's true of a played list too. A show that's short has none.
pub fn statuses(band: Branch, pins: [Pin], desk: Desk, sheet: read Sheet?) -> List<PinStatus> {
  claim result.size == pins.size and every at, pin in pins { result[at].channel == pin.channel }

  if pins.is_empty() { return [] }

  inputs = if sheet is some(it) { spots_in_outline_order(it) } else { [] }
  pinned = pinned_channels(pins, inputs)
  var met = List<Spot>()
  for at, input in inputs {
    if pinned[at] == input.channel { met.push(input) }
  }

  pins.map(pin => {
    channel = Int(pin.channel)
    holder = pinned.find(some(channel))
    facts = PinFacts {
      channel,
      has_list: sheet is not none,
      input: if holder is none { pin.input.find_in(inputs) } else { holder },
      has_other_pin: holder is none,
    }

    obstacle = obstacle_to(facts, inputs, met, desk)
    if holder is some(at) {
      PinStatus { channel, feed: inputs[at].feed, input: inputs[at], obstacle }
    } else {
      PinStatus { channel, feed: as_named_now(band, pin.input.spot()), input: none, obstacle }
    }
  })
}

// Returns none if the pin is met.
fn obstacle_to(pin: PinFacts, inputs: [Spot], met: [Spot], desk: Desk) -> Obstacle? {
  at = check_pin(pin, desk) catch obstacle { return obstacle }
  if inputs[at].channel == pin.channel { return none }
  why_missed(inputs[at], pin.channel, met, desk)
}

// An input that's off the list may have been renamed with its instrument, or its player may have.
fn as_named_now(band: Branch, spot: Spot) -> Feed {
  var feed = copy spot.feed
  if band.find(feed.player.id) is some(player) { feed.player.name = or_unnamed(player.name) }
  if spot.namesake is some(id)
      and band.find(id) is some(instrument)
      and instrument.content is :instrument([only])
      and only.name == instrument.name {
    feed.name = or_unnamed(only.name)
  }

  feed
}
