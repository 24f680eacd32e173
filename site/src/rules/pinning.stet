// Whether each of a show's pins is met and why not, and whether a new one can be.
import ./outline { Branch, or_unnamed }
import ./patch { Desk }
import ./pins { Pin, pinned_channels }
import ./renumbered_sheet { renumber }
import ./same_input { Pick, Spot, spots_in_outline_order }
import ./sheet { Feed, Sheet }

// Why a pin isn't met, or why it or a dead channel is refused.
pub type Obstacle =
  | locked  // Another tab has marked the show as played, or deleted it.
  | no_list
  | off_list
  | has_other_pin
  | off_desk(size: Int)
  | dead(channel: Int)
  | number_taken(by: Feed)
  | last_channel
  | even_channel
  | overlap(Spot)
  | crowds_a_pair

// `input` is where the pin's input is on the list, if it's there and this is its pin.
pub data PinStatus { key channel: Int, feed: Feed, input: Spot?, obstacle: Obstacle? }

// It goes by the sheet, so it's true of a played list too. A show that's short has none.
pub fn statuses(band: Branch, pins: [Pin], desk: Desk, sheet: read Sheet?) -> List<PinStatus> {
  claim result.size == pins.size and every at, pin in pins { result[at].channel == pin.channel }

  if pins.is_empty() { return [] }

  inputs = if sheet is some(it) { spots_in_outline_order(it) } else { [] }
  pinned = pinned_channels(pins, inputs)
  var met = List<Spot>()
  for at, input in inputs {
    if pinned[at] == input.channel { met.push(input) }
  }

  pins.map(pin => {
    channel = Int(pin.channel)
    if pinned.find_where(it => it == channel) is some(at) {
      input = inputs[at]
      obstacle = if input.channel == channel {
        none
      } else {
        some(obstacle_to(input, channel, met, desk))
      }

      return PinStatus { channel, feed: input.feed, input, obstacle }
    }

    obstacle: Obstacle = match (sheet, pin.input.find_in(inputs)) {
      _ if desk.dead_channel() == channel => :dead(channel)
      (none, _) => :no_list
      (_, none) => :off_list
      else => :has_other_pin
    }

    PinStatus { channel, feed: as_named_now(band, pin.input.spot()), input: none, obstacle }
  })
}

// Says what keeps an input off a channel, where the inputs that are `met` are on their pins.
fn obstacle_to(input: Spot, channel: Int, met: [Spot], desk: Desk) -> Obstacle {
  is_pair = input.feed.form is :left
  if channel > desk.size { return :off_desk(desk.size) }
  if desk.dead_channel() == channel { return :dead(channel) }
  if is_pair and desk.pairs_start_odd and channel % 2 == 0 { return :even_channel }
  if is_pair and channel == desk.size { return :last_channel }
  if is_pair and desk.dead_channel() == channel + 1 { return :dead(channel + 1) }
  in_the_way: read Spot? = met.first_where(
    it => it.channel <= channel + Int(is_pair)
      and channel <= it.channel + Int(it.feed.form is :left)
  )
  if in_the_way is some(other) { :overlap(other) } else { :crowds_a_pair }
}

// An input that's off the list may have been renamed with its instrument, or its player may have.
fn as_named_now(band: Branch, spot: Spot) -> Feed {
  var feed = copy spot.feed
  if band.find(feed.player.id) is some(player) { feed.player.name = or_unnamed(player.name) }
  if spot.namesake is some(id)
      and band.find(id) is some(instrument)
      and instrument.content is :instrument([only])
      and only.name == instrument.name {
    feed.name = or_unnamed(only.name)
  }

  feed
}

// Returns the pins, by channel, with this one in place of any that its input had. It fails unless
// the new pin would be met, and so would all the others that are.
pub fn with_pin(
  band: Branch,
  pins: [Pin],
  desk: Desk,
  sheet: Sheet,
  picked: Pick,
  number: Int,
) -> List<Pin> fails Obstacle {
  claim if succeeds { desk.dead != number }
  claim if succeeds {
    every channel: Int {
      result.count(it => it.channel == channel) <= max(1, pins.count(it => it.channel == channel))
    }
  }

  if not 1 <= number <= desk.size { fail Obstacle.off_desk(desk.size) }
  if desk.dead_channel() == number { fail Obstacle.dead(number) }
  inputs = spots_in_outline_order(sheet)
  at = picked.find_in(inputs) else fail Obstacle.off_list
  before = statuses(band, pins, desk, sheet)
  own: read PinStatus? = before.first_where(it => it.input == inputs[at])
  if own is some(status) and status.channel == number and status.obstacle is none { return pins }

  others = before.filter(it => it.channel != own?.channel)
  if others.first_where(it => it.channel == number) is some(other) {
    fail Obstacle.number_taken(other.feed)
  }

  var changed = pins.filter(it => it.channel != own?.channel)
  prove every it in changed { it.channel != number }
  prove every channel: Int {
    changed.count(it => it.channel == channel) <= pins.count(it => it.channel == channel)
  }

  changed.push(Pin { channel: number, input: Pick(inputs, at) })
  changed.sort_by(it => it.channel)
  prove every channel: Int {
    changed.count(it => it.channel == channel) <= max(1, pins.count(it => it.channel == channel))
  }

  met = others.filter(it => it.obstacle is none).filter_map(it => it.input)
  for status in statuses(band, changed, desk, renumber(sheet, desk, changed, none)) {
    obstacle = status.obstacle else continue
    if status.channel == number { fail obstacle }
    if met.any(it => it.channel == status.channel) {
      fail obstacle_to(inputs[at], number, met, desk)
    }
  }

  changed
}
