// Adds a pin to a show's, or refuses it.
import ./obstacles { Obstacle, PinFacts, check_pin, why_missed }
import ./outline { Branch }
import ./patch { Desk, DeskSize }
import ./pin_status { PinStatus, statuses }
import ./pins { Pin }
import ./renumbered_sheet { renumber }
import ./same_input { Pick, Spot, spots_in_outline_order }
import ./sheet { Sheet }

// Returns the pins, by channel, with this one in place of any that its input had. It fails unless
// the new pin would be met, and so would all the others that are.
pub fn with_pin(
  band: Branch,
  pins: [Pin],
  desk: Desk,
  sheet: Sheet,
  picked: Pick,
  number: DeskSize,
) -> List<Pin> fails Obstacle {
  proved require number <= desk.size
  claim if succeeds { desk.dead != number }
  claim if succeeds { doubles_no_number(pins, result) }

  inputs = spots_in_outline_order(sheet)
  input = picked.find_in(inputs)
  before = statuses(band, pins, desk, sheet)
  own: read PinStatus? = before.first_where(it => input is some(at) and it.input == inputs[at])
  others = before.filter(it => it.channel != own?.channel)
  taken: read PinStatus? = others.first_where(it => it.channel == number)
  at = check_pin(PinFacts { channel: number, input, number_taken_by: taken?.feed }, desk)
  if own is some(status) and status.channel == number and status.obstacle is none { return pins }

  changed = replace_pin(pins, own?.channel, Pin { channel: number, input: Pick(inputs, at) })
  after = statuses(band, changed, desk, renumber(sheet, desk, changed, none))
  check_all_met(inputs[at], number, others, after, desk)
  changed
}

spec fn doubles_no_number(before: [Pin], after: [Pin]) -> Bool {
  every channel: Int {
    after.count(it => it.channel == channel) <= max(1, before.count(it => it.channel == channel))
  }
}

// Takes off any pin that has the `old_number`, and adds this one.
fn replace_pin(pins: [Pin], old_number: Int?, take pin: Pin) -> List<Pin> {
  proved require every it in pins { it.channel == old_number or it.channel != pin.channel }
  claim doubles_no_number(pins, result)

  var changed = pins.filter(it => it.channel != old_number)

  changed.push(pin)
  changed.sort_by(it => it.channel)
  changed
}

// Fails unless the input's new pin is met `after` the change, along with the `others` that were.
fn check_all_met(input: Spot, number: Int, others: [PinStatus], after: [PinStatus], desk: Desk) {
  met = others.filter(it => it.obstacle is none).filter_map(it => it.input)
  for status in after {
    obstacle = status.obstacle else continue
    if status.channel == number { fail obstacle }
    if met.any(it => it.channel == status.channel) { fail why_missed(input, number, met, desk) }
  }
}
