// A pin asks for an input to be on a certain channel. This says which input that is tonight.
// ./pin_status says whether it's met, and ./new_pin makes one.
import ./patch { DeskSize }
import ./same_input { Pick, Spot, unlikeness }

pub data Pin { channel: DeskSize, input: Pick }

// Returns the channel that each input is pinned to. If two pins have come to mean one input, the
// one that's more like it counts, or else the lower.
pub fn pinned_channels(pins: [Pin], inputs: [Spot]) -> List<Int?> {
  claim result.size == inputs.size
  claim every at, channel in result {
    if channel is not none {
      any pin in pins { pin.channel == channel and pin.input.find_in(inputs) == at }
    }
  }

  claim every pin in pins {
    if pin.input.find_in(inputs) is some(at) { result[at] is not none }
  }

  var best: List<(Int, Int)?> = List.filled(inputs.size, none)
  for done, pin in pins {
    invariant best.size == inputs.size and every at, held in best {
      if held is some((_, channel)) {
        any it in pins { it.channel == channel and it.input.find_in(inputs) == at }
      }
    }

    invariant every it in pins[..done] {
      if it.input.find_in(inputs) is some(at) { best[at] is not none }
    }

    at = pin.input.find_in(inputs) else continue
    rank = (unlikeness(pin.input.spot(), inputs[at]), Int(pin.channel))
    if not (best[at] is some(held) and held < rank) { best[at] = rank }
  }

  best.map(it => it?.1)
}
