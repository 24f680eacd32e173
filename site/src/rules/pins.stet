// A pin asks for an input to be on a certain channel. This says which input that is tonight.
import ./changes { Spot, are_one_input, is_same_input }
import ./outline { Id }
import ./pairing { old_channels, unlikeness }
import ./patch { DeskSize }

// One input of a list, among all that were `alike` there. With those it can be followed to another
// list, and isn't taken for one of the others. The rest of its player's inputs with that mic could
// come to be like it by a rename, so it has their `namesakes` too. An old pin has none.
pub data Pick { alike: List<Spot>, which: Size, namesakes: List<Id> = [] } where which < alike.size

pub data Pin { channel: DeskSize, input: Pick }

pub fn Pick.new(inputs: [Spot], at: Size) -> Pick {
  own = inputs[at].feed
  unlike = inputs.filter(
    it => (it.feed.player.id, it.feed.mic) == (own.player.id, own.mic)
      and not is_same_input(it, inputs[at])
  )
  Pick {
    alike: inputs.filter(it => is_same_input(it, inputs[at])),
    which: inputs[..at].count(it => is_same_input(it, inputs[at])),
    namesakes: unlike.filter_map(it => it.namesake),
  }
}

pub fn Pick.spot(self) -> read Spot { @alike[@which] }

// Returns the input's position among these, or none if it has gone.
pub fn Pick.find_in(self, inputs: [Spot]) -> Size? {
  candidates = inputs.filter(
    now => @alike.any(was => is_same_input(was, now))
      and not (now.namesake is some(id) and @namesakes.has(id))
  )
  at = try old_channels(@alike, candidates).find_where(it => it == @spot().channel)
  inputs.find(candidates[at])
}

// However instruments are renamed, an input that's followed from one which wasn't like the picked
// one is never taken for that.
pub proof fn never_passes_by_rename(olds: [Spot], picked: Size, news: [Spot]) {
  require picked < olds.size
  claim if Pick(olds, picked).find_in(news) returns some(at) {
    every other in olds {
      if other.namesake is not none
          and other.namesake == news[at].namesake
          and are_one_input(other, news[at]) {
        are_one_input(other, olds[picked])
      }
    }
  }
}

// Returns the channel that each input is pinned to. If two pins have come to mean one input, the
// one that's more like it counts, or else the lower.
pub fn pinned_channels(pins: [Pin], inputs: [Spot]) -> List<Int?> {
  claim result.size == inputs.size
  claim every at, channel in result {
    if channel is not none {
      any pin in pins { pin.channel == channel and pin.input.find_in(inputs) == at }
    }
  }

  claim every pin in pins {
    if pin.input.find_in(inputs) is some(at) { result[at] is not none }
  }

  var best: List<(Int, Int)?> = List.filled(inputs.size, none)
  for done, pin in pins {
    invariant best.size == inputs.size and every at, held in best {
      if held is some((_, channel)) {
        any it in pins { it.channel == channel and it.input.find_in(inputs) == at }
      }
    }

    invariant every it in pins[..done] {
      if it.input.find_in(inputs) is some(at) { best[at] is not none }
    }

    at = pin.input.find_in(inputs) else continue
    rank = (unlikeness(pin.input.spot(), inputs[at]), Int(pin.channel))
    if not (best[at] is some(held) and held < rank) { best[at] = rank }
  }

  best.map(it => it?.1)
}
