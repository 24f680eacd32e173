// Gives each line its channels on the desk.
import ./fold { Line }
import ./knapsack { total_channels }

pub const largest_desk = 128

pub type DeskSize = Int where 1 <= it <= largest_desk, "Give a number from 1 to 128."

// Many desks can only link channels 1 and 2, 3 and 4, and so on.
pub data Desk { size: DeskSize, pairs_start_odd: Bool = true }

pub type Channel = empty | single(Line) | left(Line) | right(Line)

// The channel at this position is a line by itself, or is beside the other half of its pair.
pub spec fn is_sound(channels: [Channel], at: Int, desk: Desk) -> Bool {
  match channels.get(at) else :empty {
    :empty => true
    :single(line) => not line.is_pair()
    :left(line) => line.is_pair()
      and at + 1 < channels.size
      and channels[at + 1] == :right(line)
      and (at % 2 == 0 or not desk.pairs_start_odd)
    :right(line) => at > 0 and channels[at - 1] == :left(line)
  }
}

pub spec fn times_patched(channels: [Channel], line: Line) -> Int {
  channels.count_of(:single(line)) + channels.count_of(:left(line))
}

// Returns the channels from number 1 on, with the lines in their own order as far as that can be. A
// pair that would start on an even channel skips one if the desk has any to spare. Otherwise it
// goes ahead of the line before it.
pub fn patch(lines: [Line], desk: Desk) -> List<Channel> {
  proved require total_channels(lines) <= desk.size
  claim result.size <= desk.size
  claim result.size - result.count_of(:empty) == total_channels(lines)
  claim every at in 0..result.size { is_sound(result, at, desk) }
  claim every line: Line { times_patched(result, line) == lines.count_of(line) }

  var channels = List<Channel>()
  var spare = desk.size - lines.sum(line => line.cost().channels)
  for done, line in lines {
    invariant spare >= 0 and channels.size + spare + total_channels(lines[done..]) == desk.size
    invariant channels.size - channels.count_of(:empty) == total_channels(lines[..done])
    invariant every it: Line { times_patched(channels, it) == lines[..done].count_of(it) }

    // This is why it's safe to displace a line: an odd-numbered last channel can't be half a pair.
    invariant every at in 0..channels.size { is_sound(channels, at, desk) }

    if not line.is_pair() {
      channels.push(:single(line))
    } else if channels.size % 2 == 0 or not desk.pairs_start_odd {
      channels += [:left(line), :right(line)]
    } else if spare > 0 {
      channels += [:empty, :left(line), :right(line)]
      spare -= 1
    } else {
      displaced = channels.remove(channels.size - 1)
      channels += [:left(line), :right(line), displaced]
    }
  }

  channels
}
