// Gives each line its channels on the desk.
import ./fold { Line }
import ./knapsack { Cost, total_channels }

pub const largest_desk = 128

pub type DeskSize = Int where 1 <= it <= largest_desk, "Give a number from 1 to 128."

// Many desks can only link channels 1 and 2, 3 and 4, and so on. The number of a `dead` channel is
// kept while the desk is too small to have it.
pub data Desk { size: DeskSize, pairs_start_odd: Bool = true, dead: DeskSize? = none }

// Returns the dead channel, if the desk has it.
pub fn Desk.dead_channel(self) -> Int? {
  channel = try @dead
  if channel <= @size { channel } else { none }
}

pub fn Desk.resized(self, size: DeskSize) -> Desk { Desk { ..self, size } }

pub fn Desk.working_channels(self) -> Int { @size - Int(@dead_channel() is not none) }

// How many channels some inputs have to pass over. If they're all pairs, the dead channel may
// strand the one beside it too. One that's off the desk counts only for inputs that don't fit.
fn Desk.channels_lost(self, cost: Cost) -> Int {
  dead = @dead else return 0
  if cost.channels < dead { return 0 }
  strands_one = not cost.has_single and (@pairs_start_odd or dead % 2 == 0)
  1 + Int(strands_one)
}

// How far along the desk the inputs have to reach.
pub spec fn reach(desk: Desk, cost: Cost) -> Int { cost.channels + desk.channels_lost(cost) }

pub fn Desk.size_for(self, cost: Cost) -> Int {
  claim result == reach(self, cost)

  // The desk would do at that size, and at none below it.
  claim every size: DeskSize { @resized(size).fits(cost) == (size >= result) }

  cost.channels + @channels_lost(cost)
}

pub fn Desk.fits(self, cost: Cost) -> Bool {
  claim if result { cost.channels <= @working_channels() }
  claim if cost.channels < @working_channels() { result }
  claim if cost.has_single or @dead_channel() is none {
    result == (cost.channels <= @working_channels())
  }

  cost.channels <= @size - @channels_lost(cost)
}

pub type Channel = empty | single(Line) | left(Line) | right(Line)

// The channel at this position is a line by itself, or is beside the other half of its pair.
pub spec fn is_sound(channels: [Channel], at: Int, desk: Desk) -> Bool {
  match channels.get(at) else :empty {
    :empty => true
    :single(line) => not line.is_pair()
    :left(line) => line.is_pair()
      and at + 1 < channels.size
      and channels[at + 1] == :right(line)
      and (at % 2 == 0 or not desk.pairs_start_odd)
    :right(line) => at > 0 and channels[at - 1] == :left(line)
  }
}

pub spec fn times_patched(channels: [Channel], line: Line) -> Int {
  channels.count_of(:single(line)) + channels.count_of(:left(line))
}

// The lines as they come along the desk, with each pair once.
pub spec fn lines_on(channels: [Channel]) -> [Line] {
  channels.flat_map(channel => if channel is :single(line) | :left(line) { [line] } else { [] })
}

// The channels have the lines in their own order, except that on a full desk whose pairs start on
// odd channels, a pair may be one place early.
pub spec fn is_in_order(channels: [Channel], lines: [Line], desk: Desk) -> Bool {
  order = lines_on(channels)
  (order == lines or (desk.pairs_start_odd and channels.size == desk.size))
    and only_pairs_are_early(order, lines)
}

pub spec fn only_pairs_are_early(order: [Line], lines: [Line]) -> Bool {
  opaque

  order.size == lines.size
    and order.filter(line => line.is_pair()) == lines.filter(line => line.is_pair())
    and order.filter(line => not line.is_pair()) == lines.filter(line => not line.is_pair())
    and every at, line in lines {
      if line.is_pair() { order[at] == line or (at > 0 and order[at - 1] == line) }
    }
}

// A channel is left empty only so that a pair can start on the next.
pub spec fn wastes_none(channels: [Channel], desk: Desk) -> Bool {
  every at, channel in channels {
    if channel is :empty {
      desk.pairs_start_odd and channels.get(at + 1) is some(:left(_))
    }
  }
}

// Returns the channels from number 1 on, with the lines in their own order as far as that can be. A
// pair that would start on an even channel skips one if the desk has any to spare. Otherwise it
// goes ahead of the line before it. These are the usual channels, as if every one worked.
pub fn patch(lines: [Line], desk: Desk) -> List<Channel> {
  proved require total_channels(lines) <= desk.size
  claim result.size <= desk.size
  claim result.size - result.count_of(:empty) == total_channels(lines)
  claim every at in 0..result.size { is_sound(result, at, desk) }
  claim every line: Line { times_patched(result, line) == lines.count_of(line) }
  claim is_in_order(result, lines, desk)
  claim wastes_none(result, desk)

  var channels = List<Channel>()
  var spare = desk.size - lines.sum(line => line.cost().channels)
  for done, line in lines {
    invariant spare >= 0 and channels.size + spare + total_channels(lines[done..]) == desk.size
    invariant channels.size - channels.count_of(:empty) == total_channels(lines[..done])
    invariant every it: Line { times_patched(channels, it) == lines[..done].count_of(it) }
    invariant lines_on(channels) == lines[..done] or (desk.pairs_start_odd and spare == 0)
    invariant only_pairs_are_early(lines_on(channels), lines[..done])
    invariant wastes_none(channels, desk)

    // This is why it's safe to displace a line: an odd-numbered last channel can't be half a pair.
    invariant every at in 0..channels.size { is_sound(channels, at, desk) }

    spec before = lines_on(channels)
    if not line.is_pair() {
      channels.push(:single(line))
    } else if channels.size % 2 == 0 or not desk.pairs_start_odd {
      channels += [:left(line), :right(line)]
    } else if spare > 0 {
      channels += [:empty, :left(line), :right(line)]
      spare -= 1
    } else {
      displaced = channels.remove(channels.size - 1)
      channels += [:left(line), :right(line), displaced]
      prove before.size > 0 and not before[before.size - 1].is_pair()
      prove lines_on(channels) == before[..before.size - 1] + [line, before[before.size - 1]]
    }

    prove goes_last_or_early(before, line, lines_on(channels))
    proof stays_in_order(before, lines[..done], line, lines_on(channels))
    prove lines[..done + 1] == lines[..done] + [line]
  }

  channels
}

// Returns the channel that `patch` gave each line. The pairs keep their order among themselves, and
// so do the rest.
pub fn channels_of(lines: [Line], channels: [Channel]) -> List<Int> {
  var pairs = List<Int>(), singles = List<Int>()
  for at, channel in reverse channels {
    if channel is :left(_) { pairs.push(at + 1) }
    if channel is :single(_) { singles.push(at + 1) }
  }

  var found = List<Int>()
  for line in lines {
    found.push(
      (if line.is_pair() { pairs.pop() } else { singles.pop() }) else panic("it was patched")
    )
  }

  found
}

spec fn goes_last_or_early(before: [Line], line: Line, after: [Line]) -> Bool {
  after == before + [line]
    or (line.is_pair()
      and before.last() is some(last)
      and not last.is_pair()
      and after == before[..before.size - 1] + [line, last])
}

proof fn stays_in_order(before: [Line], lines: [Line], line: Line, after: [Line]) {
  require only_pairs_are_early(before, lines) and goes_last_or_early(before, line, after)
  claim only_pairs_are_early(after, lines + [line])

  if after != before + [line] {
    prove before == before[..before.size - 1] + [before[before.size - 1]]
  }
}
