import ./helpers { group, instrument, mono, random_night, stereo, trio }
import ./outline { Inputs }

fn names(band: Branch, needed: [Id], desk: Desk) -> Text {
  channels = match plan(band, needed, desk).outcome {
    :fits(channels) => channels
    :short(by) => return "short by {by}"
  }

  channels.map(channel => name_of(channel)).join(", ")
}

fn name_of(channel: Channel) -> Text {
  match channel {
    :empty => "-"
    :single(line) => line.input.name
    :left(line) => "{line.input.name} L"
    :right(line) => "{line.input.name} R"
  }
}

fn solo(inputs: Inputs) -> Branch { group(0, "Solo", [instrument(1, "Rig", inputs)]) }

test "lines keep the outline's order when pairs may start anywhere" {
  desk = Desk { size: 8, pairs_start_odd: false }
  expect names(trio(), [1, 2, 4], desk) == "Kick, Snare, Overhead, Piano L, Piano R, Amp, Room"
}

test "a pair skips a channel to start on an odd one, if there's one to spare" {
  expect names(trio(), [1, 2], Desk { size: 6 }) == "Kick, Snare, Overhead, -, Piano L, Piano R"
}

test "on a full desk, a pair goes ahead of the line before it" {
  expect names(trio(), [1, 2], Desk { size: 5 }) == "Kick, Snare, Piano L, Piano R, Overhead"
  two_pairs = solo([mono("A"), stereo("B", 1), stereo("C", 1)])
  expect names(two_pairs, [1], Desk { size: 5 }) == "B L, B R, C L, C R, A"
}

test "a spare channel is only skipped once" {
  band = solo([mono("A"), stereo("B", 1), mono("C"), stereo("D", 1)])
  expect names(band, [1], Desk { size: 7 }) == "A, -, B L, B R, D L, D R, C"
}

test "a pair becomes mono as a whole" {
  expect names(trio(), [1, 2], Desk { size: 4 }) == "Kick, Snare, Overhead, Piano"
}

test "the shortfall counts from the smallest fold that covers the set" {
  expect names(trio(), [1, 2, 4, 5], Desk { size: 3 }) == "short by 2"
  expect names(trio(), [1, 2, 4], Desk { size: 3 }) == "Kit, Piano, Amp"
}

test "a channel is left empty only in front of a pair" (seed: u32, desk: Desk) {
  (band, needed) = random_night(seed)
  :fits(channels) = plan(band, needed, desk).outcome else return
  for at, channel in channels {
    if channel is :empty { expect desk.pairs_start_odd and channels[at + 1] is :left(_) }
  }
}
