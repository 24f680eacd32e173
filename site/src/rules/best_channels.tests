import random
import ./helpers { places_for_pairs }
import ./knapsack { Cost }
import ./patch { DeskSize }

fn single(pin: Int? = none, home: Int? = none) -> Request { Request { is_pair: false, pin, home } }
fn pair(pin: Int? = none, home: Int? = none) -> Request { Request { is_pair: true, pin, home } }

test "a pin comes before a home, and whoever loses theirs takes the lowest free channel" {
  requests = [single(home: 2), single(home: 3), single(pin: 2, home: 4)]
  expect number(requests, Desk { size: 4 }) == [1, 3, 2]
}

test "two pins beat the one pair that's in their way" {
  requests = [pair(pin: 1), pair(pin: 2), pair(pin: 3)]
  expect number(requests, Desk { size: 6, pairs_start_odd: false }) == [1, 5, 3]
}

test "a pair is left a place, at the cost of the highest home" {
  requests = [single(home: 3), single(home: 1), pair()]
  expect number(requests, Desk { size: 4 }) == [2, 1, 3]
}

test "a single input passes over the last place for a pair" {
  expect number([single(), pair(), single(home: 3)], Desk { size: 4 }) == [4, 1, 3]
}

test "a wish that the desk can't meet has no effect" {
  pin = each(-1, 0, 2, 5, 6, Int.max_value())
  expect number([pair(pin: pin, home: 3), single(home: 5)], Desk { size: 4 }) == [3, 1]
}

test "a dead channel meets no pin and is no home, for either side of a pair" {
  requests = [single(pin: 3, home: 3), pair(pin: 2, home: 3), single(home: 1)]
  expect number(requests, Desk { size: 5, pairs_start_odd: false, dead: 3 }) == [2, 4, 1]
}

// The model lists every legal numbering, and takes the best by the three steps in turn.
fn legal_numberings(requests: [Request], desk: Desk, taken: [Int]) -> List<List<Int>> {
  request = requests.first() else return [[]]
  var found = List<List<Int>>()
  for channel in 1..=desk.size {
    wanted: List<Int> = if request.is_pair { [channel, channel + 1] } else { [channel] }
    if wanted.any(it => it > desk.size or it == desk.dead or taken.has(it)) { continue }
    if request.is_pair and desk.pairs_start_odd and channel % 2 == 0 { continue }
    for rest in legal_numberings(requests[1..], desk, taken + wanted) {
      found.push([channel] + rest)
    }
  }

  found
}

// A lower rank is better. Of two sorted lists of one size, the lesser has the lowest channel on
// which they differ.
fn rank(requests: [Request], channels: [Int]) -> (Int, List<Int>, Int, List<Int>, List<Int>) {
  var pinned = List<Int>(), at_home = List<Int>()
  for input, channel in channels {
    if requests[input].pin == channel {
      pinned.push(channel)
    } else if requests[input].home == channel {
      at_home.push(channel)
    }
  }

  (-pinned.size, pinned.sorted(), -at_home.size, at_home.sorted(), channels)
}

// The desk is full or nearly so. No two inputs have one pin or one home, but some are off the desk.
fn random_requests(edit rng: random.Rng, size: Int) -> List<Request> {
  var pins = List.filled_by(size + 1, at => at + 1), homes = copy pins
  rng.shuffle(edit pins)
  rng.shuffle(edit homes)
  pin_odds = rng.below(4)
  var requests = List<Request>(), left = size - rng.below(3)
  while left > 0 {
    is_pair = left > 1 and rng.below(5) < 2
    requests.push(Request {
      is_pair,
      pin: if rng.below(4) < pin_odds { pins.pop() } else { none },
      home: if rng.below(4) > 0 { homes.pop() } else { none },
    })

    left -= 1 + Int(is_pair)
  }

  requests
}

test "the numbering is the best of all that are legal, ties included" (seed: u32) {
  set_time_limit(2m)
  var rng = random.new(seed)
  for size in 1..=8 {
    requests = random_requests(edit rng, size)
    for pairs_start_odd in [true, false] {
      desk = Desk { size, pairs_start_odd }
      expect number(requests, desk)
        == legal_numberings(requests, desk, []).min_by(it => rank(requests, it))
    }
  }
}

fn cost_of(requests: [Request]) -> Cost {
  Cost {
    channels: requests.sum(it => 1 + Int(it.is_pair)),
    sacrifice: 0,
    has_single: requests.any(it => not it.is_pair),
  }
}

test "with a dead channel too, the numbering is the best of all that are legal" (seed: u32) {
  set_time_limit(2m)
  var rng = random.new(seed)
  for size in 2..=8 {
    requests = random_requests(edit rng, size - 1)
    for pairs_start_odd in [true, false] {
      desk = Desk { size, pairs_start_odd, dead: DeskSize.of(1 + rng.below(size + 1)) }
      best = legal_numberings(requests, desk, []).min_by(it => rank(requests, it))
      expect desk.fits(cost_of(requests)) == (best is not none)
      if best is some(channels) { expect number(requests, desk) == channels }
    }
  }
}

test "on every desk, inputs fit just when there are enough working channels and places for pairs" {
  set_time_limit(2m)
  pairs_start_odd = each(true, false)
  for size in 1..=largest_desk {
    for dead in 1..=largest_desk {
      desk = Desk { size, pairs_start_odd, dead }
      (working, places) = (size - Int(dead <= size), places_for_pairs(desk))
      for pairs in 0..=places + 1 {
        for singles in [0, 1, max(0, working - 2 * pairs), max(0, working - 2 * pairs + 1)] {
          cost = Cost { channels: 2 * pairs + singles, sacrifice: 0, has_single: singles > 0 }
          expect desk.fits(cost) == (pairs <= places and cost.channels <= working)
        }
      }
    }
  }
}

test "every input finds a place on a crowded desk of any size, and can stay there" (
  seed: u32,
  desk: Desk,
) {
  var rng = random.new(seed)
  var requests = random_requests(edit rng, desk.working_channels())

  // The fold would have had to give up one of these pairs.
  if not desk.fits(cost_of(requests)) { requests[0].is_pair = false }
  channels = number(requests, desk)
  for input, channel in channels {
    expect desk.dead != channel and desk.dead != channel + Int(requests[input].is_pair)
    requests[input].home = channel
  }

  expect number(requests, desk) == channels
}
