import ./helpers { fallback, group, instrument, mono, places_for_pairs, random_night, stereo, trio }
import ./patch { DeskSize }

fn cost_on(band: Branch, needed: [Id], size: DeskSize) -> (Int, Int) {
  total = best_fold(band, needed, Desk { size }).total
  (total.channels, total.sacrifice)
}

test "nothing is given up on a desk that has room" {
  expect cost_on(trio(), [1, 2, 4, 5], 8) == (8, 0)
  expect cost_on(trio(), [1, 2, 4, 5], 48) == (8, 0)
}

test "a pair that was summed comes back when the drums have to fold anyway" {
  expect cost_on(trio(), [1, 2, 4, 5], 7) == (7, 6)
  expect cost_on(trio(), [1, 2, 4, 5], 6) == (6, 10)
  expect cost_on(trio(), [1, 2, 4, 5], 5) == (5, 16)
}

test "a fallback that leaves out the banjo is only taken when no song has one" {
  expect cost_on(trio(), [1, 2, 4, 5], 4) == (5, 16)
  expect cost_on(trio(), [1, 2, 4], 6) == (6, 3)
  expect cost_on(trio(), [1, 2, 4], 3) == (3, 19)
}

test "an empty set list takes no channels" { expect cost_on(trio(), [], 1) == (0, 0) }

test "of two fallbacks that hurt as much, the one with fewer channels is taken" {
  horns = instrument(1, "Horns", [mono("A"), mono("B"), mono("C")], fallbacks: [
    fallback("Two", 5, [mono("A"), mono("B")]),
    fallback("One", 5, [mono("A")]),
  ])
  expect cost_on(group(0, "Band", [horns]), [1], 2) == (1, 5)
}

test "a pair inside a fallback can be summed too, and both sacrifices count" {
  kit = instrument(1, "Kit", [mono("A"), mono("B"), mono("C")], fallbacks: [
    fallback("Overheads", 5, [stereo("Overheads", 2)]),
  ])
  expect cost_on(group(0, "Band", [kit]), [1], 1) == (1, 7)
}

// The model lists the channels, the sacrifice and the pairs of every way to fold a branch, and
// shares no code with the search.
fn all_costs(branch: Branch, needed: [Id]) -> List<(Int, Int, Int)> {
  wanted = leaves(branch).filter(id => needed.has(id))
  var costs = match branch.content {
    :instrument(inputs) => setup_costs(if wanted.is_empty() { [] } else { inputs }, 0)
    :group(children) => all_sums(children.map(child => all_costs(child, needed)), 0)
  }

  for option in branch.fallbacks {
    if branch.content is :instrument(_) {
      if not wanted.is_empty() { costs += setup_costs(option.inputs, option.sacrifice) }
    } else if wanted.all(id => option.inputs.any(it => it.hears.has(id))) {
      used = option.inputs.filter(it => it.hears.any(id => wanted.has(id)))
      costs += setup_costs(used, option.sacrifice)
    }
  }

  costs
}

fn leaves(branch: Branch) -> List<Id> {
  :group(children) = branch.content else return [branch.id]
  children.flat_map(child => leaves(child))
}

fn setup_costs(inputs: [Input], sacrifice: Int) -> List<(Int, Int, Int)> {
  all_sums(inputs.map(input => input_costs(input)), sacrifice)
}

fn input_costs(input: Input) -> List<(Int, Int, Int)> {
  match input.signal {
    :mono => [(1, 0, 0)]
    :stereo(in_mono) => [(2, 0, 1), (1, in_mono, 0)]
    :stereo_only => [(2, 0, 1)]
  }
}

fn all_sums(menus: [List<(Int, Int, Int)>], sacrifice: Int) -> List<(Int, Int, Int)> {
  var sums: List<(Int, Int, Int)> = [(0, sacrifice, 0)]
  for menu in menus {
    pairs = sums.flat_map(a => menu.map(b => (a.0 + b.0, a.1 + b.1, a.2 + b.2)))
    sums = Set.of(pairs).keys()
  }

  sums
}

test "the search agrees with trying every combination" (seed: u32) {
  (band, needed) = random_night(seed)
  costs = all_costs(band, needed).map(it => (it.0, it.1))
  for desk in 1..=12 {
    best = costs.filter(it => it.0 <= desk).min_by(it => (it.1, it.0)) else costs.min()
    expect cost_on(band, needed, desk) == best
  }
}

test "with a dead channel too, the search agrees with trying every combination" (seed: u32) {
  set_time_limit(2m)
  (band, needed) = random_night(seed)
  costs = all_costs(band, needed)
  for size in 1..=9 {
    for dead in 1..=size {
      for pairs_start_odd in [true, false] {
        desk = Desk { size, pairs_start_odd, dead }
        total = best_fold(band, needed, desk).total
        if least_on(costs, desk) is some(least) {
          expect desk.fits(total) and (total.sacrifice, total.channels) == least
        } else {
          enough = desk.size_for(total)
          expect enough > size and least_on(costs, desk.resized(enough)) is not none
          expect least_on(costs, desk.resized(enough - 1)) is none
        }
      }
    }
  }
}

// The least sacrifice, and then the fewest channels, on a desk that has its dead channel.
fn least_on(costs: [(Int, Int, Int)], desk: Desk) -> (Int, Int)? {
  places = places_for_pairs(desk)
  costs.filter(it => it.0 < desk.size and it.2 <= places).map(it => (it.1, it.0)).min()
}
