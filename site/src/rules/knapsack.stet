// Takes one item from each of several menus, so that the total sacrifice is as low as it can be.
// This is the multiple-choice knapsack problem, solved for every number of channels at once.

// It `has_single` if some input takes just one channel, and so can go where a pair can't.
pub data Cost { channels: Int, sacrifice: Int, has_single: Bool = false }

pub trait Priced { cost(self) -> Cost }

// One item from each menu, in the menus' order.
pub data Bundle<T> { items: List<T>, cost: Cost }

pub spec fn total_channels<T: Priced>(items: [T]) -> Int { items.sum(it => it.cost().channels) }
pub spec fn total_sacrifice<T: Priced>(items: [T]) -> Int { items.sum(it => it.cost().sacrifice) }

pub spec fn any_single<T: Priced>(items: [T]) -> Bool {
  any it in items { it.cost().has_single }
}

pub spec fn is_as_good(cost: Cost, channels: Int, sacrifice: Int, has_single: Bool) -> Bool {
  cost.channels == channels and cost.sacrifice <= sacrifice and (cost.has_single or not has_single)
}

// The menu has an item that takes as many channels as the rival does, sacrifices no more, and has a
// single input if the rival has.
pub spec fn can_match<T: Priced>(menu: [T], rival: T) -> Bool {
  any item in menu {
    is_as_good(item.cost(), rival.cost().channels, rival.cost().sacrifice, rival.cost().has_single)
  }
}

pub spec fn can_match_each<T: Priced>(menus: [List<T>], rivals: [T]) -> Bool {
  rivals.size == menus.size and every i in 0..menus.size { can_match(menus[i], rivals[i]) }
}

pub spec fn can_match_total<T: Priced>(bundles: [Bundle<T>], rivals: [T]) -> Bool {
  any it in bundles {
    is_as_good(it.cost, total_channels(rivals), total_sacrifice(rivals), any_single(rivals))
  }
}

pub spec fn is_bundle_of<T: Priced + Equal>(menus: [List<T>], bundle: Bundle<T>) -> Bool {
  bundle.items.size == menus.size
    and (every i in 0..menus.size { menus[i].has(bundle.items[i]) })
    and bundle.cost.channels == total_channels(bundle.items)
    and bundle.cost.sacrifice == total_sacrifice(bundle.items)
    and bundle.cost.has_single == any_single(bundle.items)
}

// Returns the bundle with the least sacrifice for each number of channels that a bundle can take.
// Where that has nothing but pairs, the best with a single input comes later in the list.
pub fn best_bundles<T: Priced + Equal + Copy + Owned>(menus: [List<T>]) -> List<Bundle<T>> {
  claim every bundle in result { is_bundle_of(menus, bundle) }
  claim if every menu in menus { menu.size > 0 } { result.size > 0 }
  claim every rivals: List<T> {
    if can_match_each(menus, rivals) { can_match_total(result, rivals) }
  }

  var best: List<Bundle<T>> = [Bundle { items: [], cost: Cost { channels: 0, sacrifice: 0 } }]
  for done, menu in menus {
    // `best` is the answer for the menus that are done.
    invariant every bundle in best { is_bundle_of(menus[..done], bundle) }
    invariant if every earlier in menus[..done] { earlier.size > 0 } { best.size > 0 }
    invariant every rivals: List<T> {
      if can_match_each(menus[..done], rivals) { can_match_total(best, rivals) }
    }

    spec before = best
    best = extend(best, menu)

    // A bundle matched all of the rivals but the last, and this menu matches the last.
    prove every rivals: List<T> {
      if can_match_each(menus[..done + 1], rivals) { can_match_total(best, rivals) }
    } by {
      spec (earlier, last) = (rivals[..done], rivals[done])
      prove can_match_total(before, earlier) and can_match(menu, last)
    }
  }

  best
}

spec fn is_sum(cost: Cost, a: Cost, b: Cost) -> Bool {
  cost.channels == a.channels + b.channels
    and cost.sacrifice == a.sacrifice + b.sacrifice
    and cost.has_single == (a.has_single or b.has_single)
}

spec fn matches_sum(cost: Cost, a: Cost, b: Cost) -> Bool {
  is_as_good(cost, a.channels + b.channels, a.sacrifice + b.sacrifice, a.has_single or b.has_single)
}

// Adds each item of the menu to each bundle, and keeps the best for each number of channels.
fn extend<T: Priced + Copy + Owned>(bundles: [Bundle<T>], menu: [T]) -> List<Bundle<T>> {
  claim every it in result {
    any bundle in bundles {
      any item in menu {
        it.items == bundle.items + [item] and is_sum(it.cost, bundle.cost, item.cost())
      }
    }
  }

  claim every bundle in bundles {
    every item in menu {
      any it in result { matches_sum(it.cost, bundle.cost, item.cost()) }
    }
  }

  pairs = best_pairs(bundles.map(bundle => bundle.cost), menu.map(item => item.cost()))
  pairs.map(pair => Bundle {
    items: bundles[pair.left].items + [menu[pair.right]],
    cost: pair.cost,
  })
}

// A position in each of two lists of costs, and what the two cost together.
data Pair { left: Size, right: Size, cost: Cost }

spec fn is_pair_of(lefts: [Cost], rights: [Cost], pair: Pair) -> Bool {
  pair.left < lefts.size
    and pair.right < rights.size
    and is_sum(pair.cost, lefts[pair.left], rights[pair.right])
}

spec fn are_by_width(
  lefts: [Cost],
  rights: [Cost],
  best: Map<Int, Pair>,
  needs_single: Bool,
) -> Bool {
  every width, it in best {
    it.cost.channels == width
      and is_pair_of(lefts, rights, it)
      and (it.cost.has_single or not needs_single)
  }
}

spec fn holds_match(best: Map<Int, Pair>, a: Cost, b: Cost, needs_single: Bool) -> Bool {
  if a.has_single or b.has_single or not needs_single {
    best.get(a.channels + b.channels) is some(pair)
      and pair.cost.sacrifice <= a.sacrifice + b.sacrifice
  }
}

// The search is on bare costs, so that only the winners' items are ever copied.
fn best_pairs(lefts: [Cost], rights: [Cost]) -> List<Pair> {
  claim every pair in result { is_pair_of(lefts, rights, pair) }
  claim every a in lefts {
    every b in rights {
      any pair in result { matches_sum(pair.cost, a, b) }
    }
  }

  best = best_by_width(lefts, rights, needs_single: false)
  if best.all((_, it) => it.cost.has_single) { return best.values() }

  // These go last, so that they win no tie.
  runners_up = best_by_width(lefts, rights, needs_single: true)
    .values()
    .filter(it => not (best.get(it.cost.channels) is some(held) and held.cost.has_single))
  best.values() + runners_up
}

fn best_by_width(lefts: [Cost], rights: [Cost], needs_single: Bool) -> Map<Int, Pair> {
  claim are_by_width(lefts, rights, result, needs_single)
  claim every a in lefts {
    every b in rights { holds_match(result, a, b, needs_single) }
  }

  var best = Map<Int, Pair>()
  for left, a in lefts {
    for right, b in rights {
      invariant are_by_width(lefts, rights, best, needs_single)
      invariant every x in lefts[..left] {
        every y in rights { holds_match(best, x, y, needs_single) }
      }

      invariant every y in rights[..right] { holds_match(best, a, y, needs_single) }

      cost = Cost {
        channels: a.channels + b.channels,
        sacrifice: a.sacrifice + b.sacrifice,
        has_single: a.has_single or b.has_single,
      }

      if needs_single and not cost.has_single { continue }
      if best.get(cost.channels) is some(held) and held.cost.sacrifice <= cost.sacrifice {
        continue
      }

      best[cost.channels] = Pair { left, right, cost }
    }
  }

  best
}
