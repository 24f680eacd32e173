// What holds partway through `changes`. It has been through tonight's inputs in `done`, and has
// `found` those changes. The old inputs in `unclaimed` have left their channels, and have no change
// yet. Nor have tonight's inputs that are `waiting`.
part of changes

spec fn are_real(
  before: Sheet,
  after: Sheet,
  unclaimed: [Spot],
  waiting: [Spot],
  found: [Change],
) -> Bool {
  (every spot in unclaimed {
    is_on(before, spot) and not is_kept_on(before, after, spot.channel)
  })
    and (every spot in waiting {
      is_on(after, spot) and not is_kept_on(before, after, spot.channel)
    })
    and every change in found {
      is_true_of(before, after, change)
        and spares_those_kept(before, after, change)
        and given_up_by(change) is none
        and set_up_by(change) is none
    }
}

spec fn accounts_for_old(
  before: Sheet,
  after: Sheet,
  done: [Spot],
  unclaimed: [Spot],
  found: [Change],
) -> Bool {
  every channel: Int {
    is_rewired = is_kept_on(before, after, channel) and not is_untouched(before, after, channel)
    times_among(unclaimed, channel) + times_emptied(found, channel)
      == if is_rewired {
        times_among(done, channel)
      } else {
        Int(differs_on(before, after, channel))
      }
  }
}

spec fn accounts_for_new(
  before: Sheet,
  after: Sheet,
  done: [Spot],
  waiting: [Spot],
  found: [Change],
) -> Bool {
  every channel: Int {
    times_among(waiting, channel) + times_filled(found, channel)
      == if is_untouched(after, before, channel) { 0 } else { times_among(done, channel) }
  }
}

spec fn accounts_for_instruments(
  before: Sheet,
  after: Sheet,
  done: [Spot],
  found: [Change],
) -> Bool {
  every channel: Int {
    times_reassigned(found, channel) - times_brought_reassigned(found, channel)
      == if is_reassigned_in_place(before, after, channel) { times_among(done, channel) } else { 0 }
  }
}

spec fn none_would_serve(unclaimed: [Spot], waiting: [Spot]) -> Bool {
  every from in unclaimed {
    every to in waiting { not would_serve(from, to) }
  }
}

// The rest are about `pair_by_name`.
spec fn is_between(olds: [Spot], news: [Spot], change: Change) -> Bool {
  match change {
    :removed(from) => olds.has(from)
    :added(to) | :reassigned(to) => news.has(to)
    :moved(from, to) | :rewired(from, to) => olds.has(from)
      and news.has(to)
      and are_one_input(from, to)
      and (change is :moved(_, _)) == (from.feed.form == to.feed.form)
  }
}

spec fn fills_each(spots: [Spot], found: [Change]) -> Bool {
  every channel: Int {
    times_filled(found, channel) == times_among(spots, channel)
      and times_reassigned(found, channel) == times_brought_reassigned(found, channel)
  }
}

spec fn adds_only_the_new(unclaimed: [Spot], found: [Change]) -> Bool {
  every change in found {
    if change is :added(to) {
      every spot in unclaimed { not are_one_input(spot, to) }
    }
  }
}
