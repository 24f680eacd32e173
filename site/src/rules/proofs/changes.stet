// What holds partway through `changes`. It has been through tonight's inputs in `done`, and has
// `found` those changes. The old inputs in `unclaimed` have left their channels, and have no change
// yet.
part of changes

spec fn are_real(before: Sheet, after: Sheet, unclaimed: [Spot], found: [Change]) -> Bool {
  (every spot in unclaimed { is_on(before, spot) }) and every change in found {
    is_true_of(before, after, change) and change is not :removed(_)
  }
}

spec fn accounts_for_old(before: Sheet, after: Sheet, unclaimed: [Spot], found: [Change]) -> Bool {
  every channel: Int {
    times_among(unclaimed, channel) + times_emptied(found, channel)
      == Int(differs_on(before, after, channel))
  }
}

spec fn accounts_for_new(before: Sheet, after: Sheet, done: [Spot], found: [Change]) -> Bool {
  every channel: Int {
    times_filled(found, channel)
      == if is_untouched(after, before, channel) { 0 } else { times_among(done, channel) }
  }
}

spec fn accounts_for_instruments(
  before: Sheet,
  after: Sheet,
  done: [Spot],
  found: [Change],
) -> Bool {
  every channel: Int {
    times_reassigned(found, channel) - times_brought_reassigned(found, channel)
      == if is_reassigned_in_place(before, after, channel) { times_among(done, channel) } else { 0 }
  }
}

spec fn adds_only_the_new(unclaimed: [Spot], found: [Change]) -> Bool {
  every change in found {
    if change is :added(to) {
      every spot in unclaimed { not are_one_input(spot.feed, to.feed) }
    }
  }
}
