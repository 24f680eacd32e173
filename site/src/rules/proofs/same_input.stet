// What holds partway through `old_channels`. The old inputs in `unclaimed` have no new one yet.
part of same_input

spec fn accounts_for(olds: [Spot], unclaimed: [read Spot], channels: [Int?]) -> Bool {
  (every was in unclaimed { olds.has(was) })
    and every was in olds { unclaimed.has(was) or channels.has(some(was.channel)) }
}

spec fn none_is_left(unclaimed: [read Spot], news: [Spot], channels: [Int?], done: Int) -> Bool {
  every at in 0..done {
    every was in unclaimed { channels[at] is not none or not are_one_input(was, news[at]) }
  }
}
