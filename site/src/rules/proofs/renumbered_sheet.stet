// What holds partway through `lay_out`, and lemmas that count a sheet's inputs and channels.
part of renumbered_sheet

spec fn has_no_more(feeds: [Feed?], inputs: [Spot], channels: [Int], done: Int) -> Bool {
  every index, entry in feeds {
    if entry is not none {
      any at in 0..done {
        channels[at] == index + 1 or (channels[at] == index and inputs[at].feed.form is :left)
      }
    }
  }
}

proof fn counts_plugged(feeds: [Feed?], feed: Feed) {
  claim plugged_into(feeds).count_of(feed)
    == if feed.form == :right { 0 } else { feeds.count_of(some(feed)) }

  if feeds.size > 0 { counts_plugged(feeds[..feeds.size - 1], feed) }
}

// A pair takes two channels, of which the second may be past those that are `done`.
proof fn counts_channels(sheet: Sheet, desk: Desk, done: Int) {
  require keeps_pairs(sheet, desk) and 0 <= done <= sheet.feeds.size
  claim plugged_into(sheet.feeds[..done]).sum(feed => 1 + Int(feed.form is :left))
    == sheet.feeds[..done].count(entry => entry is not none)
      + Int(done > 0 and sheet.feeds[done - 1] is some(last) and last.form is :left)

  if done > 0 { counts_channels(sheet, desk, done - 1) }
}
