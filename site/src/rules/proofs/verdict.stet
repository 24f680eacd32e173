// Lemmas about a show's input list.
part of verdict

// The switch and the pins never change which inputs a show has, its sacrifice or its shortfall.
pub proof fn only_numbers_change(tour: Tour, show: Show, previous: Sheet?) {
  require show.played is none

  spec plain = Show { ..show, keeps_channels: false, pins: [] }
  claim if verdict_after(tour, show, previous) returns asked {
    if verdict_after(tour, plain, none) returns usual {
      match (asked, usual) {
        (:fits(ours), :fits(theirs)) => has_same_inputs(ours, theirs)
        (:short(ours), :short(theirs)) => ours == theirs
        else => false
      }
    }
  }
}

proof fn lists_what_is_heard(band: Branch, needed: [Id], channels: [Channel], sheet: Sheet) {
  require is_sheet_of(band, needed, channels, sheet)
  claim every id in needed {
    if is_heard(band, channels, id) {
      any entry in sheet.feeds { entry is some(feed) and lists(feed, id) }
    }
  }
}

proof fn lists_some_on_each(band: Branch, needed: [Id], channels: [Channel], sheet: Sheet) {
  require is_sheet_of(band, needed, channels, sheet)
  require every channel in channels {
    if channel is :single(line) | :left(line) | :right(line) {
      any id in needed { carries(band, line, id) }
    }
  }

  claim every entry in sheet.feeds {
    if entry is some(feed) { feed.instruments.size > 0 }
  }
}

// Renumbering a sheet leaves every instrument covered, since it has the same inputs.
proof fn stays_right(songs: [Song], show: Show, usual: Sheet, sheet: Sheet) {
  require is_right_for(songs, show, usual) and has_same_inputs(sheet, usual)
  require sheet.feeds.size <= show.desk.size and keeps_pairs(sheet, show.desk)
  claim is_right_for(songs, show, sheet)

  has_what_other_has(usual, sheet, show.desk)
  has_what_other_has(sheet, usual, show.desk)
}

proof fn has_what_other_has(sheet: Sheet, other: Sheet, desk: Desk) {
  require has_same_inputs(sheet, other) and keeps_pairs(other, desk)
  claim every entry in other.feeds {
    if entry is some(feed) {
      any it in sheet.feeds { it is some(same) and same.instruments == feed.instruments }
    }
  }
}
