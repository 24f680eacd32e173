// Renumbering a sheet leaves every instrument covered, since it has the same inputs.
part of tour

proof fn stays_right(tour: Tour, show: Show, usual: Sheet, sheet: Sheet) {
  require is_right_for(tour, show, usual) and has_same_inputs(sheet, usual)
  require sheet.feeds.size <= show.desk.size and keeps_pairs(sheet, show.desk)
  claim is_right_for(tour, show, sheet)

  has_what_other_has(usual, sheet, show.desk)
  has_what_other_has(sheet, usual, show.desk)
}

proof fn has_what_other_has(sheet: Sheet, other: Sheet, desk: Desk) {
  require has_same_inputs(sheet, other) and keeps_pairs(other, desk)
  claim every entry in other.feeds {
    if entry is some(feed) {
      any it in sheet.feeds { it is some(same) and same.instruments == feed.instruments }
    }
  }
}
