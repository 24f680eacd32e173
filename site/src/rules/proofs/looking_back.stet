// Lemmas about the list before a show's.
part of looking_back

// The sheet that a show is compared with is the one that's shown for that earlier night.
pub proof fn compares_with_what_is_shown(tour: Tour, id: Id) {
  require holds_together(tour)
  claim if previous_sheet(tour, id) returns some((show, sheet)) {
    if verdict_on(tour, show) returns verdict { verdict == :fits(sheet) }
  }

  prove every at, show in tour.shows { tour.shows.find_where(it => it.id == show.id) == at } by {
    prove tour.shows.count(it => it.id == show.id) <= 1
  }
}
