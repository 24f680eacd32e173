// Finds the list before a show's, which its changes compare with and whose channels it may keep.
part proofs/looking_back

import ./outline { Id }
import ./sheet { Sheet }
import ./tour { Show, Tour }
import ./verdict { Verdict, numbered, usual_verdict_on, verdict_after }
import ./well_formed { holds_together }

pub fn verdict_on(tour: Tour, show: Show) -> Verdict {
  claim result == verdict_after(
    tour,
    show,
    if show.keeps_channels { previous_sheet(tour, show.id)?.1 } else { none },
  )

  previous = if show.keeps_channels { previous_sheet(tour, show.id) } else { none }
  verdict_after(tour, show, previous?.1)
}

// Returns the latest show before this one that has a sheet. One that's short of channels has none.
pub fn previous_sheet(tour: Tour, id: Id) -> (Show, Sheet)? {
  claim if tour.shows.find_where(show => show.id == id) is some(position) {
    if result is some((show, _)) {
      any at in 0..position {
        tour.shows[at] == show
          and every skipped in tour.shows[at + 1..position] { is_short(tour, skipped) }
      }
    } else {
      every earlier in tour.shows[..position] { is_short(tour, earlier) }
    }
  }

  position = try tour.shows.find_where(show => show.id == id)
  latest_sheet(tour, tour.shows[..position])
}

spec fn is_short(tour: Tour, show: Show) -> Bool {
  show.played is none and usual_verdict_on(tour, show) is :short(_)
}

// The same, for the show that comes after these.
pub fn latest_sheet(tour: Tour, shows: [Show]) -> (Show, Sheet)? {
  decreases 2 * shows.size
  claim if result is none {
    every show in shows { is_short(tour, show) }
  }

  claim if result is some((show, sheet)) {
    any at in 0..shows.size {
      shows[at] == show
        and (every skipped in shows[at + 1..] { is_short(tour, skipped) })
        and sheet_after(tour, show, shows[..at]) == sheet
    }
  }

  for at, show in reverse shows {
    if sheet_after(tour, show, shows[..at]) is some(sheet) { return (show, sheet) }
  }

  none
}

// A show that's short doesn't look back, or a run of them would each plan all the others.
fn sheet_after(tour: Tour, show: Show, earlier: [Show]) -> Sheet? {
  decreases 2 * earlier.size + 1
  claim (result is none) == is_short(tour, show)

  if show.played is some(sheet) { return sheet }
  :fits(usual) = usual_verdict_on(tour, show) else return none
  previous = if show.keeps_channels { latest_sheet(tour, earlier) } else { none }
  numbered(show, usual, previous?.1)
}
