// Finds the list before a show's, which its changes compare with and whose channels it may keep.
part proofs/looking_back

import ./outline { Id }
import ./sheet { Sheet }
import ./tour { Show, Tour }
import ./verdict { Verdict, draft_of, usual_verdict_on, verdict_after }
import ./well_formed { holds_together }

pub fn verdict_on(tour: Tour, show: Show) -> Verdict {
  claim result == verdict_after(
    tour,
    show,
    if show.keeps_channels { previous_sheet(tour, show.id)?.1 } else { none },
  )

  verdict_among(tour, show, tour.shows_before(show.id))
}

// Returns the latest show before this one that has a sheet. One that's short of channels has none.
pub fn previous_sheet(tour: Tour, id: Id) -> (Show, Sheet)? {
  claim if tour.shows.find_where(show => show.id == id) is some(position) {
    if result is some((show, _)) {
      any at in 0..position {
        tour.shows[at] == show
          and every skipped in tour.shows[at + 1..position] { is_short(tour, skipped) }
      }
    } else {
      every earlier in tour.shows[..position] { is_short(tour, earlier) }
    }
  }

  latest_sheet(tour, tour.shows_before(id))
}

spec fn is_short(tour: Tour, show: Show) -> Bool {
  show.played is none and usual_verdict_on(tour, show) is :short(_)
}

// The same, for the show that comes after these.
pub fn latest_sheet(tour: Tour, shows: [Show]) -> (Show, Sheet)? {
  decreases 2 * shows.size
  claim if result is none {
    every show in shows { is_short(tour, show) }
  }

  claim if result is some((show, sheet)) {
    any at in 0..shows.size {
      shows[at] == show
        and (every skipped in shows[at + 1..] { is_short(tour, skipped) })
        and verdict_among(tour, show, shows[..at]) == :fits(sheet)
    }
  }

  for at, show in reverse shows {
    if verdict_among(tour, show, shows[..at]) is :fits(sheet) { return (show, sheet) }
  }

  none
}

// The `earlier` shows are planned only if the draft is waiting for one's list. Otherwise a run of
// short shows would each plan all the others.
fn verdict_among(tour: Tour, show: Show, earlier: [Show]) -> Verdict {
  decreases 2 * earlier.size + 1
  claim (result is :short(_)) == is_short(tour, show)

  draft = draft_of(tour, show)
  previous = if draft is :waiting(_) { latest_sheet(tour, earlier) } else { none }
  draft.verdict(show, previous?.1)
}
