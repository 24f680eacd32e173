// Finds the list before a show's, which its changes compare with and whose channels it may keep.
part proofs/looking_back

import ./outline { Branch, Id }
import ./sheet { Sheet }
import ./tour { Show, Song, Tour }
import ./verdict { Verdict, draft_of, usual_verdict_on, verdict_after }
import ./well_formed { holds_together }

// Looks back by `shows_before` and `latest_sheet`, just as the page does for tonight's show.
pub fn verdict_on(tour: Tour, show: Show) -> Verdict {
  claim result == verdict_after(
    tour,
    show,
    if show.keeps_channels { previous_sheet(tour, show.id)?.1 } else { none },
  )

  verdict_among(tour.band, tour.songs, show, tour.shows_before(show.id))
}

spec fn is_short(band: Branch, songs: [Song], show: Show) -> Bool {
  show.played is none and usual_verdict_on(band, songs, show) is :short(_)
}

// Returns the latest show before this one that has a sheet. One that's short of channels has none.
pub fn previous_sheet(tour: Tour, id: Id) -> (Show, Sheet)? {
  claim if tour.shows.find_where(show => show.id == id) is some(position) {
    if result is some((show, _)) {
      any at in 0..position {
        tour.shows[at] == show and every skipped in tour.shows[at + 1..position] {
          is_short(tour.band, tour.songs, skipped)
        }
      }
    } else {
      every earlier in tour.shows[..position] { is_short(tour.band, tour.songs, earlier) }
    }
  }

  latest_sheet(tour.band, tour.songs, tour.shows_before(id))
}

// The same, for the show that comes after these. It takes no whole tour, so that the page needn't
// call it again when a later show changes.
pub fn latest_sheet(band: Branch, songs: [Song], shows: [Show]) -> (Show, Sheet)? {
  decreases 2 * shows.size
  claim if result is none {
    every show in shows { is_short(band, songs, show) }
  }

  claim if result is some((show, sheet)) {
    any at in 0..shows.size {
      shows[at] == show
        and (every skipped in shows[at + 1..] { is_short(band, songs, skipped) })
        and verdict_among(band, songs, show, shows[..at]) == :fits(sheet)
    }
  }

  for at, show in reverse shows {
    if verdict_among(band, songs, show, shows[..at]) is :fits(sheet) { return (show, sheet) }
  }

  none
}

// The `earlier` shows are planned only if the draft is waiting for one's list. Otherwise a run of
// short shows would each plan all the others.
fn verdict_among(band: Branch, songs: [Song], show: Show, earlier: [Show]) -> Verdict {
  decreases 2 * earlier.size + 1
  claim (result is :short(_)) == is_short(band, songs, show)

  draft = draft_of(band, songs, show)
  previous = if draft is :waiting(_) { latest_sheet(band, songs, earlier) } else { none }
  draft.verdict(show, previous?.1)
}
