// The figures of the show that's on the page.
import ../rules/looking_back { latest_sheet }
import ../rules/pin_status { statuses }
import ../rules/show_plan { plan_for }
import ../rules/standing
import ../rules/tour { Show, needed_by }
import ../rules/verdict { verdict_after }
import ./state

// These are kept apart from the tour, so that a change to this show doesn't plan the earlier ones
// again.
live songs = state.tour.songs
live earlier_shows: List<Show> = state.tour.shows_before(state.show.id)
pub live previous = latest_sheet(state.band, @songs, @earlier_shows)

pub live needed = needed_by(@songs, state.show.set_list)
pub live verdict = verdict_after(state.tour, state.show, @previous?.1)
pub live pins = statuses(state.band, state.show.pins, state.show.desk, @verdict.sheet())

pub live standings =
  standing.standings(state.band, @needed, plan_for(state.band, @songs, state.show).fold)
