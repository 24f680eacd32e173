// Gives a show its numbered input list, or its shortfall, once the list before it is known.
part proofs/verdict

import ./fold { carries, is_least_sacrifice, is_shortfall }
import ./outline { Branch, Id, has_distinct_ids, is_within }
import ./patch { Channel, Desk }
import ./plan { is_heard }
import ./renumbered_sheet { ends_at_an_input, is_best_sheet, renumber }
import ./sheet {
  Sheet, avoids_dead, has_same_inputs, has_whole_pairs, is_sheet_of, keeps_pairs, lists,
}
import ./show_plan { plan_for }
import ./tour { Show, Song, Tour, needed_by }
import ./well_formed { holds_together }

// A show's input list, or how many more channels it would need to have one.
pub type Verdict = fits(Sheet) | short(by: Int)

pub fn Verdict.sheet(self) -> read Sheet? {
  :fits(sheet) = self else return none
  sheet
}

// The input list itself keeps the rules, on this show's desk and for its set list.
spec fn is_right_for(songs: [Song], show: Show, sheet: Sheet) -> Bool {
  sheet.feeds.size <= show.desk.size
    and keeps_pairs(sheet, show.desk)
    and (every song in songs {
      every id in song.instruments {
        if show.set_list.has(song.id) {
          any entry in sheet.feeds { entry is some(feed) and lists(feed, id) }
        }
      }
    })
    and (every entry in sheet.feeds {
      if entry is some(feed) { feed.instruments.size > 0 }
    })
}

// With the switch off, no pins and no dead channel, every input is on its usual channel. Otherwise
// the same inputs have the best numbering that there is.
spec fn is_numbered_for(show: Show, usual: Sheet, sheet: Sheet, previous: read Sheet?) -> Bool {
  if not show.keeps_channels and show.pins.is_empty() and show.desk.dead_channel() is none {
    return sheet == usual
  }

  has_same_inputs(sheet, usual)
    and ends_at_an_input(sheet.feeds)
    and is_best_sheet(
      usual,
      sheet,
      show.desk,
      show.pins,
      if show.keeps_channels { previous } else { none },
    )
}

// `previous` is the sheet that the show's changes compare with.
pub fn verdict_after(tour: Tour, show: Show, previous: read Sheet?) -> Verdict {
  spec needed = needed_by(tour.songs, show.set_list)
  claim if show.played is some(sheet) { result == :fits(sheet) }
  claim if show.played is none and holds_together(tour) {
    match result {
      :fits(sheet) => is_right_for(tour.songs, show, sheet)
        and is_least_sacrifice(tour.band, needed, show.desk, sheet.sacrifice())
        and sheet.channels_used() == plan_for(tour.band, tour.songs, show).fold.total.channels
        and plan_for(tour.band, tour.songs, show).outcome is :fits(channels)
        and usual_verdict_on(tour.band, tour.songs, show) is :fits(usual)
        and is_sheet_of(tour.band, needed, channels, usual)
        and is_numbered_for(show, usual, sheet, previous)
        and sheet.channels_used() <= show.desk.working_channels()
      :short(by) => is_shortfall(tour.band, needed, show.desk, by)
    }
  }

  // Nothing is on a dead channel and no pair is split, whatever the switch and the pins, and on a
  // played list too.
  claim if holds_together(tour) and (show.played is none or tour.shows.has(show)) {
    if result is :fits(sheet) { avoids_dead(sheet, show.desk) and has_whole_pairs(sheet) }
  }

  verdict = draft_of(tour.band, tour.songs, show).verdict(show, previous)
  prove if holds_together(tour) and show.played is none {
    if verdict is :fits(sheet) { is_right_for(tour.songs, show, sheet) }
  } by {
    if usual_verdict_on(tour.band, tour.songs, show) is :fits(usual) and verdict is :fits(sheet) {
      stays_right(tour.songs, show, usual, sheet)
    }
  }

  verdict
}

// As much of a verdict as a show has by itself. If the list before it counts, that's only its usual
// sheet, which is `waiting` for its numbers.
pub type Draft = settled(Verdict) | waiting(usual: Sheet)

pub fn draft_of(band: Branch, songs: [Song], show: Show) -> Draft {
  if show.played is some(sheet) {
    :settled(:fits(sheet))
  } else {
    fresh_draft_of(band, songs, show)
  }
}

// The same, as if the show were still to be played. Only this decides whether the list before
// counts.
fn fresh_draft_of(band: Branch, songs: [Song], show: Show) -> Draft {
  usual = match take usual_verdict_on(band, songs, show) {
    :fits(sheet) => sheet
    :short(by) => return :settled(:short(by))
  }

  if show.keeps_channels { return :waiting(usual) }
  if show.pins.is_empty() and show.desk.dead_channel() is none { return :settled(:fits(usual)) }
  :settled(:fits(renumber(usual, show.desk, show.pins, none)))
}

pub fn Draft.verdict(take self, show: Show, previous: read Sheet?) -> Verdict {
  match take self {
    :settled(verdict) => verdict
    :waiting(usual) => :fits(renumber(usual, show.desk, show.pins, previous))
  }
}

// As much of being well formed as a list relies on.
spec fn are_songs_of(band: Branch, songs: [Song]) -> Bool {
  has_distinct_ids(band) and every song in songs {
    every id in song.instruments { is_within(band, id) }
  }
}

// What the outline and the songs give as they are now, even for a show that's been played. Each
// input is on its usual channel, even if that's dead.
pub fn usual_verdict_on(band: Branch, songs: [Song], show: Show) -> Verdict {
  claim if are_songs_of(band, songs) and result is :fits(sheet) { is_right_for(songs, show, sheet) }

  planned = plan_for(band, songs, show)
  match planned.outcome {
    :fits(channels) => {
      needed = needed_by(songs, show.set_list)
      sheet = Sheet(band, needed, planned.fold, channels)

      // What the channels carry is on the sheet, since each row describes its channel.
      prove if are_songs_of(band, songs) { is_right_for(songs, show, sheet) } by {
        lists_what_is_heard(band, needed, channels, sheet)
        lists_some_on_each(band, needed, channels, sheet)
      }

      :fits(sheet)
    }
    :short(by) => :short(by)
  }
}

// Whether a played show's list would read differently if it were made again now. If it keeps
// channels, it keeps its own, since a change to an earlier show is no change to this one.
pub fn has_changed_since(tour: Tour, show: Show) -> Bool {
  played = show.played else return false
  :fits(sheet) = fresh_draft_of(tour.band, tour.songs, show).verdict(show, played) else return true
  sheet.as_printed() != played.as_printed()
}
