// What makes a tour well formed. Only such a tour is read, and every edit has to keep it so.
import ./outline { Id, fits_in, is_within, max_levels, times_used, uses_are_counted }
import ./sheet { Feed, Form, Sheet, avoids_dead, has_whole_pairs }
import ./tour { Show, Song, Tour, max_next_id }

// What the page relies on, beyond what the types say.
pub spec fn holds_together(tour: Tour) -> Bool {
  tour.band.is_group()
    and fits_in(tour.band, max_levels)
    and tour.next_id <= max_next_id
    and (every id: Id {
      uses_of(tour, id) <= if id < tour.next_id { 1 } else { 0 }
    })
    and (every song in tour.songs {
      every id in song.instruments { is_within(tour.band, id) }
    })
    and (every show in tour.shows { is_sound_show(tour.songs, show) })
    and is_by_date(tour.shows)
}

pub spec fn uses_of(tour: Tour, id: Id) -> Int {
  times_used(tour.band, id)
    + tour.songs.count(it => it.id == id)
    + tour.shows.count(it => it.id == id)
}

pub spec fn is_sound_show(songs: [Song], show: Show) -> Bool {
  (every id: Id { show.set_list.count_of(id) <= 1 })
    and (every id in show.set_list {
      any song in songs { song.id == id }
    })
    and (every channel: Int { show.pins.count(it => it.channel == channel) <= 1 })
    and if show.played is some(sheet) {
      sheet.feeds.size <= show.desk.size
        and avoids_dead(sheet, show.desk)
        and has_whole_pairs(sheet)
    }
}

pub spec fn is_by_date(shows: [Show]) -> Bool {
  every later in 0..shows.size {
    every earlier in 0..later { shows[earlier].date <= shows[later].date }
  }
}

// A tour that fails this isn't read.
pub fn is_well_formed(tour: Tour) -> Bool {
  claim result == holds_together(tour)

  ids = tour.band.branches().map(it => it.id)
    + tour.songs.map(it => it.id)
    + tour.shows.map(it => it.id)
  prove every id: Id { ids.count_of(id) == uses_of(tour, id) } by {
    uses_are_counted(tour.band, id)
  }

  tour.band.is_group()
    and tour.band.levels() <= max_levels
    and tour.next_id <= max_next_id
    and are_distinct(ids)
    and ids.all(id => id < tour.next_id)
    and tour.songs.all(song => song.instruments.all(id => tour.band.has_instrument(id)))
    and tour.shows.all(show => is_well_formed_show(tour, show))
    and is_in_date_order(tour.shows)
}

fn is_in_date_order(shows: [Show]) -> Bool {
  claim result == is_by_date(shows)

  dates = shows.map(show => show.date)
  dates == dates.sorted()
}

fn is_well_formed_show(tour: Tour, show: Show) -> Bool {
  claim result == is_sound_show(tour.songs, show)

  are_distinct(show.set_list)
    and tour.set_of(show).size == show.set_list.size
    and are_distinct(show.pins.map(it => Int(it.channel)))
    and (show.played?.feeds.size else 0) <= show.desk.size
    and (show.played.map(sheet => avoids_dead(sheet, show.desk) and splits_no_pair(sheet))
      else true)
}

fn splits_no_pair(sheet: Sheet) -> Bool {
  claim result == has_whole_pairs(sheet)

  for at, channel in sheet.feeds {
    feed = channel else continue
    (beside, form) = match feed.form {
      :left => (at + 1, Form.right)
      :right => (at - 1, Form.left)
      else => continue
    }

    if sheet.feeds.get(beside) != some(Feed { ..copy feed, form }) { return false }
  }

  true
}

fn are_distinct(ids: [Id]) -> Bool {
  claim result == every id: Id { ids.count_of(id) <= 1 }

  Set.of(ids).size == ids.size
}

pub data Spoiled {}

// Today's edits are each proved to keep a tour well formed. This stops a later one that doesn't
// from being saved, since the whole tour would be unreadable at the next visit.
pub fn change_checked<R>(edit tour: Tour, make_change: fn(edit Tour) -> R) -> R {
  claim succeeds == holds_together(tour)

  outcome = make_change(edit tour)
  if not is_well_formed(tour) { fail Spoiled {} }
  outcome
}
