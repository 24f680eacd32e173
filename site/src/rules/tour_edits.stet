// Changes to the songs and the shows. One that names something which has gone, as it may have
// in another tab, does nothing.
import time
import extra/sortable/moves { Move }
import ./outline { Id }
import ./patch { Desk }
import ./saving { holds_together }
import ./tour { Show, Song, Tour }

// Every show that had been played, apart from `excepted`, still has the same list and desk.
spec fn keeps_records(was: Tour, now: Tour, excepted: Id?) -> Bool {
  every show in was.shows {
    if show.played is not none and show.id != excepted {
      any it in now.shows {
        it.id == show.id and it.played == show.played and it.desk == show.desk
      }
    }
  }
}

// Adds a song to the band's songs, and to the end of one show's set.
pub fn add_song(edit tour: Tour, show: Id, title: Str, instruments: [Id]) {
  claim if holds_together(old tour) { holds_together(tour) }
  claim keeps_records(old tour, tour, none)

  id = tour.new_id()
  tour.songs.push(Song { id, title, instruments: [] })
  rewrite_song(edit tour, id, title, instruments)
  add_to_set(edit tour, show, id)
}

pub fn rewrite_song(edit tour: Tour, id: Id, title: Str, instruments: [Id]) {
  claim if holds_together(old tour) { holds_together(tour) }
  claim keeps_records(old tour, tour, none)

  present = instruments.filter(it => tour.band.has_instrument(it))
  if edit tour.songs.first_where(it => it.id == id) is some(song) {
    song = Song { id, title, instruments: present }
  }
}

pub fn remove_song(edit tour: Tour, id: Id) {
  claim if holds_together(old tour) { holds_together(tour) }
  claim keeps_records(old tour, tour, none)

  tour.songs.retain(song => song.id != id)
  for edit show in tour.shows { show.set_list.retain(it => it != id) }
}

pub fn add_to_set(edit tour: Tour, show: Id, song: Id) {
  claim if holds_together(old tour) { holds_together(tour) }
  claim keeps_records(old tour, tour, none)

  if not tour.songs.any(it => it.id == song) { return }
  tour.change_show(show, it => if not it.set_list.has(song) { it.set_list.push(song) })
}

pub fn cut_from_set(edit tour: Tour, show: Id, song: Id) {
  claim if holds_together(old tour) { holds_together(tour) }
  claim keeps_records(old tour, tour, none)

  tour.change_show(show, it => it.set_list.retain(id => id != song))
}

pub fn reorder_set(edit tour: Tour, show: Id, move: Move<Id>) {
  claim if holds_together(old tour) { holds_together(tour) }
  claim keeps_records(old tour, tour, none)

  tour.change_show(show, it => move.apply(edit it.set_list, id => id))
}

pub fn change_desk(edit tour: Tour, show: Id, make_change: fn(edit Desk)) {
  claim if holds_together(old tour) { holds_together(tour) }
  claim keeps_records(old tour, tour, none)

  tour.change_show(show, it => make_change(edit it.desk))
}

// A new show takes its set list from the one before it, or from the first if it's the earliest.
pub fn add_show(edit tour: Tour, venue: Str, date: time.Date, desk: Desk) -> Id {
  claim if holds_together(old tour) { holds_together(tour) }
  claim keeps_records(old tour, tour, none)

  id = tour.new_id()
  set_list = copy (tour.shows.last_where(show => show.date <= date) else tour.shows[0]).set_list
  tour.shows.push(Show { id, venue, date, desk, set_list })
  tour.shows.sort_by(show => show.date)
  id
}

pub fn rebook_show(edit tour: Tour, id: Id, venue: Str, date: time.Date) {
  claim if holds_together(old tour) { holds_together(tour) }
  claim keeps_records(old tour, tour, none)

  if edit tour.shows.first_where(it => it.id == id) is some(show) {
    (show.venue, show.date) = (venue, date)
  }

  tour.shows.sort_by(show => show.date)
}

// The last show that's left can't be removed.
pub fn remove_show(edit tour: Tour, id: Id) {
  claim if holds_together(old tour) { holds_together(tour) }
  claim keeps_records(old tour, tour, id)

  others = tour.shows.filter(show => show.id != id)
  if not others.is_empty() { tour.shows = others }
}

// Keeps the show's sheet as it is now. A show that's short of channels has none to keep.
pub fn mark_played(edit tour: Tour, id: Id) {
  claim if holds_together(old tour) { holds_together(tour) }
  claim keeps_records(old tour, tour, none)
  claim every at, show in (old tour).shows {
    tour.shows[at] == show
      or (show.id == id
        and show.played is none
        and (old tour).verdict_on(show) is :fits(sheet)
        and tour.shows[at] == Show { ..show, played: sheet })
  }

  at = tour.shows.find_where(it => it.id == id) else return
  :fits(sheet) = tour.verdict_on(tour.shows[at]) else return
  tour.shows[at].played = sheet
}

pub fn reopen_show(edit tour: Tour, id: Id) {
  claim if holds_together(old tour) { holds_together(tour) }
  claim keeps_records(old tour, tour, id)

  if edit tour.shows.first_where(it => it.id == id) is some(show) { show.played = none }
}
