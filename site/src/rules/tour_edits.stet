// Changes to the songs and the shows. One that names something which has gone, as it may have
// in another tab, does nothing.
import time
import extra/sortable/moves { Move }
import ./looking_back { verdict_on }
import ./new_pin { with_pin }
import ./obstacles { Obstacle, read_channel }
import ./outline { Id, is_within }
import ./patch { Desk }
import ./same_input { Pick }
import ./tour { Show, Song, Tour }
import ./verdict { verdict_after }
import ./well_formed { holds_together }

// Every show that had been played, apart from `excepted`, still has the same list, desk, switch and
// pins.
spec fn keeps_records(was: Tour, now: Tour, excepted: Id?) -> Bool {
  every show in was.shows {
    if show.played is not none and show.id != excepted {
      any it in now.shows {
        it.id == show.id
          and it.played == show.played
          and it.desk == show.desk
          and it.keeps_channels == show.keeps_channels
          and it.pins == show.pins
      }
    }
  }
}

// Adds a song to the band's songs, and to the end of one show's set.
pub fn add_song(edit tour: Tour, show: Id, title: Str, instruments: [Id]) -> Id? {
  claim if holds_together(old tour) { holds_together(tour) }
  claim keeps_records(old tour, tour, none)
  claim tour.band == (old tour).band

  id = try tour.new_id()
  present = instruments.filter(it => tour.band.has_instrument(it))
  tour.songs.push(Song { id, title, instruments: present })
  add_to_set(edit tour, show, id)
  id
}

// `seen` is the song as its form first showed it. Only what differs from that is changed, since
// another tab may have changed the rest.
pub fn rewrite_song(edit tour: Tour, seen: Song, title: Str, instruments: [Id]) {
  claim if holds_together(old tour) { holds_together(tour) }
  claim keeps_records(old tour, tour, none)
  claim tour.band == (old tour).band

  // An instrument joins or leaves a song just when the form put it in or took it out.
  claim every at, song in (old tour).songs {
    every id: Id {
      if is_within(tour.band, id) {
        is_changed = song.id == seen.id and instruments.has(id) != seen.instruments.has(id)
        tour.songs[at].instruments.has(id)
          == if is_changed { instruments.has(id) } else { song.instruments.has(id) }
      }
    }
  }

  added = instruments.filter(id => not seen.instruments.has(id) and tour.band.has_instrument(id))
  for edit song in tour.songs {
    if song.id != seen.id { continue }
    if title != seen.title { song.title = title }
    song.instruments.retain(id => instruments.has(id) == seen.instruments.has(id))
    song.instruments += added
  }
}

pub fn remove_song(edit tour: Tour, id: Id) {
  claim if holds_together(old tour) { holds_together(tour) }
  claim keeps_records(old tour, tour, none)
  claim tour.band == (old tour).band

  tour.songs.retain(song => song.id != id)
  for edit show in tour.shows { show.set_list.retain(it => it != id) }
}

pub fn add_to_set(edit tour: Tour, show: Id, song: Id) {
  claim if holds_together(old tour) { holds_together(tour) }
  claim keeps_records(old tour, tour, none)
  claim tour.band == (old tour).band

  if not tour.songs.any(it => it.id == song) { return }
  tour.change_show(show, it => if not it.set_list.has(song) { it.set_list.push(song) })
}

pub fn cut_from_set(edit tour: Tour, show: Id, song: Id) {
  claim if holds_together(old tour) { holds_together(tour) }
  claim keeps_records(old tour, tour, none)
  claim tour.band == (old tour).band

  tour.change_show(show, it => it.set_list.retain(id => id != song))
}

pub fn reorder_set(edit tour: Tour, show: Id, move: Move<Id>) {
  claim if holds_together(old tour) { holds_together(tour) }
  claim keeps_records(old tour, tour, none)
  claim tour.band == (old tour).band

  tour.change_show(show, it => move.apply(edit it.set_list, id => id))
}

pub fn change_desk(edit tour: Tour, show: Id, make_change: fn(edit Desk)) {
  claim if holds_together(old tour) { holds_together(tour) }
  claim keeps_records(old tour, tour, none)
  claim tour.band == (old tour).band

  tour.change_show(show, it => make_change(edit it.desk))
}

// Says which channel is dead, or with a blank that none is. If that's refused, it returns why.
pub fn set_dead_channel(edit tour: Tour, id: Id, typed: Str) -> Obstacle? {
  claim if holds_together(old tour) { holds_together(tour) }
  claim keeps_records(old tour, tour, none)
  claim tour.band == (old tour).band
  claim if result is not none { tour == old tour }
  claim if result is none {
    any show in tour.shows {
      show.id == id and match show.desk.dead_channel() {
        none => typed.is_blank()
        some(channel) => typed.trim().to_int() == channel
      }
    }
  }

  at = tour.shows.find_where(it => it.id == id and it.played is none) else return :locked
  edit desk = tour.shows[at].desk
  if typed.is_blank() {
    desk.dead = none
  } else {
    desk.dead = read_channel(typed, desk) catch obstacle { return obstacle }
  }

  none
}

pub fn keep_channels(edit tour: Tour, show: Id, is_on: Bool) {
  claim if holds_together(old tour) { holds_together(tour) }
  claim keeps_records(old tour, tour, none)
  claim tour.band == (old tour).band

  tour.change_show(show, it => it.keeps_channels = is_on)
}

// Pins an input, or changes its pin. If that's refused, it returns why.
pub fn pin_input(edit tour: Tour, id: Id, input: Pick, typed: Str) -> Obstacle? {
  claim if holds_together(old tour) { holds_together(tour) }
  claim keeps_records(old tour, tour, none)
  claim tour.band == (old tour).band
  claim if result is not none { tour == old tour }
  claim if result is none {
    any show in tour.shows { show.id == id and show.desk.dead != typed.trim().to_int() }
  }

  at = tour.shows.find_where(it => it.id == id and it.played is none) else return :locked
  show = tour.shows[at]

  // Homes have no say in which pins are met, so the earlier shows needn't be planned.
  :fits(sheet) = verdict_after(tour, show, none) else return :no_list
  channel = read_channel(typed, show.desk) catch obstacle { return obstacle }
  pins = with_pin(tour.band, show.pins, show.desk, sheet, input, channel) catch obstacle {
    return obstacle
  }

  tour.shows[at].pins = pins
  none
}

pub fn unpin(edit tour: Tour, show: Id, channel: Int) {
  claim if holds_together(old tour) { holds_together(tour) }
  claim keeps_records(old tour, tour, none)
  claim tour.band == (old tour).band

  tour.change_show(show, it => it.pins.retain(pin => pin.channel != channel))
}

// A new show takes its set list, and whether it keeps channels, from the one before it, or from the
// first if it's the earliest.
pub fn add_show(edit tour: Tour, venue: Str, date: time.Date, desk: Desk) -> Id? {
  claim if holds_together(old tour) { holds_together(tour) }
  claim keeps_records(old tour, tour, none)
  claim tour.band == (old tour).band

  id = try tour.new_id()
  model = tour.shows.last_where(show => show.date <= date) else tour.shows[0]
  (set_list, keeps_channels) = (copy model.set_list, model.keeps_channels)
  tour.shows.push(Show { id, venue, date, desk, set_list, keeps_channels })
  tour.shows.sort_by(show => show.date)
  id
}

// As with a song, only what differs from `seen` is changed.
pub fn rebook_show(edit tour: Tour, seen: Show, venue: Str, date: time.Date) {
  claim if holds_together(old tour) { holds_together(tour) }
  claim keeps_records(old tour, tour, none)
  claim tour.band == (old tour).band

  if edit tour.shows.first_where(it => it.id == seen.id) is some(show) {
    if venue != seen.venue { show.venue = venue }
    if date != seen.date { show.date = date }
  }

  tour.shows.sort_by(show => show.date)
}

// A show that's been played is left alone, and so is the last one that's left.
pub fn remove_show(edit tour: Tour, id: Id) {
  claim if holds_together(old tour) { holds_together(tour) }
  claim keeps_records(old tour, tour, none)
  claim tour.band == (old tour).band

  others = tour.shows.filter(show => show.id != id or show.played is not none)
  if not others.is_empty() { tour.shows = others }
}

// Removes a show along with its kept list, unless it's the last one that's left.
pub fn remove_played_show(edit tour: Tour, id: Id) {
  claim if holds_together(old tour) { holds_together(tour) }
  claim keeps_records(old tour, tour, id)
  claim tour.band == (old tour).band

  others = tour.shows.filter(show => show.id != id)
  if not others.is_empty() { tour.shows = others }
}

// Keeps the show's sheet as it is now. A show that's short of channels has none to keep.
pub fn mark_played(edit tour: Tour, id: Id) {
  claim if holds_together(old tour) { holds_together(tour) }
  claim keeps_records(old tour, tour, none)
  claim tour.band == (old tour).band
  claim every at, show in (old tour).shows {
    tour.shows[at] == show
      or (show.id == id
        and show.played is none
        and verdict_on(old tour, show) is :fits(sheet)
        and tour.shows[at] == Show { ..show, played: sheet })
  }

  at = tour.shows.find_where(it => it.id == id) else return
  :fits(sheet) = verdict_on(tour, tour.shows[at]) else return
  tour.shows[at].played = sheet
}

pub fn reopen_show(edit tour: Tour, id: Id) {
  claim if holds_together(old tour) { holds_together(tour) }
  claim keeps_records(old tour, tour, id)
  claim tour.band == (old tour).band

  if edit tour.shows.first_where(it => it.id == id) is some(show) { show.played = none }
}
