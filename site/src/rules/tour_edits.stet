// Changes to the songs and the set lists. One that names something which has gone, as it may have
// in another tab, does nothing.
import ./outline { Id }
import ./tour { Song, Tour }

// Adds a song to the band's songs, and to the end of one show's set.
pub fn add_song(edit tour: Tour, show: Id, title: Str, instruments: [Id]) {
  id = tour.new_id()
  tour.songs.push(Song { id, title, instruments: [] })
  rewrite_song(edit tour, id, title, instruments)
  add_to_set(edit tour, show, id)
}

pub fn rewrite_song(edit tour: Tour, id: Id, title: Str, instruments: [Id]) {
  present = instruments.filter(it => tour.band.has_instrument(it))
  if edit tour.songs.first_where(it => it.id == id) is some(song) {
    song = Song { id, title, instruments: present }
  }
}

pub fn remove_song(edit tour: Tour, id: Id) {
  tour.songs.retain(song => song.id != id)
  for edit show in tour.shows { show.set_list.retain(it => it != id) }
}

pub fn add_to_set(edit tour: Tour, show: Id, song: Id) {
  if not tour.songs.any(it => it.id == song) { return }
  tour.change_show(show, it => if not it.set_list.has(song) { it.set_list.push(song) })
}
