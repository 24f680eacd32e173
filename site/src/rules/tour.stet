// Everything that the engineer writes down: the outline, the songs and the shows.
import json { Json }
import time
import ./outline { Branch, Id }
import ./patch { Desk }
import ./pins { Pin }
import ./sheet { Sheet }
import ./well_formed { holds_together }

pub data Song { key id: Id, title: Text, instruments: List<Id> }

// Once a show is `played` it keeps its sheet, so that later changes to the outline can't alter what
// the next show is compared with. One that `keeps_channels` leaves its inputs where the show before
// had them.
pub data Show {
  key id: Id,
  venue: Text,
  date: time.Date,
  desk: Desk,
  set_list: List<Id>,
  played: Sheet? = none,
  keeps_channels: Bool = false,
  pins: List<Pin> = [],
}

pub type Shows = List<Show> where it.size >= 1, "needs at least one show"

// Only a file that's been edited by hand comes near this, which is a little short of overflowing.
pub const max_next_id = 9_000_000_000_000_000_000

// The shows are in order of date. Branches, songs and shows all take their ids from `next_id`.
pub data Tour { band: Branch, songs: List<Song>, shows: Shows, next_id: Id }
pub Tour is Json { is_saved = true }

// A band with no players yet. It has one song, so that an instrument is needed as soon as it's
// added.
pub fn Tour.blank(today: time.Date) -> Tour {
  claim holds_together(result)

  Tour {
    band: Branch { id: 0, name: "", content: :group([]) },
    songs: [Song { id: 1, title: "The whole set", instruments: [] }],
    shows: [
      Show { id: 2, venue: "First show", date: today, desk: Desk { size: 16 }, set_list: [1] },
    ],
    next_id: 3,
  }
}

// Returns none once the ids have run out.
pub fn Tour.new_id(edit self) -> Id? {
  if @next_id >= max_next_id { return none }
  @next_id += 1
  @next_id - 1
}

pub fn Tour.set_of(self, show: Show) -> List<Song> {
  claim every song in result { @songs.has(song) and show.set_list.has(song.id) }
  claim every song in @songs {
    if show.set_list.has(song.id) {
      any it in result { it.id == song.id }
    }
  }

  show.set_list.filter_map(id => @songs.first_where(song => song.id == id))
}

// Returns the first show that's still to be played, or the last if they all have been.
pub fn Tour.next_show(self) -> Show {
  @shows.first_where(show => show.played is none) else @shows[@shows.size - 1]
}

// A show that's been played is left alone, so that its desk and its set still match its sheet.
pub fn Tour.change_show(edit self, id: Id, make_change: fn(edit Show)) {
  claim @shows.size == old @shows.size
  claim every at, show in old @shows {
    if show.id != id or show.played is not none { @shows[at] == show }
  }

  for edit show in @shows {
    if show.id == id and show.played is none { make_change(edit show) }
  }
}

// There are none before a show that has gone.
pub fn Tour.shows_before(self, id: Id) -> [Show] {
  claim if @shows.find_where(show => show.id == id) is some(position) {
    result == @shows[..position]
  }

  position = @shows.find_where(show => show.id == id) else return []
  @shows[..position]
}

// Returns the instruments that any song of the set list uses.
pub fn needed_by(songs: [Song], set_list: [Id]) -> List<Id> {
  claim every id: Id {
    result.has(id) == any song in songs { set_list.has(song.id) and song.instruments.has(id) }
  }

  Set.of(songs.filter(song => set_list.has(song.id)).flat_map(song => song.instruments)).keys()
}
