// Everything that the engineer writes down: the outline, the songs and the shows.
import json { Json }
import time
import ./fold { is_fold_of, is_least_sacrifice, is_shortfall, lines_of, takes_fewest_channels }
import ./outline { Branch, Id, has_distinct_ids, is_within }
import ./patch { Channel, Desk, channels_of, is_in_order, is_sound, wastes_none }
import ./pins { Pin }
import ./plan { Plan, is_heard, plan }
import ./renumbering { renumber }
import ./saving { holds_together }
import ./sheet { Sheet, is_sheet_of, keeps_pairs, lists }

pub data Song { key id: Id, title: Text, instruments: List<Id> }

// Once a show is `played` it keeps its sheet, so that later changes to the outline can't alter what
// the next show is compared with. One that `keeps_channels` leaves its inputs where the show before
// had them.
pub data Show {
  key id: Id,
  venue: Text,
  date: time.Date,
  desk: Desk,
  set_list: List<Id>,
  played: Sheet? = none,
  keeps_channels: Bool = false,
  pins: List<Pin> = [],
}

pub type Shows = List<Show> where it.size >= 1, "needs at least one show"

// Only a file that's been edited by hand comes near this, which is a little short of overflowing.
pub const max_next_id = 9_000_000_000_000_000_000

// The shows are in order of date. Branches, songs and shows all take their ids from `next_id`.
pub data Tour { band: Branch, songs: List<Song>, shows: Shows, next_id: Id }
pub Tour is Json { is_saved = true }

// A show's input list, or how many more channels it would need to have one.
pub type Verdict = fits(Sheet) | short(by: Int)

pub fn Verdict.sheet(self) -> read Sheet? {
  :fits(sheet) = self else return none
  sheet
}

// A band with no players yet. It has one song, so that an instrument is needed as soon as it's
// added.
pub fn Tour.blank(today: time.Date) -> Tour {
  claim holds_together(result)

  Tour {
    band: Branch { id: 0, name: "", content: :group([]) },
    songs: [Song { id: 1, title: "The whole set", instruments: [] }],
    shows: [
      Show { id: 2, venue: "First show", date: today, desk: Desk { size: 16 }, set_list: [1] },
    ],
    next_id: 3,
  }
}

// Returns none once the ids have run out.
pub fn Tour.new_id(edit self) -> Id? {
  if @next_id >= max_next_id { return none }
  @next_id += 1
  @next_id - 1
}

pub fn Tour.set_of(self, show: Show) -> List<Song> {
  claim every song in result { @songs.has(song) and show.set_list.has(song.id) }
  claim every song in @songs {
    if show.set_list.has(song.id) {
      any it in result { it.id == song.id }
    }
  }

  show.set_list.filter_map(id => @songs.first_where(song => song.id == id))
}

// Returns the instruments that any song of the set list uses.
pub fn Tour.needed(self, set_list: [Id]) -> List<Id> {
  claim every id: Id {
    result.has(id) == any song in @songs { set_list.has(song.id) and song.instruments.has(id) }
  }

  Set.of(@songs.filter(song => set_list.has(song.id)).flat_map(song => song.instruments)).keys()
}

pub fn Tour.plan_for(self, show: Show) -> Plan {
  spec needed = @needed(show.set_list)
  claim is_fold_of(@band, needed, result.fold)
  claim takes_fewest_channels(@band, needed, result.fold.total)

  // The plan is for this show's own desk and set list.
  claim match result.outcome {
    :fits(channels) => channels.size <= show.desk.size
      and (every at in 0..channels.size { is_sound(channels, at, show.desk) })
      and is_in_order(channels, lines_of(result.fold), show.desk)
      and wastes_none(channels, show.desk)
      and channels.size - channels.count_of(:empty) == result.fold.total.channels
      and is_least_sacrifice(@band, needed, show.desk.size, result.fold.total.sacrifice)
    :short(by) => is_shortfall(@band, needed, show.desk.size, by)
  }

  // Nobody walks on to play a song and finds that their instrument isn't plugged in.
  claim if result.outcome is :fits(channels) {
    every song in @songs {
      every id in song.instruments {
        if show.set_list.has(song.id) and is_within(@band, id) { is_heard(@band, channels, id) }
      }
    }
  }

  wanted = @needed(show.set_list)

  // Each instrument of tonight's songs is among those that the plan is asked to cover.
  prove every song in @songs {
    every id in song.instruments {
      if show.set_list.has(song.id) { wanted.has(id) }
    }
  }

  plan(@band, wanted, show.desk)
}

// The input list itself keeps the rules, on this show's desk and for its set list.
spec fn is_right_for(tour: Tour, show: Show, sheet: Sheet) -> Bool {
  sheet.feeds.size <= show.desk.size
    and keeps_pairs(sheet, show.desk)
    and (every song in tour.songs {
      every id in song.instruments {
        if show.set_list.has(song.id) {
          any entry in sheet.feeds { entry is some(feed) and lists(feed, id) }
        }
      }
    })
    and (every entry in sheet.feeds {
      if entry is some(feed) { feed.instruments.size > 0 }
    })
}

pub fn Tour.verdict_on(self, show: Show) -> Verdict {
  if show.played is some(sheet) { return :fits(sheet) }

  // A show that's short doesn't look back, or a run of them would each plan all the others.
  usual = @usual_verdict_on(show)
  previous = if show.keeps_channels and usual is :fits(_) { @previous_sheet(show.id) } else { none }
  show.numbered(usual, previous?.1)
}

// The same, for a caller that has the previous sheet already.
pub fn Tour.verdict_after(self, show: Show, previous: read Sheet?) -> Verdict {
  if show.played is some(sheet) { return :fits(sheet) }
  show.numbered(@usual_verdict_on(show), previous)
}

fn Show.is_renumbered(self) -> Bool { @keeps_channels or not @pins.is_empty() }

fn Show.numbered(self, take usual: Verdict, previous: read Sheet?) -> Verdict {
  if not @is_renumbered() { return usual }
  :fits(sheet) = usual else return usual
  :fits(renumber(sheet, @desk, @pins, if @keeps_channels { previous } else { none }))
}

// What the outline and the songs give as they are now, even for a show that's been played. Each
// input is on its usual channel.
fn Tour.usual_verdict_on(self, show: Show) -> Verdict {
  claim if holds_together(self) and result is :fits(sheet) { is_right_for(self, show, sheet) }

  planned = @plan_for(show)
  match planned.outcome {
    :fits(channels) => {
      needed = @needed(show.set_list)
      var sheet = Sheet(@band, needed, planned.fold, channels)
      if show.is_renumbered() { sheet.order = channels_of(planned.fold.lines(), channels) }

      // What the channels carry is on the sheet, since each row describes its channel.
      prove if holds_together(self) { is_right_for(self, show, sheet) } by {
        prove has_distinct_ids(@band)
        prove every id in needed { is_heard(@band, channels, id) }
        lists_what_is_heard(@band, needed, channels, sheet)
        prove keeps_pairs(sheet, show.desk)
        prove every song in @songs {
          every id in song.instruments {
            if show.set_list.has(song.id) { needed.has(id) }
          }
        }

        prove every entry in sheet.feeds {
          if entry is some(feed) {
            any id in needed { lists(feed, id) }
          }
        }
      }

      :fits(sheet)
    }
    :short(by) => :short(by)
  }
}

proof fn lists_what_is_heard(band: Branch, needed: [Id], channels: [Channel], sheet: Sheet) {
  require is_sheet_of(band, needed, channels, sheet)
  claim every id in needed {
    if is_heard(band, channels, id) {
      any entry in sheet.feeds { entry is some(feed) and lists(feed, id) }
    }
  }
}

// Whether a played show's list would read differently if it were made again now. If it keeps
// channels, it keeps its own, since a change to an earlier show is no change to this one.
pub fn Tour.has_changed_since(self, show: Show) -> Bool {
  played = show.played else return false
  :fits(fresh) = show.numbered(@usual_verdict_on(show), played) else return true
  fresh.as_printed() != played.as_printed()
}

// Returns the first show that's still to be played, or the last if they all have been.
pub fn Tour.next_show(self) -> Show {
  @shows.first_where(show => show.played is none) else @shows[@shows.size - 1]
}

// A show that's been played is left alone, so that its desk and its set still match its sheet.
pub fn Tour.change_show(edit self, id: Id, make_change: fn(edit Show)) {
  claim @shows.size == old @shows.size
  claim every at, show in old @shows {
    if show.id != id or show.played is not none { @shows[at] == show }
  }

  for edit show in @shows {
    if show.id == id and show.played is none { make_change(edit show) }
  }
}

// Returns the latest show before this one that has a sheet. One that's short of channels has none.
pub fn Tour.previous_sheet(self, id: Id) -> (Show, Sheet)? {
  claim if @shows.find_where(show => show.id == id) is some(position) {
    if result is some((show, sheet)) {
      @verdict_on(show) == :fits(sheet) and any at in 0..position {
        @shows[at] == show
          and every skipped in @shows[at + 1..position] { @verdict_on(skipped) is :short(_) }
      }
    } else {
      every earlier in @shows[..position] { @verdict_on(earlier) is :short(_) }
    }
  }

  position = try @shows.find_where(show => show.id == id)
  @latest_sheet(@shows[..position])
}

pub fn Tour.latest_sheet(self, shows: [Show]) -> (Show, Sheet)? {
  for show in reverse shows {
    if @verdict_on(show) is :fits(sheet) { return (show, sheet) }
  }

  none
}

// Returns the tour as far as the show before this one, or none if this is the first.
pub fn Tour.before(self, id: Id) -> Tour? {
  position = try @shows.find_where(show => show.id == id)
  if position == 0 { return none }
  Tour { band: @band, songs: @songs, shows: @shows[..position], next_id: @next_id }
}
