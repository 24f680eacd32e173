// Everything that the engineer writes down: the outline, the songs and the shows.
part proofs/tour

import json { Json }
import time
import ./fold { is_fold_of, is_least_sacrifice, is_shortfall, lines_of, takes_fewest_channels }
import ./outline { Branch, Id, has_distinct_ids, is_within }
import ./patch { Channel, Desk, is_in_order, is_sound, wastes_none }
import ./pins { Pin }
import ./plan { Plan, is_heard, plan }
import ./renumbering { ends_at_an_input, is_best_sheet, renumber }
import ./sheet {
  Feed, Sheet, avoids_dead, has_same_inputs, has_whole_pairs, is_sheet_of, keeps_pairs, lists,
}
import ./well_formed { holds_together }

pub data Song { key id: Id, title: Text, instruments: List<Id> }

// Once a show is `played` it keeps its sheet, so that later changes to the outline can't alter what
// the next show is compared with. One that `keeps_channels` leaves its inputs where the show before
// had them.
pub data Show {
  key id: Id,
  venue: Text,
  date: time.Date,
  desk: Desk,
  set_list: List<Id>,
  played: Sheet? = none,
  keeps_channels: Bool = false,
  pins: List<Pin> = [],
}

pub type Shows = List<Show> where it.size >= 1, "needs at least one show"

// Only a file that's been edited by hand comes near this, which is a little short of overflowing.
pub const max_next_id = 9_000_000_000_000_000_000

// The shows are in order of date. Branches, songs and shows all take their ids from `next_id`.
pub data Tour { band: Branch, songs: List<Song>, shows: Shows, next_id: Id }
pub Tour is Json { is_saved = true }

// A show's input list, or how many more channels it would need to have one.
pub type Verdict = fits(Sheet) | short(by: Int)

pub fn Verdict.sheet(self) -> read Sheet? {
  :fits(sheet) = self else return none
  sheet
}

// A band with no players yet. It has one song, so that an instrument is needed as soon as it's
// added.
pub fn Tour.blank(today: time.Date) -> Tour {
  claim holds_together(result)

  Tour {
    band: Branch { id: 0, name: "", content: :group([]) },
    songs: [Song { id: 1, title: "The whole set", instruments: [] }],
    shows: [
      Show { id: 2, venue: "First show", date: today, desk: Desk { size: 16 }, set_list: [1] },
    ],
    next_id: 3,
  }
}

// Returns none once the ids have run out.
pub fn Tour.new_id(edit self) -> Id? {
  if @next_id >= max_next_id { return none }
  @next_id += 1
  @next_id - 1
}

pub fn Tour.set_of(self, show: Show) -> List<Song> {
  claim every song in result { @songs.has(song) and show.set_list.has(song.id) }
  claim every song in @songs {
    if show.set_list.has(song.id) {
      any it in result { it.id == song.id }
    }
  }

  show.set_list.filter_map(id => @songs.first_where(song => song.id == id))
}

// Returns the instruments that any song of the set list uses.
pub fn Tour.needed(self, set_list: [Id]) -> List<Id> {
  claim every id: Id {
    result.has(id) == any song in @songs { set_list.has(song.id) and song.instruments.has(id) }
  }

  Set.of(@songs.filter(song => set_list.has(song.id)).flat_map(song => song.instruments)).keys()
}

pub fn Tour.plan_for(self, show: Show) -> Plan {
  spec needed = @needed(show.set_list)
  claim is_fold_of(@band, needed, result.fold)
  claim takes_fewest_channels(@band, needed, result.fold.total)

  // The plan is for this show's own desk and set list.
  claim match result.outcome {
    :fits(channels) => channels.size <= show.desk.size
      and (every at in 0..channels.size { is_sound(channels, at, show.desk) })
      and is_in_order(channels, lines_of(result.fold), show.desk)
      and wastes_none(channels, show.desk)
      and channels.size - channels.count_of(:empty) == result.fold.total.channels
      and show.desk.fits(result.fold.total)
      and is_least_sacrifice(@band, needed, show.desk, result.fold.total.sacrifice)
    :short(by) => is_shortfall(@band, needed, show.desk, by)
  }

  // Nobody walks on to play a song and finds that their instrument isn't plugged in.
  claim if result.outcome is :fits(channels) {
    every song in @songs {
      every id in song.instruments {
        if show.set_list.has(song.id) and is_within(@band, id) { is_heard(@band, channels, id) }
      }
    }
  }

  wanted = @needed(show.set_list)

  // Each instrument of tonight's songs is among those that the plan is asked to cover.
  prove every song in @songs {
    every id in song.instruments {
      if show.set_list.has(song.id) { wanted.has(id) }
    }
  }

  plan(@band, wanted, show.desk)
}

// The input list itself keeps the rules, on this show's desk and for its set list.
spec fn is_right_for(tour: Tour, show: Show, sheet: Sheet) -> Bool {
  sheet.feeds.size <= show.desk.size
    and keeps_pairs(sheet, show.desk)
    and (every song in tour.songs {
      every id in song.instruments {
        if show.set_list.has(song.id) {
          any entry in sheet.feeds { entry is some(feed) and lists(feed, id) }
        }
      }
    })
    and (every entry in sheet.feeds {
      if entry is some(feed) { feed.instruments.size > 0 }
    })
}

// With the switch off, no pins and no dead channel, every input is on its usual channel. Otherwise
// the same inputs have the best numbering that there is.
spec fn is_numbered_for(show: Show, usual: Sheet, sheet: Sheet, previous: read Sheet?) -> Bool {
  if not show.keeps_channels and show.pins.is_empty() and show.desk.dead_channel() is none {
    return sheet == usual
  }

  has_same_inputs(sheet, usual)
    and ends_at_an_input(sheet.feeds)
    and is_best_sheet(
      usual,
      sheet,
      show.desk,
      show.pins,
      if show.keeps_channels { previous } else { none },
    )
}

pub fn Tour.verdict_on(self, show: Show) -> Verdict {
  claim result
    == @verdict_after(show, if show.keeps_channels { @previous_sheet(show.id)?.1 } else { none })

  previous = if show.keeps_channels { @previous_sheet(show.id) } else { none }
  @verdict_after(show, previous?.1)
}

// `previous` is the sheet that the show's changes compare with.
pub fn Tour.verdict_after(self, show: Show, previous: read Sheet?) -> Verdict {
  spec needed = @needed(show.set_list)
  claim if show.played is some(sheet) { result == :fits(sheet) }
  claim if show.played is none and holds_together(self) {
    match result {
      :fits(sheet) => is_right_for(self, show, sheet)
        and is_least_sacrifice(@band, needed, show.desk, sheet.sacrifice())
        and sheet.channels_used() == @plan_for(show).fold.total.channels
        and @plan_for(show).outcome is :fits(channels)
        and @usual_verdict_on(show) is :fits(usual)
        and is_sheet_of(@band, needed, channels, usual)
        and is_numbered_for(show, usual, sheet, previous)
        and sheet.channels_used() <= show.desk.working_channels()
      :short(by) => is_shortfall(@band, needed, show.desk, by)
    }
  }

  // Nothing is on a dead channel and no pair is split, whatever the switch and the pins, and on a
  // played list too.
  claim if holds_together(self) and (show.played is none or @shows.has(show)) {
    if result is :fits(sheet) { avoids_dead(sheet, show.desk) and has_whole_pairs(sheet) }
  }

  if show.played is some(sheet) { return :fits(sheet) }
  match @usual_verdict_on(show) {
    :fits(usual) => {
      sheet = show.numbered(usual, previous)
      prove if holds_together(self) { is_right_for(self, show, sheet) } by {
        stays_right(self, show, usual, sheet)
      }

      :fits(sheet)
    }
    :short(by) => :short(by)
  }
}

// The switch and the pins never change which inputs a show has, its sacrifice or its shortfall.
pub proof fn only_numbers_change(tour: Tour, show: Show, previous: Sheet?) {
  require show.played is none

  spec plain = Show { ..show, keeps_channels: false, pins: [] }
  claim if tour.verdict_after(show, previous) returns numbered {
    if tour.verdict_after(plain, none) returns usual {
      match (numbered, usual) {
        (:fits(ours), :fits(theirs)) => has_same_inputs(ours, theirs)
        (:short(ours), :short(theirs)) => ours == theirs
        else => false
      }
    }
  }
}

fn Show.numbered(self, usual: Sheet, previous: read Sheet?) -> Sheet {
  if not @keeps_channels and @pins.is_empty() and @desk.dead_channel() is none { return usual }
  renumber(usual, @desk, @pins, if @keeps_channels { previous } else { none })
}

// What the outline and the songs give as they are now, even for a show that's been played. Each
// input is on its usual channel, even if that's dead.
fn Tour.usual_verdict_on(self, show: Show) -> Verdict {
  claim if holds_together(self) and result is :fits(sheet) { is_right_for(self, show, sheet) }

  planned = @plan_for(show)
  match planned.outcome {
    :fits(channels) => {
      needed = @needed(show.set_list)
      sheet = Sheet(@band, needed, planned.fold, channels)

      // What the channels carry is on the sheet, since each row describes its channel.
      prove if holds_together(self) { is_right_for(self, show, sheet) } by {
        prove has_distinct_ids(@band)
        prove every id in needed { is_heard(@band, channels, id) }
        lists_what_is_heard(@band, needed, channels, sheet)
        prove keeps_pairs(sheet, show.desk)

        prove every entry in sheet.feeds {
          if entry is some(feed) {
            any id in needed { lists(feed, id) }
          }
        }
      }

      :fits(sheet)
    }
    :short(by) => :short(by)
  }
}

proof fn lists_what_is_heard(band: Branch, needed: [Id], channels: [Channel], sheet: Sheet) {
  require is_sheet_of(band, needed, channels, sheet)
  claim every id in needed {
    if is_heard(band, channels, id) {
      any entry in sheet.feeds { entry is some(feed) and lists(feed, id) }
    }
  }
}

// Whether a played show's list would read differently if it were made again now. If it keeps
// channels, it keeps its own, since a change to an earlier show is no change to this one.
pub fn Tour.has_changed_since(self, show: Show) -> Bool {
  played = show.played else return false
  :fits(usual) = @usual_verdict_on(show) else return true
  show.numbered(usual, played).as_printed() != played.as_printed()
}

// Returns the first show that's still to be played, or the last if they all have been.
pub fn Tour.next_show(self) -> Show {
  @shows.first_where(show => show.played is none) else @shows[@shows.size - 1]
}

// A show that's been played is left alone, so that its desk and its set still match its sheet.
pub fn Tour.change_show(edit self, id: Id, make_change: fn(edit Show)) {
  claim @shows.size == old @shows.size
  claim every at, show in old @shows {
    if show.id != id or show.played is not none { @shows[at] == show }
  }

  for edit show in @shows {
    if show.id == id and show.played is none { make_change(edit show) }
  }
}

// Returns the latest show before this one that has a sheet. One that's short of channels has none.
pub fn Tour.previous_sheet(self, id: Id) -> (Show, Sheet)? {
  claim if @shows.find_where(show => show.id == id) is some(position) {
    if result is some((show, _)) {
      any at in 0..position {
        @shows[at] == show and every skipped in @shows[at + 1..position] { is_short(self, skipped) }
      }
    } else {
      every earlier in @shows[..position] { is_short(self, earlier) }
    }
  }

  position = try @shows.find_where(show => show.id == id)
  @latest_sheet(@shows[..position])
}

spec fn is_short(tour: Tour, show: Show) -> Bool {
  show.played is none and tour.usual_verdict_on(show) is :short(_)
}

// The same, for the show that comes after these.
pub fn Tour.latest_sheet(self, shows: [Show]) -> (Show, Sheet)? {
  decreases 2 * shows.size
  claim if result is none {
    every show in shows { is_short(self, show) }
  }

  claim if result is some((show, sheet)) {
    any at in 0..shows.size {
      shows[at] == show
        and (every skipped in shows[at + 1..] { is_short(self, skipped) })
        and @sheet_after(show, shows[..at]) == sheet
    }
  }

  for at, show in reverse shows {
    if @sheet_after(show, shows[..at]) is some(sheet) { return (show, sheet) }
  }

  none
}

// A show that's short doesn't look back, or a run of them would each plan all the others.
fn Tour.sheet_after(self, show: Show, earlier: [Show]) -> Sheet? {
  decreases 2 * earlier.size + 1
  claim (result is none) == is_short(self, show)

  if show.played is some(sheet) { return sheet }
  :fits(usual) = @usual_verdict_on(show) else return none
  previous = if show.keeps_channels { @latest_sheet(earlier) } else { none }
  show.numbered(usual, previous?.1)
}

// The sheet that a show is compared with is the one that's shown for that earlier night.
pub proof fn compares_with_what_is_shown(tour: Tour, id: Id) {
  require holds_together(tour)
  claim if tour.previous_sheet(id) returns some((show, sheet)) {
    if tour.verdict_on(show) returns verdict { verdict == :fits(sheet) }
  }

  prove every at, show in tour.shows { tour.shows.find_where(it => it.id == show.id) == at } by {
    prove tour.shows.count(it => it.id == show.id) <= 1
  }

  prove every position in 0..=tour.shows.size {
    every at in 0..position { tour.shows[..position][..at] == tour.shows[..at] }
  }
}

// Returns the tour as far as the show before this one, or none if this is the first.
pub fn Tour.before(self, id: Id) -> Tour? {
  claim if @shows.find_where(show => show.id == id) is some(position) {
    if result is some(tour) {
      tour == Tour { ..self, shows: tour.shows } and tour.shows == @shows[..position]
    } else {
      position == 0
    }
  }

  position = try @shows.find_where(show => show.id == id)
  if position == 0 { return none }
  Tour { band: @band, songs: @songs, shows: @shows[..position], next_id: @next_id }
}
