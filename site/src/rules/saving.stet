// Reads a tour from the browser's storage or from a file, either of which may hold anything.
import json
import ./outline { Branch, Id, max_levels, or_unnamed }
import ./sheet { Feed, Instrument }
import ./tour { Show, Tour }

pub fn read_tour(text: Str) -> Tour? {
  var tour = try json.try_decode<Tour>(text)
  if not is_well_formed(tour) { return none }
  fill_in_old_lists(edit tour)
  tour
}

pub fn write_tour(tour: Tour) -> Text {
  json.encode_deep(tour) catch _ { panic("an outline has only a few levels") }
}

// What the page relies on, beyond what the types say. Every edit keeps it true.
pub fn is_well_formed(tour: Tour) -> Bool {
  ids = tour.band.branches().map(it => it.id)
    + tour.songs.map(it => it.id)
    + tour.shows.map(it => it.id)
  tour.band.is_group()
    and tour.band.levels() <= max_levels
    and are_distinct(ids)
    and ids.all(id => id < tour.next_id)
    and tour.songs.all(song => song.instruments.all(id => tour.band.has_instrument(id)))
    and tour.shows.all(show => is_well_formed_show(tour, show))
    and tour.shows == tour.shows.sorted_by(show => show.date)
}

fn is_well_formed_show(tour: Tour, show: Show) -> Bool {
  are_distinct(show.set_list)
    and tour.set_of(show).size == show.set_list.size
    and (show.played?.feeds.size else 0) <= show.desk.size
}

fn are_distinct(ids: [Id]) -> Bool { Set.of(ids).size == ids.size }

// Every input picks something up, so one with no instruments was saved before sheets kept them.
// They're looked up as the tour is read, so that later edits to the outline can't alter them.
fn fill_in_old_lists(edit tour: Tour) {
  for edit show in tour.shows {
    some(sheet) = edit show.played else continue
    for edit channel in sheet.feeds {
      if edit channel is some(feed) and feed.instruments.is_empty() {
        feed.instruments = instruments_by_name(tour.band, feed)
      }
    }
  }
}

// An old list names a shared input's instruments, but for an instrument's own it has only the
// input.
fn instruments_by_name(band: Branch, feed: Feed) -> List<Instrument> {
  rig = band.find(feed.player.id)?.instruments() else []
  if feed.carries.is_empty() {
    return [sole(rig.filter(it => has_input(it, feed)), feed.name)]
  }

  feed.carries.map(name => sole(rig.filter(it => or_unnamed(it.name) == name), name))
}

fn has_input(instrument: Branch, feed: Feed) -> Bool {
  inputs = (instrument.inputs_of(none) else []) + instrument.fallbacks.flat_map(it => it.inputs)
  inputs.any(it => or_unnamed(it.name) == feed.name and it.mic.trim() == feed.mic)
}

// A wrong guess could hide a change, so with several matches, or none, only the name is kept.
fn sole(matches: [read Branch], name: Str) -> Instrument {
  [found] = matches else return Instrument { id: none, name }
  Instrument { id: found.id, name: or_unnamed(found.name) }
}
