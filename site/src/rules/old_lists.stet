// Gives back their instruments to the played lists that were saved without any.
import ./outline { Branch, or_unnamed }
import ./sheet { Feed, Instrument, Sheet, has_whole_pairs }
import ./tour { Tour }

// Every input picks something up, so one with no instruments was saved before sheets kept them.
// They're looked up as the tour is read, so that later edits to the outline can't alter them.
pub fn fill_in_old_lists(edit tour: Tour) {
  for edit show in tour.shows {
    if edit show.played is some(sheet) { fill_in_old_list(tour.band, edit sheet) }
  }
}

fn fill_in_old_list(band: Branch, edit sheet: Sheet) {
  claim sheet.feeds.size == (old sheet).feeds.size
  claim every at, channel in sheet.feeds { (channel is none) == ((old sheet).feeds[at] is none) }
  claim if has_whole_pairs(old sheet) { has_whole_pairs(sheet) }

  for edit channel in sheet.feeds {
    if edit channel is some(feed) and feed.instruments.is_empty() {
      feed.instruments = instruments_by_name(band, feed)
    }
  }
}

// An old list names a shared input's instruments, but for an instrument's own it has only the
// input.
fn instruments_by_name(band: Branch, feed: Feed) -> List<Instrument> {
  rig = band.find(feed.player.id)?.instruments() else []
  if feed.carries.is_empty() {
    return [sole(rig.filter(it => has_input(it, feed)), feed.name)]
  }

  feed.carries.map(name => sole(rig.filter(it => or_unnamed(it.name) == name), name))
}

fn has_input(instrument: Branch, feed: Feed) -> Bool {
  inputs = (instrument.inputs_of(none) else []) + instrument.fallbacks.flat_map(it => it.inputs)
  inputs.any(it => or_unnamed(it.name) == feed.name and it.mic.trim() == feed.mic)
}

// A wrong guess could hide a change, so with several matches, or none, only the name is kept.
fn sole(matches: [read Branch], name: Str) -> Instrument {
  [found] = matches else return Instrument { id: none, name }
  Instrument { id: found.id, name: or_unnamed(found.name) }
}
