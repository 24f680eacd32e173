// What has to be repatched between one show's sheet and the next.
import ./sheet { Feed, Instrument, Sheet }

// An input and its channel, which for a pair is the first of its two.
pub data Spot { channel: Int, feed: Feed }

pub type Change =
  | removed(Spot)
  | added(Spot)
  | moved(from: Spot, to: Spot)
  // It has gone from stereo to mono or back, and may have moved too.
  | rewired(from: Spot, to: Spot)
  // It picks up different instruments. If it's moved or rewired too, that's a change of its own.
  | reassigned(Spot)

pub fn Spot.channels(self) -> Text {
  if @feed.form is :left { "{@channel}–{@channel + 1}" } else { "{@channel}" }
}

// Each input of `sheet` is on the same channel of `other`, in the same form, and picks up there all
// that it does here. A pair is judged by its left channel.
spec fn is_kept_in(sheet: Sheet, other: Sheet) -> Bool {
  every at in 0..sheet.feeds.size {
    if sheet.feeds[at] is some(feed) and feed.form != :right {
      at < other.feeds.size
        and other.feeds[at] is some(kept)
        and kept.player.id == feed.player.id
        and kept.name == feed.name
        and kept.mic == feed.mic
        and kept.form == feed.form
        and every wanted in feed.instruments {
          any heard in kept.instruments { heard.id == wanted.id }
        }
    }
  }
}

// Returns the removals in their old order, and then the rest in their new order.
pub fn changes(before: Sheet, after: Sheet) -> List<Change> {
  // A crew is never told that nothing changes when something does.
  claim if result.is_empty() { is_kept_in(before, after) and is_kept_in(after, before) }

  (olds, news) = (spots(before), spots(after))

  // What stays put is set aside first, so that of two inputs with one name, the right one moves.
  var unclaimed = olds.filter(old_spot => not news.any(spot => stays_put(old_spot, spot)))
  var found = List<Change>()
  spec leaving = unclaimed
  for done, to in news {
    invariant if found.is_empty() {
      unclaimed == leaving and every spot in news[..done] {
        any it in olds {
          stays_put(it, spot) and has_same_instruments(it.feed, spot.feed)
        }
      }
    }

    if olds.first_where(it => stays_put(it, to)) is some(from) {
      if not has_same_instruments(from.feed, to.feed) { found.push(:reassigned(to)) }
    } else if unclaimed.find_where(from => is_same_input(from.feed, to.feed)) is some(index) {
      from = unclaimed.remove(index)
      found.push(if from.feed.form == to.feed.form { :moved(from, to) } else { :rewired(from, to) })
      if not has_same_instruments(from.feed, to.feed) { found.push(:reassigned(to)) }
    } else {
      found.push(:added(to))
    }
  }

  unclaimed.map(spot => Change.removed(spot)) + found
}

spec fn is_on(sheet: Sheet, spot: Spot) -> Bool {
  1 <= spot.channel <= sheet.feeds.size and sheet.feeds[spot.channel - 1] == spot.feed
}

fn spots(sheet: Sheet) -> List<Spot> {
  claim every spot in result { is_on(sheet, spot) }
  claim every at in 0..sheet.feeds.size {
    if sheet.feeds[at] is some(feed) and feed.form != :right {
      any spot in result { spot.channel == at + 1 }
    }
  }

  var found = List<Spot>()
  for index, channel in sheet.feeds {
    if channel is some(feed) and feed.form != :right {
      found.push(Spot { channel: index + 1, feed })
    }
  }

  found
}

// The kick's mic in one setup is the kick's mic in another, since nobody has to touch it.
fn is_same_input(a: Feed, b: Feed) -> Bool {
  a.player.id == b.player.id and a.name == b.name and a.mic == b.mic
}

// Instruments go by their ids, so that renaming one changes nothing. Only those with none go by
// name.
fn is_same_instrument(a: Instrument, b: Instrument) -> Bool {
  a.id == b.id and (a.id is not none or a.name == b.name)
}

fn has_same_instruments(a: Feed, b: Feed) -> Bool {
  a.instruments.size == b.instruments.size
    and a.instruments.all(it => b.instruments.any(other => is_same_instrument(it, other)))
    and b.instruments.all(it => a.instruments.any(other => is_same_instrument(it, other)))
}

fn stays_put(from: Spot, to: Spot) -> Bool {
  from.channel == to.channel
    and from.feed.form == to.feed.form
    and is_same_input(from.feed, to.feed)
}
