// The words for a sheet's changes, which the page, the printout and the copied text all share.
import ./changes { Change, spot_of }
import ./patch { Desk }
import ./obstacles { Obstacle }
import ./same_input { Spot }
import ./sheet { Feed, Form, Sheet }

pub table Kind | heading: Str {
  unplug       | "Unplug"
  plug_in      | "Plug in"
  rewire       | "Mono and stereo"
  move         | "Move"
  instruments  | "Instruments"
}

pub fn kind_of(change: Change) -> Kind {
  match change {
    :removed(_) => :unplug
    :added(_) => :plug_in
    :rewired(_, _) => :rewire
    :moved(_, _) => :move
    :reassigned(_) => :instruments
  }
}

// What follows an input's name, as in "(SM58, Theo)".
pub fn details(feed: Feed) -> Text {
  if feed.mic.is_empty() { "({feed.player.name})" } else { "({feed.mic}, {feed.player.name})" }
}

// What happens to the input, as in "7–8 → 3, now mono".
pub fn instruction(change: Change) -> Text {
  match change {
    :removed(spot) => "from {spot.channels()}"
    :added(spot) => "on {spot.channels()}"
    :moved(from, to) => "{from.channels()} → {to.channels()}"
    :rewired(from, to) => {
      "{from.channels()} → {to.channels()}, now {form_name(to.feed.form, from.feed.form)}"
    }
    :reassigned(spot) => {
      "on {spot.channels()}, now for {spot.feed.instruments.map(it => it.name).join(", ")}"
    }
  }
}

// The note beside a channel of the input list. Both channels of a pair get the same one.
pub fn note_on(channel: Int, changes: [Change]) -> Text {
  var notes = List<Text>()
  for change in changes {
    match change {
      :added(to) if takes(to, channel) => notes.push("new")
      :moved(from, to) if takes(to, channel) => notes.push("was {from.channels()}")
      :rewired(from, to) if takes(to, channel) => {
        notes.push("was {from.channels()}, {form_name(from.feed.form, to.feed.form)}")
      }
      :reassigned(to) if takes(to, channel) => notes.push("instruments changed")
      else => {}
    }
  }

  notes.join("; ")
}

fn takes(spot: Spot, channel: Int) -> Bool {
  channel == spot.channel or (spot.feed.form is :left and channel == spot.channel + 1)
}

// `other` is the input's form in the other show. "Mono" alone means the sum of that stereo pair.
table form_name(form: Form, other: Form) -> Str {
  :left or :right | _     => "stereo"
  :mono           | _     => "plain mono"
  :summed         | :mono => "summed to mono"
  :summed         | _     => "mono"
}

// A line of the input list, with its channel, or its range of them as in "33–39".
pub data Entry { first: Int, channels: Text, feed: Feed?, is_dead: Bool }

// What a line says if it has no input.
pub fn Entry.vacancy(self) -> Str {
  if @is_dead { "Dead" } else { "Empty" }
}

// Each channel has a line, except that empty ones in a row share theirs. A dead one never does.
pub fn entries(sheet: Sheet, desk: Desk) -> List<Entry> {
  var found = List<Entry>()
  for index, feed in sheet.feeds {
    channel = index + 1
    is_dead = desk.dead_channel() == channel
    follows_gap = found.last() is some(last) and last.feed is none and not last.is_dead
    if feed is none and follows_gap and not is_dead {
      edit gap = found[found.size - 1]
      gap.channels = "{gap.first}–{channel}"
    } else {
      found.push(Entry { first: channel, channels: "{channel}", feed, is_dead })
    }
  }

  found
}

// The input list as plain text, for a message to the venue.
pub fn list_text(sheet: Sheet, desk: Desk) -> Text {
  var text = ""
  for entry in entries(sheet, desk) {
    if entry.feed is some(feed) {
      shared = if feed.carries.is_empty() { "" } else { " for {feed.carries.join(", ")}" }
      text += "{entry.channels}. {feed.label()} {details(feed)}{shared}\n"
    } else {
      text += "{entry.channels}. {entry.vacancy()}\n"
    }
  }

  text
}

pub fn changes_text(changes: [Change]) -> Text {
  if changes.is_empty() { return "Nothing changes.\n" }

  var text = ""
  for kind in Kind.all {
    items = changes
      .filter(it => kind_of(it) == kind)
      .map(it => "- {spot_of(it).feed.name} {details(spot_of(it).feed)} {instruction(it)}\n")
    if not items.is_empty() { text += "{kind.heading}:\n{items.join("")}" }
  }

  text
}

// Why a pin isn't met, or why it or a dead channel is refused.
pub fn reason(obstacle: Obstacle) -> Text {
  match obstacle {
    :locked => "This show has just been marked as played, or deleted."
    :no_list => "The show is short of channels, so it has no input list."
    :off_list => "It isn’t on the input list."
    :has_other_pin => "It has another pin."
    :off_desk(size) => "The desk’s channels are numbered from 1 to {size}."
    :dead(channel) => "Channel {channel} is dead."
    :number_taken(feed) => "{feed.name} {details(feed)} already has a pin with that number."
    :last_channel => "It’s a stereo pair, and can’t start on the desk’s last channel."
    :even_channel => "It’s a stereo pair, and pairs start on odd channels."
    :overlap(spot) => "{spot.feed.name} {details(spot.feed)} is pinned to {spot.channels()}."
    :crowds_a_pair => "It would leave no place for a stereo pair."
  }
}
