// A show's input list as it's printed. It holds every name that it needs, so that it can be kept
// after the outline has changed.
import ./fold { Fold, Line, carries, is_fold_of }
import ./knapsack { total_sacrifice }
import ./outline {
  Branch, Id, Player, Score, branches_of, has_distinct_ids, id_names_one, is_player_of, is_within,
  or_unnamed, parts_are_listed,
}
import ./patch { Channel, Desk, channels_of, is_sound, largest_desk }

pub type Form = mono | summed | left | right

// An instrument under the name that it had that night. It has no id if it's from an old played
// list, and couldn't be found in the outline.
pub data Instrument { id: Id?, name: Text }

// What's plugged into one channel, and the `instruments` that it picks up, in the outline's order.
// If it stands in for a group, the list prints them as `carries`.
pub data Feed {
  player: Player,
  name: Text,
  mic: Text,
  form: Form,
  carries: List<Text> = [],
  instruments: List<Instrument> = [],
}

// Something that was given up, such as "Drum kit" for "Three mics".
pub data Compromise { player: Player, subject: Text, remedy: Text, sacrifice: Score }

// Channel 1 comes first in `feeds`, where none is a channel that's left empty. `order` has the
// inputs' channels in the outline's order, which tells like inputs apart. An old played list may
// lack it.
pub data Sheet { feeds: List<Feed?>, compromises: List<Compromise>, order: List<Int> = [] }

pub fn Feed.label(self) -> Text {
  match @form {
    :mono => @name
    :summed => "{@name} (mono)"
    :left => "{@name} L"
    :right => "{@name} R"
  }
}

pub fn Sheet.channels_used(self) -> Int { @feeds.count(feed => feed is not none) }
pub fn Sheet.sacrifice(self) -> Int { @compromises.sum(it => it.sacrifice) }

// Leaves out what the input list doesn't show.
pub fn Sheet.as_printed(self) -> Sheet {
  feeds = @feeds.map(channel => channel.map(it => Feed { ..it, instruments: [] }))
  Sheet { ..self, feeds, order: [] }
}

pub spec fn lists(feed: Feed, instrument: Id) -> Bool {
  any it in feed.instruments { it.id == instrument }
}

// The names that are printed beside a shared input are those of its recorded instruments.
pub spec fn prints_those_marked(line: Line, feed: Feed) -> Bool {
  (every name in feed.carries {
    any it in feed.instruments { it.name == name }
  })
    and every it in feed.instruments {
      if it.id is some(id) and line.input.hears.has(id) { feed.carries.has(it.name) }
    }
}

// The feed has the line's name, mic and player, and just the needed instruments that it carries.
pub spec fn describes(band: Branch, needed: [Id], line: Line, feed: Feed) -> Bool {
  feed.name == or_unnamed(line.input.name)
    and feed.mic == line.input.mic.trim()
    and is_player_of(band, line.owner, feed.player)
    and prints_those_marked(line, feed)
    and (every id: Id {
      lists(feed, id) == (needed.has(id) and carries(band, line, id))
    })
    and every it in feed.instruments {
      any branch in branches_of(band) { it.id == branch.id and it.name == or_unnamed(branch.name) }
    }
}

pub spec fn is_feed_for(band: Branch, needed: [Id], channel: Channel, entry: Feed?) -> Bool {
  feed = entry else return channel is :empty
  match channel {
    :empty => false
    :single(line) => describes(band, needed, line, feed)
      and feed.form == if line.is_summed { Form.summed } else { Form.mono }
    :left(line) => describes(band, needed, line, feed) and feed.form == :left
    :right(line) => describes(band, needed, line, feed) and feed.form == :right
  }
}

// Each row of the sheet says what's on the channel of the same number.
pub spec fn is_sheet_of(band: Branch, needed: [Id], channels: [Channel], sheet: Sheet) -> Bool {
  sheet.feeds.size == channels.size
    and every at, channel in channels { is_feed_for(band, needed, channel, sheet.feeds[at]) }
}

// Each left side is followed by its right, and is on an odd channel if the desk asks for that.
pub spec fn keeps_pairs(sheet: Sheet, desk: Desk) -> Bool {
  every at, entry in sheet.feeds {
    if entry is some(feed) {
      match feed.form {
        :left => at + 1 < sheet.feeds.size
          and sheet.feeds[at + 1] == Feed { ..feed, form: :right }
          and (at % 2 == 0 or not desk.pairs_start_odd)
        :right => at > 0 and sheet.feeds[at - 1] == Feed { ..feed, form: :left }
        else => true
      }
    }
  }
}

// The same, wherever a pair starts.
pub spec fn has_whole_pairs(sheet: Sheet) -> Bool {
  keeps_pairs(sheet, Desk { size: largest_desk, pairs_start_odd: false })
}

// No input is on the dead channel, and nor is either side of a pair.
pub fn avoids_dead(sheet: Sheet, desk: Desk) -> Bool {
  dead = desk.dead else return true
  dead > sheet.feeds.size or sheet.feeds[dead - 1] is none
}

// The inputs as they come along the desk, with each pair once.
pub spec fn plugged_into(feeds: [Feed?]) -> [Feed] {
  feeds.flat_map(entry => if entry is some(feed) and feed.form != :right { [feed] } else { [] })
}

// The two have the same inputs in the same forms, and give up the same things.
pub spec fn has_same_inputs(a: Sheet, b: Sheet) -> Bool {
  is_permutation(plugged_into(a.feeds), plugged_into(b.feeds)) and a.compromises == b.compromises
}

// The compromises are listed with the most painful first.
pub fn Sheet.new(band: Branch, needed: [Id], fold: Fold, channels: [Channel]) -> Sheet {
  claim result.feeds.size == channels.size
  claim result.channels_used() == channels.size - channels.count_of(:empty)
  claim if has_distinct_ids(band) { is_sheet_of(band, needed, channels, result) }
  claim if is_fold_of(band, needed, fold) { result.sacrifice() == fold.total.sacrifice }
  claim every at in 1..result.compromises.size {
    result.compromises[at - 1].sacrifice >= result.compromises[at].sacrifice
  }

  claim every desk: Desk {
    if every at in 0..channels.size { is_sound(channels, at, desk) } { keeps_pairs(result, desk) }
  }

  Sheet {
    feeds: channels.map(channel => feed_for(band, needed, channel)),
    compromises: compromises_in(band, band, fold).sorted_by(it => -it.sacrifice),
    order: channels_of(fold.lines(), channels),
  }
}

fn feed_for(band: Branch, needed: [Id], channel: Channel) -> Feed? {
  claim (result is none) == (channel is :empty)
  claim if has_distinct_ids(band) { is_feed_for(band, needed, channel, result) }

  match channel {
    :empty => none
    :single(line) => feed(band, needed, line, if line.is_summed { :summed } else { :mono })
    :left(line) => feed(band, needed, line, :left)
    :right(line) => feed(band, needed, line, :right)
  }
}

fn feed(band: Branch, needed: [Id], line: Line, form: Form) -> Feed {
  claim result.form == form
  claim if has_distinct_ids(band) { describes(band, needed, line, result) }

  owner = branch_of(band, line.owner)
  heard =
    owner.instruments().filter(it => needed.has(it.id) and line.input.picks_up(line.owner, it.id))
  prove if has_distinct_ids(band) {
    every id: Id {
      carries(band, line, id) == (line.input.picks_up(line.owner, id) and is_within(owner, id))
    }
  }

  prove every id: Id {
    (any it in heard { it.id == id })
      == (needed.has(id) and line.input.picks_up(line.owner, id) and is_within(owner, id))
  }

  proof parts_are_listed(band, owner)
  prove every it in heard { branches_of(band).has(it) }
  instruments = heard.map(it => Instrument { id: it.id, name: or_unnamed(it.name) })
  prove every at, it in instruments {
    it.id == heard[at].id
      and it.name == or_unnamed(heard[at].name)
      and branches_of(band).has(heard[at])
  }

  Feed {
    player: band.player_of(line.owner),
    name: or_unnamed(line.input.name),
    mic: line.input.mic.trim(),
    form,
    carries: heard.filter(it => line.input.hears.has(it.id)).map(it => or_unnamed(it.name)),
    instruments,
  }
}

fn branch_of(band: Branch, id: Id) -> read Branch {
  claim result.id == id and branches_of(band).has(result)
  claim if has_distinct_ids(band) {
    every it in branches_of(band) {
      if it.id == id { it == result }
    }
  } by {
    prove every it in branches_of(band) {
      if it.id == id { it == result }
    } by {
      id_names_one(band, it, result)
    }
  }

  band.find(id) else panic("a fold is of the band's own branches")
}

spec fn total_of(compromises: [Compromise]) -> Int { compromises.sum(it => it.sacrifice) }

// `fold` is that of `branch`.
fn compromises_in(band: Branch, branch: Branch, fold: Fold) -> List<Compromise> {
  claim every needed: List<Id> {
    if is_fold_of(branch, needed, fold) { total_of(result) == fold.total.sacrifice }
  }

  match fold.shape {
    :open(parts) => {
      var found = List<Compromise>()
      for at, part in parts {
        invariant every needed: List<Id> {
          if is_fold_of(branch, needed, fold) { total_of(found) == total_sacrifice(parts[..at]) }
        }

        found += compromises_in(band, branch.children()[at], part)
      }

      found
    }
    :full(lines) => summed_pairs(band, lines)
    :fallback(index, lines) => {
      taken = Compromise {
        player: band.player_of(branch.id),
        subject: or_unnamed(branch.name),
        remedy: or_unnamed(branch.fallbacks[index].name),
        sacrifice: branch.fallbacks[index].sacrifice,
      }

      [taken] + summed_pairs(band, lines)
    }
  }
}

fn summed_pairs(band: Branch, lines: [Line]) -> List<Compromise> {
  claim total_of(result) == total_sacrifice(lines)

  lines.filter(line => line.is_summed).map(line => Compromise {
    player: band.player_of(line.owner),
    subject: or_unnamed(line.input.name),
    remedy: "Summed to mono",
    sacrifice: line.cost().sacrifice,
  })
}
