// A show's input list as it's printed. It holds every name that it needs, so that it can be kept
// after the outline has changed.
import ./fold { Fold, Line }
import ./outline { Branch, Id, Player, Score, or_unnamed }
import ./patch { Channel }

pub type Form = mono | summed | left | right

// An instrument under the name that it had that night. It has no id if it's from an old played
// list, and couldn't be found in the outline.
pub data Instrument { id: Id?, name: Text }

// What's plugged into one channel, and the `instruments` that it picks up, in the outline's order.
// If it stands in for a group, the list prints them as `carries`.
pub data Feed {
  player: Player,
  name: Text,
  mic: Text,
  form: Form,
  carries: List<Text> = [],
  instruments: List<Instrument> = [],
}

// Something that was given up, such as "Drum kit" for "Three mics".
pub data Compromise { player: Player, subject: Text, remedy: Text, sacrifice: Score }

// Channel 1 comes first in `feeds`, where none is a channel that's left empty.
pub data Sheet { feeds: List<Feed?>, compromises: List<Compromise> }

pub fn Feed.label(self) -> Text {
  match @form {
    :mono => @name
    :summed => "{@name} (mono)"
    :left => "{@name} L"
    :right => "{@name} R"
  }
}

pub fn Sheet.channels_used(self) -> Int { @feeds.count(feed => feed is not none) }
pub fn Sheet.sacrifice(self) -> Int { @compromises.sum(it => it.sacrifice) }

// Leaves out what the input list doesn't show.
pub fn Sheet.as_printed(self) -> Sheet {
  Sheet { ..self, feeds: @feeds.map(channel => channel.map(it => Feed { ..it, instruments: [] })) }
}

// The compromises are listed with the most painful first.
pub fn Sheet.new(band: Branch, needed: [Id], fold: Fold, channels: [Channel]) -> Sheet {
  Sheet {
    feeds: channels.map(channel => feed_for(band, needed, channel)),
    compromises: compromises_in(band, fold).sorted_by(it => -it.sacrifice),
  }
}

fn feed_for(band: Branch, needed: [Id], channel: Channel) -> Feed? {
  match channel {
    :empty => none
    :single(line) => feed(band, needed, line, if line.is_summed { :summed } else { :mono })
    :left(line) => feed(band, needed, line, :left)
    :right(line) => feed(band, needed, line, :right)
  }
}

fn feed(band: Branch, needed: [Id], line: Line, form: Form) -> Feed {
  heard = branch_of(band, line.owner)
    .instruments()
    .filter(it => needed.has(it.id) and line.input.picks_up(line.owner, it.id))
  Feed {
    player: band.player_of(line.owner),
    name: or_unnamed(line.input.name),
    mic: line.input.mic.trim(),
    form,
    carries: heard.filter(it => line.input.hears.has(it.id)).map(it => or_unnamed(it.name)),
    instruments: heard.map(it => Instrument { id: it.id, name: or_unnamed(it.name) }),
  }
}

fn branch_of(band: Branch, id: Id) -> read Branch {
  band.find(id) else panic("a fold is of the band's own branches")
}

fn compromises_in(band: Branch, fold: Fold) -> List<Compromise> {
  match fold.shape {
    :open(parts) => parts.flat_map(part => compromises_in(band, part))
    :full(lines) => summed_pairs(band, lines)
    :fallback(index, lines) => {
      branch = branch_of(band, fold.branch)
      taken = Compromise {
        player: band.player_of(branch.id),
        subject: or_unnamed(branch.name),
        remedy: or_unnamed(branch.fallbacks[index].name),
        sacrifice: branch.fallbacks[index].sacrifice,
      }

      [taken] + summed_pairs(band, lines)
    }
  }
}

fn summed_pairs(band: Branch, lines: [Line]) -> List<Compromise> {
  lines.filter(line => line.is_summed).map(line => Compromise {
    player: band.player_of(line.owner),
    subject: or_unnamed(line.input.name),
    remedy: "Summed to mono",
    sacrifice: line.cost().sacrifice,
  })
}
