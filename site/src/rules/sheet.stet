// A show's input list as it's printed. It holds names in place of ids, so that it can be kept after
// the outline has changed.
import ./fold { Fold, Line }
import ./outline { Branch, Player, or_unnamed }
import ./patch { Channel }

pub type Form = mono | summed | left | right

// What's plugged into one channel.
pub data Feed { player: Player, name: Text, mic: Text, form: Form }

// Something that was given up, such as "Drum kit" for "Three mics".
pub data Compromise { player: Player, subject: Text, remedy: Text, sacrifice: Int }

// Channel 1 comes first in `feeds`, where none is a channel that's left empty.
pub data Sheet { feeds: List<Feed?>, compromises: List<Compromise> }

pub fn Feed.label(self) -> Text {
  match @form {
    :mono => @name
    :summed => "{@name} (mono)"
    :left => "{@name} L"
    :right => "{@name} R"
  }
}

pub fn Sheet.channels_used(self) -> Int { @feeds.count(feed => feed is not none) }
pub fn Sheet.sacrifice(self) -> Int { @compromises.sum(it => it.sacrifice) }

// The compromises are listed with the most painful first.
pub fn Sheet.new(band: Branch, fold: Fold, channels: [Channel]) -> Sheet {
  Sheet {
    feeds: channels.map(channel => feed_for(band, channel)),
    compromises: compromises_in(band, fold).sorted_by(it => -it.sacrifice),
  }
}

fn feed_for(band: Branch, channel: Channel) -> Feed? {
  match channel {
    :empty => none
    :single(line) => feed(band, line, if line.is_summed { :summed } else { :mono })
    :left(line) => feed(band, line, :left)
    :right(line) => feed(band, line, :right)
  }
}

fn feed(band: Branch, line: Line, form: Form) -> Feed {
  name = or_unnamed(line.input.name)
  Feed { player: band.player_of(line.owner), name, mic: line.input.mic.trim(), form }
}

fn compromises_in(band: Branch, fold: Fold) -> List<Compromise> {
  match fold.shape {
    :open(parts) => parts.flat_map(part => compromises_in(band, part))
    :full(lines) => summed_pairs(band, lines)
    :fallback(index, lines) => {
      branch = band.find(fold.branch) else panic("a fold is of the band's own branches")
      taken = Compromise {
        player: band.player_of(branch.id),
        subject: or_unnamed(branch.name),
        remedy: or_unnamed(branch.fallbacks[index].name),
        sacrifice: branch.fallbacks[index].sacrifice,
      }

      [taken] + summed_pairs(band, lines)
    }
  }
}

fn summed_pairs(band: Branch, lines: [Line]) -> List<Compromise> {
  lines.filter(line => line.is_summed).map(line => Compromise {
    player: band.player_of(line.owner),
    subject: or_unnamed(line.input.name),
    remedy: "Summed to mono",
    sacrifice: line.cost().sacrifice,
  })
}
