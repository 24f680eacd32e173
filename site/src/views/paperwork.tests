// The input list. Its changes, renames and fit on paper are in the paperwork_*.tests beside this.
import test_tabs { css, open_tab }
import ../helpers {
  copied, go_to_show, keep_switch, list_rows, open_on_tour, open_paperwork, readout, set_channels,
  tapes,
}
import ../rules/helpers as outlines
import ../rules/outline { Inputs }
import ../rules/patch { Channel }
import ../rules/show_plan { plan_for }
import ../rules/tour { Tour }

with test_tabs

test "the input list is numbered, and notes what's different from the night before" {
  tab = open_paperwork("The Ferry Inn")
  expect tab.is_visible("March 13, 2027 · 10 of 10 channels")
  expect list_rows(tab) == [
    "1 | Kick | Beta 52 | Marta | ",
    "2 | Overhead | KM 184 | Marta | was 3",
    "3 | Bass DI | DI | Dev | was 5",
    "4 | Lead amp (Lead guitar, Lap steel) | SM57 | Ines | was 7",
    "5 | Ines vocal | SM58 | Ines | was 8",
    "6 | Keys mix (mono) (Piano, Synth) | DI | Theo | was 9–10, stereo",
    "7 | Theo vocal (Glockenspiel, Trumpet, Low harmony) | SM58 | Theo | was 13; instruments changed",
    "8 | Acoustic DI | DI | June | was 14",
    "9 | Rhythm amp | e906 | June | was 15",
    "10 | June vocal (Lead vocal, Harmonica) | Beta 58 | June | was 16",
  ]
}

test "what's sacrificed is listed and added up" {
  tab = open_paperwork("Saltmarsh Festival")
  expect tab.texts(css(".compromises li")) == [
    "Drum kit: Five mics 6",
    "Vocal FX: Summed to mono 3",
    "Pad: Summed to mono 2",
    "Bass: DI only 2",
    "Total 13",
  ]
}

test "every row of a big desk is drawn, with the channels that pairs have skipped" {
  tab = open_paperwork("The Old Granary")
  set_channels(tab, "48")

  // With no banjo, the piano would start on 18, and the vocal effects on 30.
  expect list_rows(tab).size == 32 + 1
  expect list_rows(tab).filter(row => row.contains("Empty"))
    == ["18 | Empty |  |  | ", "30 | Empty |  |  | "]
  expect tab.is_visible("March 12, 2027 · 31 of 48 channels")
}

test "empty channels in a row share a line, on the screen, on paper and in the copied text" {
  set_time_limit(2m)
  tab = open_paperwork("Spindle Records")
  set_channels(tab, "32")
  tab.click(keep_switch)
  tab.click("Edit this show")
  tab.type("Date", "2027-03-11")
  tab.click("Save")

  // Of Albion Hall's inputs, these three songs have no use for the ones that were here.
  gaps: List<Text> = ["9–10", "13", "17–18", "21–22", "24–25", "28"]
  expect list_rows(tab).filter(row => row.contains("Empty"))
    == gaps.map(it => "{it} | Empty |  |  | ")
  expect copied(tab).lines().filter_map(it => it.strip_suffix(". Empty").map(n => "{n}")) == gaps
  tab.set_printing(true)
  expect list_rows(tab).size == 32 - 4 and list_rows(tab)[27].starts_with("32 | Harmonica |")
}

test "the first show has nothing to compare with, and one that's short has no list" {
  tab = open_paperwork("Albion Hall")
  expect tab.is_visible("No earlier show has an input list to compare with.")
  expect tab.is_visible("Nothing. Everything in the set has its full setup.")
  go_to_show(tab, "Spindle Records")
  expect tab.is_visible("There’s no input list yet, since the desk is 1 channel short.")
  expect list_rows(tab).is_empty()
}

test "the list and its changes are copied as text" {
  tab = open_paperwork("The Ferry Inn")
  lines = copied(tab).lines()
  expect lines[..3]
    == ["Low Tide Radio at The Ferry Inn, March 13, 2027", "", "1. Kick (Beta 52, Marta)"]
  expect lines[11..16] == [
    "10. June vocal (Beta 58, June) for Lead vocal, Harmonica",
    "",
    "Changes from The Old Granary",
    "Unplug:",
    "- Snare (SM57, Marta) from 2",
  ]
  expect lines[lines.size - 3..] == [
    "- June vocal (Beta 58, June) 16 → 10",
    "Instruments:",
    "- Theo vocal (SM58, Theo) on 7, now for Glockenspiel, Trumpet, Low harmony",
  ]
}

test "a shared input names only the instruments that are played tonight" {
  tab = open_paperwork("Spindle Records")
  set_channels(tab, "7")
  expect list_rows(tab)[2].starts_with("3 | Lead amp (Lead guitar, Lap steel) |")
  go_to_show(tab, "Saltmarsh Festival")
  set_channels(tab, "10")
  expect list_rows(tab).any(row => row.contains("Theo vocal (Trumpet, Low harmony) |"))
}

test "the paperwork is there for the printer on any tab, but only once" {
  tab = open_tab("/")
  expect tab.attribute(css(".paper-only .paperwork"), "class") is not none
  expect not tab.is_visible("Changes from Albion Hall")
  tab.click("Input list")
  expect tab.is_visible("Changes from Albion Hall") and tab.count(css(".paperwork")) == 1
}

// What should be drawn is taken from the plan, so it owes nothing to the sheet.
fn label_on(channel: Channel) -> Text {
  match channel {
    :empty => ""
    :single(line) => if line.is_summed { "{line.input.name} (mono)" } else { line.input.name }
    :left(line) => "{line.input.name} L"
    :right(line) => "{line.input.name} R"
  }
}

// The first random tour from this seed on that skips a channel, or else that sums a pair.
fn busy_tour(seed: u32, has_gap: Bool) -> Tour {
  for offset in 0..5000 {
    tour = outlines.two_shows(seed +% u32(offset), if has_gap { 24 } else { 5 }, 24)
    planned = plan_for(tour.band, tour.songs, tour.shows[0])
    :fits(channels) = planned.outcome else continue
    is_busy = if has_gap {
      channels.has(:empty)
    } else {
      channels.any(it => it is :single(line) and line.is_summed)
    }

    if is_busy and channels.size >= 5 { return tour }
  }

  panic("such tours are common")
}

test "the desk, the printout and the copied text all show a random band's plan" {
  set_time_limit(2m)
  tour = busy_tour(each(0, 5000, 10000), each(true, false))
  (size, planned) = (tour.shows[0].desk.size, plan_for(tour.band, tour.songs, tour.shows[0]))
  :fits(channels) = planned.outcome else panic("it fits")
  total = planned.fold.total
  labels = channels.map(channel => label_on(channel))
  numbers = List.filled_by(labels.size, at => "{at + 1}")
  listed = labels.map(label => "{if label.is_empty() { "Empty" } else { label }}")

  tab = open_on_tour(tour)
  expect tapes(tab) == (labels + List.filled(size - labels.size, "")).join(", ")
  expect readout(tab) == ["{total.channels} of {size}", "{total.sacrifice}"]
  expect tab.texts(css(".show .detail"))[0] == "Mar 1 · sacrifice {total.sacrifice}"
  expect tab.attribute(css(".bar.chosen"), "data-tip")
    == "{size} channels: sacrifice {total.sacrifice}"
  expect tab.texts(css(".band .channels")) == ["{total.channels} channels"]

  tab.set_printing(true)
  expect tab.texts(css(".input-list td .channel")) == numbers
  expect tab.texts(css(".input-list td:nth-child(2) :is(b, .muted)")) == listed
  expect tab.texts(css(".compromises .total b"))
    == if total.sacrifice > 0 { ["{total.sacrifice}"] } else { [] }
  tab.set_printing(false)

  tab.click("Input list")
  lines = copied(tab).lines()[2..].map(line => "{line.cut_text(" (Branch").0}")
  expect lines == List.filled_by(labels.size, at => "{numbers[at]}. {listed[at]}")
}

// One player has all these inputs. The first show has the largest desk, and the second one less.
fn orchestra(player: Str, inputs: Inputs) -> Tour {
  band = outlines.group(0, "Orchestra", [outlines.instrument(1, player, inputs)])
  outlines.tour_of(band, 128, 127)
}

test "the largest desk is printed and charted to its last channel" {
  set_time_limit(2m)
  mics = List.filled_by(128, at => outlines.mono("Mic {at + 1}"))
  tab = open_on_tour(orchestra("Strings", mics))
  expect tab.texts(css(".show .detail")) == ["Mar 1 · sacrifice 0", "Mar 1 · 1 short"]
  expect tab.count(css(".bar")) == 128 and tab.count(css(".bar.too-small")) == 127
  tab.set_printing(true)
  expect list_rows(tab) == List.filled_by(128, at => "{at + 1} | Mic {at + 1} |  | Strings | ")
}

test "the largest desk can lose any channel, even if the band has nothing but pairs" {
  set_time_limit(2m)
  pairs = List.filled_by(64, at => outlines.stereo("Pair {at + 1}", 1))
  var tour = orchestra("Synths", pairs)
  dead = each(1, 64, 127, 128)
  for edit show in tour.shows { show.desk.dead = dead }

  tab = open_on_tour(tour)
  expect readout(tab) == ["127 of 127", "1"]
  expect tab.texts(css(".show .detail"))[1] == "Mar 1 · sacrifice {if dead == 128 { 1 } else { 2 }}"
  tab.set_printing(true)
  expect list_rows(tab).filter(row => not row.contains("Pair"))
    == if dead == 128 { [] } else { ["{dead} | Dead |  |  | "] }
}
