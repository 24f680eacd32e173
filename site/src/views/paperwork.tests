import test_tabs { BrowserTab, css, open_tab, role }
import ../helpers {
  choose_branch, copied, go_to_show, keep_switch, open_on_tour, readout, set_channels, tapes,
}
import ../rules/helpers as outlines
import ../rules/outline { Branch, Input, Inputs }
import ../rules/patch { Channel }
import ../rules/tour { Tour }
import ../rules/tour_edits { mark_played }
import ../sample/band { trumpet }
import ../sample/sample { sample_tour }

with test_tabs

fn open_paperwork(venue: Str) -> BrowserTab {
  tab = open_tab("/")
  go_to_show(tab, venue)
  tab.click("Input list")
  tab
}

fn rows(tab: BrowserTab) -> List<Text> {
  tab.texts(css(".input-list tbody td")).chunks(5).map(cells => cells.join(" | "))
}

// The last part of the copied text, from its heading on.
fn copied_changes(tab: BrowserTab) -> List<Text> {
  parts = copied(tab).split_text("\n\n").map(part => "{part}")
  parts[parts.size - 1].lines().map(line => "{line}")
}

test "the input list is numbered, and notes what's different from the night before" {
  tab = open_paperwork("The Ferry Inn")
  expect tab.is_visible("March 13, 2027 · 10 of 10 channels")
  expect rows(tab) == [
    "1 | Kick | Beta 52 | Marta | ",
    "2 | Overhead | KM 184 | Marta | was 3",
    "3 | Bass DI | DI | Dev | was 5",
    "4 | Lead amp (Lead guitar, Lap steel) | SM57 | Ines | was 7",
    "5 | Ines vocal | SM58 | Ines | was 8",
    "6 | Keys mix (mono) (Piano, Synth) | DI | Theo | was 9–10, stereo",
    "7 | Theo vocal (Glockenspiel, Trumpet, Low harmony) | SM58 | Theo | was 13; instruments changed",
    "8 | Acoustic DI | DI | June | was 14",
    "9 | Rhythm amp | e906 | June | was 15",
    "10 | June vocal (Lead vocal, Harmonica) | Beta 58 | June | was 16",
  ]
}

test "the changes say what to unplug, plug in, rewire and move" {
  tab = open_paperwork("The Ferry Inn")
  expect tab.is_visible("Changes from The Old Granary")
  expect tab.texts(css("[data-kind=unplug] li")) == [
    "Snare (SM57, Marta) from 2",
    "Pad (DI, Marta) from 4",
    "Bass synth (DI, Dev) from 6",
    "Glock (SM81, Theo) from 11",
    "Trumpet (MD 421, Theo) from 12",
  ]
  expect tab.texts(css("[data-kind=rewire] li")) == ["Keys mix (DI, Theo) 9–10 → 6, now mono"]
  expect tab.texts(css("[data-kind=move] li"))[..2]
    == ["Overhead (KM 184, Marta) 3 → 2", "Bass DI (DI, Dev) 5 → 3"]
  expect tab.count(css("[data-kind=plug_in]")) == 0

  go_to_show(tab, "The Old Granary")
  expect tab.texts(css("[data-kind=plug_in] li"))
    == ["Overhead (KM 184, Marta) on 3", "Keys mix (DI, Theo) on 9–10"]
  expect rows(tab)[8..10] == [
    "9 | Keys mix L (Piano, Synth) | DI | Theo | new",
    "10 | Keys mix R (Piano, Synth) | DI | Theo | new",
  ]
}

test "what's sacrificed is listed and added up" {
  tab = open_paperwork("Saltmarsh Festival")
  expect tab.texts(css(".compromises li")) == [
    "Drum kit: Five mics 6",
    "Vocal FX: Summed to mono 3",
    "Pad: Summed to mono 2",
    "Bass: DI only 2",
    "Total 13",
  ]
}

test "every row of a big desk is drawn, with the channels that pairs have skipped" {
  tab = open_paperwork("The Old Granary")
  set_channels(tab, "48")

  // With no banjo, the piano would start on 18, and the vocal effects on 30.
  expect rows(tab).size == 32 + 1
  expect rows(tab).filter(row => row.contains("Empty"))
    == ["18 | Empty |  |  | ", "30 | Empty |  |  | "]
  expect tab.is_visible("March 12, 2027 · 31 of 48 channels")
}

test "empty channels in a row share a line, on the screen, on paper and in the copied text" {
  set_time_limit(2m)
  tab = open_paperwork("Spindle Records")
  set_channels(tab, "32")
  tab.click(keep_switch)
  tab.click("Edit this show")
  tab.type("Date", "2027-03-11")
  tab.click("Save")

  // Of Albion Hall's inputs, these three songs have no use for the ones that were here.
  gaps: List<Text> = ["9–10", "13", "17–18", "21–22", "24–25", "28"]
  expect rows(tab).filter(row => row.contains("Empty")) == gaps.map(it => "{it} | Empty |  |  | ")
  expect copied(tab).lines().filter_map(it => it.strip_suffix(". Empty").map(n => "{n}")) == gaps
  tab.set_printing(true)
  expect rows(tab).size == 32 - 4 and rows(tab)[27].starts_with("32 | Harmonica |")
}

test "the first show has nothing to compare with, and one that's short has no list" {
  tab = open_paperwork("Albion Hall")
  expect tab.is_visible("No earlier show has an input list to compare with.")
  expect tab.is_visible("Nothing. Everything in the set has its full setup.")
  go_to_show(tab, "Spindle Records")
  expect tab.is_visible("There’s no input list yet, since the desk is 1 channel short.")
  expect rows(tab).is_empty()
}

test "the list and its changes are copied as text" {
  tab = open_paperwork("The Ferry Inn")
  lines = copied(tab).lines()
  expect lines[..3]
    == ["Low Tide Radio at The Ferry Inn, March 13, 2027", "", "1. Kick (Beta 52, Marta)"]
  expect lines[11..16] == [
    "10. June vocal (Beta 58, June) for Lead vocal, Harmonica",
    "",
    "Changes from The Old Granary",
    "Unplug:",
    "- Snare (SM57, Marta) from 2",
  ]
  expect lines[lines.size - 3..] == [
    "- June vocal (Beta 58, June) 16 → 10",
    "Instruments:",
    "- Theo vocal (SM58, Theo) on 7, now for Glockenspiel, Trumpet, Low harmony",
  ]
}

test "each change says whose input it is, and which mic" {
  tab = open_paperwork("The Ferry Inn")
  expect copied_changes(tab) == [
    "Changes from The Old Granary",
    "Unplug:",
    "- Snare (SM57, Marta) from 2",
    "- Pad (DI, Marta) from 4",
    "- Bass synth (DI, Dev) from 6",
    "- Glock (SM81, Theo) from 11",
    "- Trumpet (MD 421, Theo) from 12",
    "Mono and stereo:",
    "- Keys mix (DI, Theo) 9–10 → 6, now mono",
    "Move:",
    "- Overhead (KM 184, Marta) 3 → 2",
    "- Bass DI (DI, Dev) 5 → 3",
    "- Lead amp (SM57, Ines) 7 → 4",
    "- Ines vocal (SM58, Ines) 8 → 5",
    "- Theo vocal (SM58, Theo) 13 → 7",
    "- Acoustic DI (DI, June) 14 → 8",
    "- Rhythm amp (e906, June) 15 → 9",
    "- June vocal (Beta 58, June) 16 → 10",
    "Instruments:",
    "- Theo vocal (SM58, Theo) on 7, now for Glockenspiel, Trumpet, Low harmony",
  ]
}

test "a show that keeps the last one's channels has nothing to move" {
  set_time_limit(2m)
  tab = open_paperwork("The Ferry Inn")
  set_channels(tab, "16")
  expect not tab.is_checked(keep_switch)
  tab.click(keep_switch)
  expect readout(tab) == ["16 of 16", "36"]
  expect copied_changes(tab) == [
    "Changes from The Old Granary",
    "Unplug:",
    "- Pad (DI, Marta) from 4",
    "- Bass synth (DI, Dev) from 6",
    "Plug in:",
    "- Vocal FX (DI, June) on 4",
    "- Harmonica (520DX, June) on 6",
    "Instruments:",
    "- June vocal (Beta 58, June) on 16, now for Lead vocal",
  ]
  expect tapes(tab).starts_with("Kick, Snare, Overhead, Vocal FX (mono), Bass DI, Harmonica, ")

  tab.click(keep_switch)
  expect tab.count(css("[data-kind=move] li")) == 10
  expect rows(tab)[13].starts_with("14 | June vocal |")
  tab.click("Undo")
  tab.reload()
  go_to_show(tab, "The Ferry Inn")
  expect tab.is_checked(keep_switch) and tapes(tab).ends_with(", June vocal")
}

test "a show's channels follow an earlier show's, past one that's short" {
  set_time_limit(2m)
  tab = open_paperwork("The Ferry Inn")
  set_channels(tab, "6")
  go_to_show(tab, "Saltmarsh Festival")
  set_channels(tab, "16")
  tab.click(keep_switch)
  go_to_show(tab, "The Old Granary")
  tab.click(keep_switch)
  granary = tapes(tab)
  expect granary.starts_with("Kick, Snare, Overhead, Ines vocal, Keys mix L, Keys mix R, Glock, ")
  go_to_show(tab, "Saltmarsh Festival")
  expect tapes(tab) == granary.replace("Glock", "Banjo")
  expect tab.count(css("[data-kind=move]")) == 0
}

test "the screen, the printout and the copied text have the same changes" {
  set_time_limit(2m)
  tab = open_paperwork(each("The Old Granary", "The Ferry Inn", "Saltmarsh Festival"))
  lines = copied_changes(tab).filter_map(line => line.strip_prefix("- ").map(it => "{it}"))
  expect lines.size > 10 and tab.texts(css(".changes li")) == lines
  tab.click("Outline")
  tab.set_printing(true)
  expect tab.texts(css(".changes li")) == lines
}

test "a shared input names only the instruments that are played tonight" {
  tab = open_paperwork("Spindle Records")
  set_channels(tab, "7")
  expect rows(tab)[2].starts_with("3 | Lead amp (Lead guitar, Lap steel) |")
  go_to_show(tab, "Saltmarsh Festival")
  set_channels(tab, "10")
  expect rows(tab).any(row => row.contains("Theo vocal (Trumpet, Low harmony) |"))
}

test "the paperwork is there for the printer on any tab, but only once" {
  tab = open_tab("/")
  expect tab.attribute(css(".paper-only .paperwork"), "class") is not none
  expect not tab.is_visible("Changes from Albion Hall")
  tab.click("Input list")
  expect tab.is_visible("Changes from Albion Hall") and tab.count(css(".paperwork")) == 1
}

test "instruments that join an input are a change, though no channel moves" {
  tab = open_tab("/")
  set_channels(tab, "10")
  tab.click("Set list")
  for song in ["Paper Boats", "Slow Thaw", "Last Ferry Home"] { tab.click("Cut {song}") }
  go_to_show(tab, "The Ferry Inn")
  for song in ["Slow Thaw", "Last Ferry Home"] { tab.click("Cut {song}") }
  tab.click("Play Static Bloom")
  tab.click("Input list")

  lines: List<Text> = [
    "Lead amp (SM57, Ines) on 5, now for Lead guitar, Lap steel",
    "Theo vocal (SM58, Theo) on 8, now for Glockenspiel, Trumpet, Low harmony",
    "Rhythm amp (e906, June) on 9, now for Acoustic guitar, Rhythm guitar",
  ]
  expect not tab.is_visible("Nothing changes.")
  expect tab.texts(css(".changes li")) == lines

  changed = "instruments changed"
  expect tab.texts(css(".input-list tbody td:last-child"))
    == ["", "", "", "", changed, "", "", changed, changed, ""]

  items = lines.map(line => "- {line}\n").join("")
  expect copied(tab).ends_with("\nChanges from The Old Granary\nInstruments:\n{items}")
}

test "the printout ignores a new name, and has a new instrument on both sides of a pair" {
  set_time_limit(2m)
  tab = open_tab("/")
  tab.click("Mark as played")
  go_to_show(tab, "The Ferry Inn")
  set_channels(tab, "16")
  tab.click("Set list")
  tab.click("Play Static Bloom")
  tab.click("Outline")
  choose_branch(tab, "Strings")
  choose_branch(tab, "Lap steel")
  tab.type("Instrument name", "Pedal steel")
  tab.set_printing(true)
  expect tab.is_visible("Nothing changes.")
  tab.set_printing(false)

  choose_branch(tab, "Keyboards")
  tab.click("Add an instrument")
  tab.type("Instrument name", "Organ")
  choose_branch(tab, "Keyboards")
  tab.click(css(".setups .title b", text: "Own submixer"))
  tab.type("What input 1 picks up", "org")
  tab.click(role(:option, "Organ"))
  tab.set_printing(true)
  expect tab.texts(css(".changes li"))
    == ["Keys mix (DI, Theo) on 9–10, now for Piano, Synth, Organ"]
  expect rows(tab).filter(row => row.ends_with("instruments changed")) == [
    "9 | Keys mix L (Piano, Synth, Organ) | DI | Theo | instruments changed",
    "10 | Keys mix R (Piano, Synth, Organ) | DI | Theo | instruments changed",
  ]
}

fn edit_instrument(tab: BrowserTab, name: Str, field: Str, text: Str) {
  go_to_show(tab, "The Old Granary")
  tab.click("Outline")
  choose_branch(tab, name)
  tab.type(field, text)
  tab.click("Input list")
}

test "an input that's renamed with its instrument isn't repatched, until its mic changes" {
  set_time_limit(2m)
  tab = open_tab("/")
  tab.click("Mark as played")
  go_to_show(tab, "The Ferry Inn")
  set_channels(tab, "16")
  tab.click("Set list")
  tab.click("Play Static Bloom")

  edit_instrument(tab, "Trumpet", "Instrument name", "Cornet")
  expect rows(tab)[11] == "12 | Trumpet | MD 421 | Theo | was 24"
  go_to_show(tab, "The Ferry Inn")
  expect tab.is_visible("Nothing changes.")
  expect rows(tab)[11] == "12 | Cornet | MD 421 | Theo | "

  edit_instrument(tab, "Cornet", "Mic or DI of input 1", "SM57")
  go_to_show(tab, "The Ferry Inn")
  expect copied_changes(tab)[1..]
    == ["Unplug:", "- Trumpet (MD 421, Theo) from 12", "Plug in:", "- Cornet (SM57, Theo) on 12"]
}

test "an input that's renamed with its instrument moves like any other" {
  set_time_limit(2m)
  tab = open_tab("/")
  edit_instrument(tab, "Trumpet", "Instrument name", "Cornet")
  expect tab.texts(css("[data-kind=move] li")).has("Cornet (MD 421, Theo) 24 → 12")
  expect tab.texts(css(".changes li")).count(it => it.contains("Cornet") or it.contains("Trumpet"))
    == 1
  expect rows(tab)[11] == "12 | Cornet | MD 421 | Theo | was 24"

  edit_instrument(tab, "Cornet", "Mic or DI of input 1", "")
  go_to_show(tab, "The Ferry Inn")
  expect tab.texts(css("[data-kind=unplug] li")).has("Cornet (Theo) from 12")
}

// What should be drawn is taken from the plan, so it owes nothing to the sheet.
fn label_on(channel: Channel) -> Text {
  match channel {
    :empty => ""
    :single(line) => if line.is_summed { "{line.input.name} (mono)" } else { line.input.name }
    :left(line) => "{line.input.name} L"
    :right(line) => "{line.input.name} R"
  }
}

// The first random tour from this seed on that skips a channel, or else that sums a pair.
fn busy_tour(seed: u32, has_gap: Bool) -> Tour {
  for offset in 0..5000 {
    tour = outlines.two_shows(seed +% u32(offset), if has_gap { 24 } else { 5 }, 24)
    planned = tour.plan_for(tour.shows[0])
    :fits(channels) = planned.outcome else continue
    is_busy = if has_gap {
      channels.has(:empty)
    } else {
      channels.any(it => it is :single(line) and line.is_summed)
    }

    if is_busy and channels.size >= 5 { return tour }
  }

  panic("such tours are common")
}

test "the desk, the printout and the copied text all show a random band's plan" {
  set_time_limit(2m)
  tour = busy_tour(each(0, 5000, 10000), each(true, false))
  (size, planned) = (tour.shows[0].desk.size, tour.plan_for(tour.shows[0]))
  :fits(channels) = planned.outcome else panic("it fits")
  total = planned.fold.total
  labels = channels.map(channel => label_on(channel))
  numbers = List.filled_by(labels.size, at => "{at + 1}")
  listed = labels.map(label => "{if label.is_empty() { "Empty" } else { label }}")

  tab = open_on_tour(tour)
  expect tapes(tab) == (labels + List.filled(size - labels.size, "")).join(", ")
  expect readout(tab) == ["{total.channels} of {size}", "{total.sacrifice}"]
  expect tab.texts(css(".show .detail"))[0] == "Mar 1 · sacrifice {total.sacrifice}"
  expect tab.attribute(css(".bar.chosen"), "data-tip")
    == "{size} channels: sacrifice {total.sacrifice}"
  expect tab.texts(css(".band .channels")) == ["{total.channels} channels"]

  tab.set_printing(true)
  expect tab.texts(css(".input-list td .channel")) == numbers
  expect tab.texts(css(".input-list td:nth-child(2) :is(b, .muted)")) == listed
  expect tab.texts(css(".compromises .total b"))
    == if total.sacrifice > 0 { ["{total.sacrifice}"] } else { [] }
  tab.set_printing(false)

  tab.click("Input list")
  lines = copied(tab).lines()[2..].map(line => "{line.cut_text(" (Branch").0}")
  expect lines == List.filled_by(labels.size, at => "{numbers[at]}. {listed[at]}")
}

// One player has all these inputs. The first show has the largest desk, and the second one less.
fn orchestra(player: Str, inputs: Inputs) -> Tour {
  band = outlines.group(0, "Orchestra", [outlines.instrument(1, player, inputs)])
  outlines.tour_of(band, 128, 127)
}

test "the largest desk is printed and charted to its last channel" {
  set_time_limit(2m)
  mics = List.filled_by(128, at => outlines.mono("Mic {at + 1}"))
  tab = open_on_tour(orchestra("Strings", mics))
  expect tab.texts(css(".show .detail")) == ["Mar 1 · sacrifice 0", "Mar 1 · 1 short"]
  expect tab.count(css(".bar")) == 128 and tab.count(css(".bar.too-small")) == 127
  tab.set_printing(true)
  expect rows(tab) == List.filled_by(128, at => "{at + 1} | Mic {at + 1} |  | Strings | ")
}

test "the largest desk can lose any channel, even if the band has nothing but pairs" {
  set_time_limit(2m)
  pairs = List.filled_by(64, at => outlines.stereo("Pair {at + 1}", 1))
  var tour = orchestra("Synths", pairs)
  dead = each(1, 64, 127, 128)
  for edit show in tour.shows { show.desk.dead = dead }

  tab = open_on_tour(tour)
  expect readout(tab) == ["127 of 127", "1"]
  expect tab.texts(css(".show .detail"))[1] == "Mar 1 · sacrifice {if dead == 128 { 1 } else { 2 }}"
  tab.set_printing(true)
  expect rows(tab).filter(row => not row.contains("Pair"))
    == if dead == 128 { [] } else { ["{dead} | Dead |  |  | "] }
}

// A sheet of A4 has about this many pixels between its margins.
const paper_width = 720

fn print_preview(tour: Tour) -> BrowserTab {
  tab = open_on_tour(tour)
  tab.resize(paper_width, 1000)
  tab.set_printing(true)
  tab
}

fn expect_all_on_paper(tab: BrowserTab) {
  list = tab.bounding_box(css(".input-list table"))
  expect not list.overlaps(tab.bounding_box(css(".changes")))
  expect not tab.overflows_horizontally(css("html"))
}

test "long names don't push the printed list over its changes" {
  var tour = sample_tour()
  tour.band.change_at(trumpet, it => it.content =
    :instrument([Input { name: "Trumpet/Flugelhorn/Cornet", mic: "Sennheiser/Beyerdynamic" }]))
  expect_all_on_paper(print_preview(tour))
}

fn lengthen_names(edit branch: Branch, tail: Str) {
  branch.name += tail
  for edit fallback in branch.fallbacks {
    fallback.name += tail
    fallback.inputs = lengthened(fallback.inputs, tail)
  }

  match edit branch.content {
    :instrument(inputs) => inputs = lengthened(inputs, tail)
    :group(children) => for edit child in children { lengthen_names(edit child, tail) }
  }
}

fn lengthened(inputs: Inputs, tail: Str) -> Inputs {
  inputs.map(it => Input { ..it, name: it.name + tail, mic: it.mic + tail })
}

fn long_named_tour(tail: Str) -> Tour {
  var tour = sample_tour()
  lengthen_names(edit tour.band, tail)
  for edit show in tour.shows { (show.venue, show.played) = (show.venue + tail, none) }
  mark_played(edit tour, tour.shows[0].id)
  tour
}

test "the printout fits the paper, however long all its names are" {
  set_time_limit(2m)
  expect_all_on_paper(print_preview(long_named_tour("w".repeat(each(0, 10, 100)))))
}

test "on paper and on a phone, a change's channels stay on one line at its end" {
  set_time_limit(2m)
  tab = print_preview(long_named_tour("w".repeat(each(0, 100))))
  if each(true, false) {
    tab.set_printing(false)
    tab.resize(360, 740)
    tab.click("Input list")
  }

  expect not tab.overflows_horizontally(css("html"))
  for kind in ["unplug", "plug_in", "move"] {
    row = "[data-kind={kind}] li:first-child"
    (line, channels) = (tab.bounding_box(css(row)), tab.bounding_box(css("{row} b")))
    expect (channels.x + channels.width - line.x - line.width).abs() < 1.0
    expect channels.height < 25.0 and not channels.overlaps(tab.bounding_box(css("{row} small")))
  }
}

test "of two like inputs, the one that keeps its channel stays plugged in, in its new form" {
  tab = open_on_tour(outlines.keys_tour(each(true, false)))
  for _ in 0..2 {
    tab.click("Input list")
    expect tapes(tab) == "Voice, Bass, Keys"
    expect tab.texts(css(".changes :is(h4, li)")) == [
      "Unplug",
      "Keys (Theo) from 1–2",
      "Plug in",
      "Voice (June) on 1",
      "Bass (June) on 2",
      "Mono and stereo",
      "Keys (Theo) 3 → 3, now plain mono",
      "Instruments",
      "Keys (Theo) on 3, now for Piano, Synth",
    ]
    tab.reload()
  }
}
