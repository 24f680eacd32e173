// The changes from the show before, on the screen, on paper and in the copied text.
import test_tabs { css, open_tab }
import ../helpers {
  copied, copied_changes, go_to_show, keep_switch, list_rows, open_on_tour, open_paperwork, readout,
  set_channels, tapes,
}
import ../rules/helpers as outlines

with test_tabs

test "the changes say what to unplug, plug in, rewire and move" {
  tab = open_paperwork("The Ferry Inn")
  expect tab.is_visible("Changes from The Old Granary")
  expect tab.texts(css("[data-kind=unplug] li")) == [
    "Snare (SM57, Marta) from 2",
    "Pad (DI, Marta) from 4",
    "Bass synth (DI, Dev) from 6",
    "Glock (SM81, Theo) from 11",
    "Trumpet (MD 421, Theo) from 12",
  ]
  expect tab.texts(css("[data-kind=rewire] li")) == ["Keys mix (DI, Theo) 9–10 → 6, now mono"]
  expect tab.texts(css("[data-kind=move] li"))[..2]
    == ["Overhead (KM 184, Marta) 3 → 2", "Bass DI (DI, Dev) 5 → 3"]
  expect tab.count(css("[data-kind=plug_in]")) == 0

  go_to_show(tab, "The Old Granary")
  expect tab.texts(css("[data-kind=plug_in] li"))
    == ["Overhead (KM 184, Marta) on 3", "Keys mix (DI, Theo) on 9–10"]
  expect list_rows(tab)[8..10] == [
    "9 | Keys mix L (Piano, Synth) | DI | Theo | new",
    "10 | Keys mix R (Piano, Synth) | DI | Theo | new",
  ]
}

test "each change says whose input it is, and which mic" {
  tab = open_paperwork("The Ferry Inn")
  expect copied_changes(tab) == [
    "Changes from The Old Granary",
    "Unplug:",
    "- Snare (SM57, Marta) from 2",
    "- Pad (DI, Marta) from 4",
    "- Bass synth (DI, Dev) from 6",
    "- Glock (SM81, Theo) from 11",
    "- Trumpet (MD 421, Theo) from 12",
    "Mono and stereo:",
    "- Keys mix (DI, Theo) 9–10 → 6, now mono",
    "Move:",
    "- Overhead (KM 184, Marta) 3 → 2",
    "- Bass DI (DI, Dev) 5 → 3",
    "- Lead amp (SM57, Ines) 7 → 4",
    "- Ines vocal (SM58, Ines) 8 → 5",
    "- Theo vocal (SM58, Theo) 13 → 7",
    "- Acoustic DI (DI, June) 14 → 8",
    "- Rhythm amp (e906, June) 15 → 9",
    "- June vocal (Beta 58, June) 16 → 10",
    "Instruments:",
    "- Theo vocal (SM58, Theo) on 7, now for Glockenspiel, Trumpet, Low harmony",
  ]
}

test "a show that keeps the last one's channels has nothing to move" {
  set_time_limit(2m)
  tab = open_paperwork("The Ferry Inn")
  set_channels(tab, "16")
  expect not tab.is_checked(keep_switch)
  tab.click(keep_switch)
  expect readout(tab) == ["16 of 16", "36"]
  expect copied_changes(tab) == [
    "Changes from The Old Granary",
    "Unplug:",
    "- Pad (DI, Marta) from 4",
    "- Bass synth (DI, Dev) from 6",
    "Plug in:",
    "- Vocal FX (DI, June) on 4",
    "- Harmonica (520DX, June) on 6",
    "Instruments:",
    "- June vocal (Beta 58, June) on 16, now for Lead vocal",
  ]
  expect tapes(tab).starts_with("Kick, Snare, Overhead, Vocal FX (mono), Bass DI, Harmonica, ")

  tab.click(keep_switch)
  expect tab.count(css("[data-kind=move] li")) == 10
  expect list_rows(tab)[13].starts_with("14 | June vocal |")
  tab.click("Undo")
  tab.reload()
  go_to_show(tab, "The Ferry Inn")
  expect tab.is_checked(keep_switch) and tapes(tab).ends_with(", June vocal")
}

test "a show's channels follow an earlier show's, past one that's short" {
  set_time_limit(2m)
  tab = open_paperwork("The Ferry Inn")
  set_channels(tab, "6")
  go_to_show(tab, "Saltmarsh Festival")
  set_channels(tab, "16")
  tab.click(keep_switch)
  go_to_show(tab, "The Old Granary")
  tab.click(keep_switch)
  granary = tapes(tab)
  expect granary.starts_with("Kick, Snare, Overhead, Ines vocal, Keys mix L, Keys mix R, Glock, ")
  go_to_show(tab, "Saltmarsh Festival")
  expect tapes(tab) == granary.replace("Glock", "Banjo")
  expect tab.count(css("[data-kind=move]")) == 0
}

test "the screen, the printout and the copied text have the same changes" {
  set_time_limit(2m)
  tab = open_paperwork(each("The Old Granary", "The Ferry Inn", "Saltmarsh Festival"))
  lines = copied_changes(tab).filter_map(line => line.strip_prefix("- ").map(it => "{it}"))
  expect lines.size > 10 and tab.texts(css(".changes li")) == lines
  tab.click("Outline")
  tab.set_printing(true)
  expect tab.texts(css(".changes li")) == lines
}

test "instruments that join an input are a change, though no channel moves" {
  tab = open_tab("/")
  set_channels(tab, "10")
  tab.click("Set list")
  for song in ["Paper Boats", "Slow Thaw", "Last Ferry Home"] { tab.click("Cut {song}") }
  go_to_show(tab, "The Ferry Inn")
  for song in ["Slow Thaw", "Last Ferry Home"] { tab.click("Cut {song}") }
  tab.click("Play Static Bloom")
  tab.click("Input list")

  lines: List<Text> = [
    "Lead amp (SM57, Ines) on 5, now for Lead guitar, Lap steel",
    "Theo vocal (SM58, Theo) on 8, now for Glockenspiel, Trumpet, Low harmony",
    "Rhythm amp (e906, June) on 9, now for Acoustic guitar, Rhythm guitar",
  ]
  expect not tab.is_visible("Nothing changes.")
  expect tab.texts(css(".changes li")) == lines

  changed = "instruments changed"
  expect tab.texts(css(".input-list tbody td:last-child"))
    == ["", "", "", "", changed, "", "", changed, changed, ""]

  items = lines.map(line => "- {line}\n").join("")
  expect copied(tab).ends_with("\nChanges from The Old Granary\nInstruments:\n{items}")
}

test "of two like inputs, the one that keeps its channel stays plugged in, in its new form" {
  tab = open_on_tour(outlines.keys_tour(each(true, false)))
  for _ in 0..2 {
    tab.click("Input list")
    expect tapes(tab) == "Voice, Bass, Keys"
    expect tab.texts(css(".changes :is(h4, li)")) == [
      "Unplug",
      "Keys (Theo) from 1–2",
      "Plug in",
      "Voice (June) on 1",
      "Bass (June) on 2",
      "Mono and stereo",
      "Keys (Theo) 3 → 3, now plain mono",
      "Instruments",
      "Keys (Theo) on 3, now for Piano, Synth",
    ]
    tab.reload()
  }
}
