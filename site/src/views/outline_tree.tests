import test_tabs { css, open_tab }
import ../helpers { choose_branch, go_to_show, outline_rows, set_channels, tapes }

with test_tabs

test "the outline shows each branch's setup, channels and sacrifice" {
  tab = open_tab("/")
  go_to_show(tab, "The Ferry Inn")
  expect outline_rows(tab) == [
    "Low Tide Radio | 10 | 82",
    "Marta | 2 | 26",
    "Drum kit | Kick and overhead | 2 | 26",
    "Sample pad | not in the set",
    "Dev | 1 | 2",
    "Bass | DI only | 1 | 2",
    "Bass synth | not in the set",
    "Ines | 2 | 8",
    "Strings | Share one amp | 1 | 8",
    "High harmony | 1",
    "Theo | 2 | 28",
    "Keyboards | Own submixer | mono | 1 | 11",
    "Mic stands | One mic for all | 1 | 17",
    "June | 3 | 18",
    "Guitars | 2 | 3",
    "Acoustic guitar | Pickup only | 1 | 3",
    "Rhythm guitar | 1",
    "Front mics | One mic, no pedals | 1 | 15",
  ]
}

test "a branch has a square for each channel, which is hollow if it was folded away" {
  tab = open_tab("/")
  kit = ".branch[data-branch='11']"
  expect tab.count(css("{kit} .pips i")) == 8 and tab.count(css("{kit} .pips .used")) == 3
}

test "groups open as the desk grows, and fold shut as it shrinks" {
  tab = open_tab("/")
  expect not tab.is_visible("Harmonica")
  set_channels(tab, "32")
  expect outline_rows(tab).has("Harmonica | 1")
  set_channels(tab, "12")
  expect not tab.is_visible("Harmonica")
}

test "a folded group can be opened by hand, until the desk changes" {
  tab = open_tab("/")
  choose_branch(tab, "Strings")
  expect outline_rows(tab).has("Lap steel | folded in")
    and outline_rows(tab).has("Banjo | not in the set")
  set_channels(tab, "15")
  expect not outline_rows(tab).has("Lap steel | folded in")
}

test "a branch is moved with the keys, and the desk follows" {
  tab = open_tab("/")
  choose_branch(tab, "Sample pad")
  tab.press("alt+shift+up")
  expect tapes(tab).starts_with("Pad (mono), Kick, Snare, Overhead, ")
  tab.click("Undo")
  expect tapes(tab).starts_with("Kick, Snare, Overhead, Pad (mono), ")
}

test "an instrument that's moved into a group isn't covered by its fallback, which is then passed over" {
  tab = open_tab("/")
  expect outline_rows(tab).has("Strings | Share one amp | 1 | 8")
  choose_branch(tab, "High harmony")
  tab.press("alt+shift+right")
  expect outline_rows(tab).has("Lap steel | 1") and tapes(tab).contains("Ines vocal")
}
