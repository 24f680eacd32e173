// What renaming an instrument does to the list and its changes.
import test_tabs { BrowserTab, css, open_tab, role }
import ../helpers { choose_branch, copied_changes, go_to_show, list_rows, set_channels }

with test_tabs

test "the printout ignores a new name, and has a new instrument on both sides of a pair" {
  set_time_limit(2m)
  tab = open_tab("/")
  tab.click("Mark as played")
  go_to_show(tab, "The Ferry Inn")
  set_channels(tab, "16")
  tab.click("Set list")
  tab.click("Play Static Bloom")
  tab.click("Outline")
  choose_branch(tab, "Strings")
  choose_branch(tab, "Lap steel")
  tab.type("Instrument name", "Pedal steel")
  tab.set_printing(true)
  expect tab.is_visible("Nothing changes.")
  tab.set_printing(false)

  choose_branch(tab, "Keyboards")
  tab.click("Add an instrument")
  tab.type("Instrument name", "Organ")
  choose_branch(tab, "Keyboards")
  tab.click(css(".setups .title b", text: "Own submixer"))
  tab.type("What input 1 picks up", "org")
  tab.click(role(:option, "Organ"))
  tab.set_printing(true)
  expect tab.texts(css(".changes li"))
    == ["Keys mix (DI, Theo) on 9–10, now for Piano, Synth, Organ"]
  expect list_rows(tab).filter(row => row.ends_with("instruments changed")) == [
    "9 | Keys mix L (Piano, Synth, Organ) | DI | Theo | instruments changed",
    "10 | Keys mix R (Piano, Synth, Organ) | DI | Theo | instruments changed",
  ]
}

fn edit_instrument(tab: BrowserTab, name: Str, field: Str, text: Str) {
  go_to_show(tab, "The Old Granary")
  tab.click("Outline")
  choose_branch(tab, name)
  tab.type(field, text)
  tab.click("Input list")
}

test "an input that's renamed with its instrument isn't repatched, until its mic changes" {
  set_time_limit(2m)
  tab = open_tab("/")
  tab.click("Mark as played")
  go_to_show(tab, "The Ferry Inn")
  set_channels(tab, "16")
  tab.click("Set list")
  tab.click("Play Static Bloom")

  edit_instrument(tab, "Trumpet", "Instrument name", "Cornet")
  expect list_rows(tab)[11] == "12 | Trumpet | MD 421 | Theo | was 24"
  go_to_show(tab, "The Ferry Inn")
  expect tab.is_visible("Nothing changes.")
  expect list_rows(tab)[11] == "12 | Cornet | MD 421 | Theo | "

  edit_instrument(tab, "Cornet", "Mic or DI of input 1", "SM57")
  go_to_show(tab, "The Ferry Inn")
  expect copied_changes(tab)[1..]
    == ["Unplug:", "- Trumpet (MD 421, Theo) from 12", "Plug in:", "- Cornet (SM57, Theo) on 12"]
}

test "an input that's renamed with its instrument moves like any other" {
  set_time_limit(2m)
  tab = open_tab("/")
  edit_instrument(tab, "Trumpet", "Instrument name", "Cornet")
  expect tab.texts(css("[data-kind=move] li")).has("Cornet (MD 421, Theo) 24 → 12")
  expect tab.texts(css(".changes li")).count(it => it.contains("Cornet") or it.contains("Trumpet"))
    == 1
  expect list_rows(tab)[11] == "12 | Cornet | MD 421 | Theo | was 24"

  edit_instrument(tab, "Cornet", "Mic or DI of input 1", "")
  go_to_show(tab, "The Ferry Inn")
  expect tab.texts(css("[data-kind=unplug] li")).has("Cornet (Theo) from 12")
}
