import test_tabs { BrowserTab, css, open_tab }
import ../helpers { choose_branch, enter, go_to_show, outline_rows, readout, set_channels, tapes }

with test_tabs

fn open_setup(tab: BrowserTab, name: Str) { tab.click(css(".setups .title b", text: name)) }
fn tonight(tab: BrowserTab) -> List<Text> { tab.texts(css(".tonight .title b")) }

test "each setup has its price, and tonight's is marked" {
  tab = open_tab("/")
  expect tab.texts(css(".price")) == [
    "8 ch",
    "5 ch · sacrifice 6",
    "3 ch · sacrifice 15",
    "2 ch · sacrifice 26",
    "1 ch · sacrifice 45",
  ]
  expect tab.texts(css("small.inputs"))[1] == "Kick, Snare, Floor tom, Overheads L/R"
  expect tonight(tab) == ["Three mics"]
  set_channels(tab, "32")
  expect tonight(tab) == ["Full setup"]
}

test "a lower score changes which fallback is taken, and a score out of range is refused" {
  tab = open_tab("/")
  set_channels(tab, "26")
  open_setup(tab, "Three mics")
  for score in ["0", "101", "-4"] {
    enter(tab, "Sacrifice", score)
    expect tab.texts(css(".price"))[2] == "3 ch · sacrifice 15"
  }

  enter(tab, "Sacrifice", "1")
  expect tonight(tab) == ["Three mics"] and readout(tab) == ["26 of 26", "1"]
}

test "a new fallback for a whole player ends a shortfall" {
  tab = open_tab("/")
  go_to_show(tab, "Spindle Records")
  choose_branch(tab, "Theo")
  tab.click("Add a fallback")
  expect tab.is_focused("Fallback name")
  tab.type("Fallback name", "Mic the monitor")

  // The piano in mono cost 5 and so does this, so the total is as it was on seven channels.
  expect readout(tab) == ["6 of 6", "78"]
  expect outline_rows(tab).has("Theo | Mic the monitor | 1 | 5")

  tab.click("Remove: Glockenspiel")
  expect tab.is_visible("Leaves out Glockenspiel, so it can’t be used with tonight’s set.")
  expect readout(tab) == ["7", "1"]
}

test "a fallback says what it leaves out, and a branch says what has taken its place" {
  tab = open_tab("/")
  choose_branch(tab, "Strings")
  expect tab.is_visible("Leaves out Banjo, which tonight’s set doesn’t need.")
  choose_branch(tab, "Lap steel")
  expect tab.is_visible("Tonight a fallback of Strings takes its place.")
    and tonight(tab).is_empty()
}

test "a deleted fallback is no longer taken" {
  tab = open_tab("/")
  go_to_show(tab, "Spindle Records")
  open_setup(tab, "One mic")
  tab.click("Delete this fallback")
  expect readout(tab) == ["8", "2"] and tab.count(css(".fields")) == 0
}

test "inputs are added, renamed and removed, but the last one stays" {
  tab = open_tab("/")
  set_channels(tab, "40")
  choose_branch(tab, "Sample pad")
  expect tab.is_disabled("Remove input 1")
  tab.click("Add an input")
  expect tab.is_focused("Name of input 2")
  tab.type("Name of input 2", "Click")
  expect tapes(tab).contains("Pad L, Pad R, Click, Bass DI")
  tab.click("Remove input 1")
  expect tapes(tab).contains("Overheads R, Click, Bass DI")
  expect tab.value("Name of input 1") == "Click" and tab.is_disabled("Remove input 1")
}

test "a pair stays stereo if it must, or if mono would hurt too much" {
  tab = open_tab("/")
  choose_branch(tab, "Sample pad")
  tab.type("Signal of input 1", "Stereo only")
  expect tapes(tab).contains("Pad L, Pad R")
  tab.type("Signal of input 1", "Stereo")
  expect tapes(tab).contains("Pad (mono)")
  enter(tab, "Sacrifice in mono of input 1", "90")
  expect tapes(tab).contains("Pad L, Pad R")
}
