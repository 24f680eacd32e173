// Where the page stops short, and what Undo and a played show leave out. README.md gives these.
import test_tabs { css, open_tab }
import ./helpers { choose_branch, go_to_show, on_channels, readout, set_channels, set_dead, tapes }

with test_tabs

test "the slider stops at 32 for the sample, even on a bigger desk" {
  tab = open_tab("/")
  set_channels(tab, "48")
  expect readout(tab)[0] == "31 of 48"
  tab.press_in("Desk size", "left")
  expect tab.value("Channels") == "31" and readout(tab) == ["31 of 31", "0"]
}

test "Redo can change a show that isn't on screen" {
  tab = open_tab("/")
  set_channels(tab, "20")
  go_to_show(tab, "The Ferry Inn")
  tab.click("Undo")
  expect tab.texts(css(".desk h2")) == ["The Old Granary"] and tab.value("Channels") == "16"
  tab.click("Redo")
  expect tab.texts(css(".desk h2")) == ["The Ferry Inn"]
  expect tab.texts(css(".show .size b")) == ["32", "20", "10", "24", "6"]
}

test "a retyped mic leaves its input's pin unmet, which the tour list doesn't say" {
  set_time_limit(2m)
  tab = open_tab("/")
  set_channels(tab, "32")
  tab.click("Input list")
  tab.click("Pin Trumpet, now on 24")
  tab.type(css("dialog input"), "1")
  tab.press("enter")

  go_to_show(tab, "Albion Hall")
  tab.click("Outline")
  choose_branch(tab, "Trumpet")
  tab.type("Mic or DI of input 1", "MD421")
  expect tab.texts(css(".show .detail"))[1] == "Mar 12 · sacrifice 0"
  go_to_show(tab, "The Old Granary")
  expect on_channels(tab, [1, 24]) == ["Kick", "Trumpet"]
  expect tab.texts(css(".unmet li span"))
    == ["Trumpet (MD 421, Theo) pinned to 1. It isn’t on the input list."]

  tab.type("Mic or DI of input 1", "MD 421")
  expect on_channels(tab, [1, 18]) == ["Trumpet", "Kick"] and tab.count(css(".unmet")) == 0
}

test "a played show keeps its list, but its changes follow the show before" {
  set_time_limit(2m)
  tab = open_tab("/")
  go_to_show(tab, "The Ferry Inn")
  tab.click("Mark as played")
  tab.click("Input list")
  played = tapes(tab)
  expect tab.texts(css(".changes li")).has("Bass DI (DI, Dev) 5 → 3")

  go_to_show(tab, "The Old Granary")
  set_dead(tab, "5")
  go_to_show(tab, "The Ferry Inn")
  expect tapes(tab) == played and readout(tab)[1] == "82"
  expect tab.texts(css(".changes li")).filter(it => it.starts_with("Bass DI"))
    == ["Bass DI (DI, Dev) 16 → 3"]
}

test "Undo takes back Mark as played without asking" {
  tab = open_tab("/")
  tab.click("Mark as played")
  tab.click("Undo")
  expect tab.count(css("dialog")) == 0
  expect tab.texts(css(".show .detail"))[1] == "Mar 12 · sacrifice 50"
  tab.click("Redo")
  expect tab.texts(css(".show .detail"))[1] == "Mar 12 · played"
}

test "only the last 200 changes can be undone" {
  set_time_limit(5m)
  tab = open_tab("/")
  set_channels(tab, "20")
  for _ in 0..200 { tab.click("Pairs start on odd channels") }
  for _ in 0..200 {
    expect tab.is_enabled("Undo")
    tab.click("Undo")
  }

  expect tab.is_disabled("Undo") and tab.value("Channels") == "20"
}

test "once storage is wiped after a failed save, edits go on failing, until Undo saves" {
  set_time_limit(2m)
  tab = open_tab("/")
  set_channels(tab, "19")
  tab.set_storage_full(true)
  set_channels(tab, "20")
  tab.set_storage_full(false)
  tab.store(:local, "tour", none)
  set_dead(tab, "5")
  expect tab.count(css(".unsaved")) == 1 and tab.stored(:local, "tour") is none

  tab.click("Undo")
  expect tab.count(css(".unsaved")) == 0
  tab.reload()
  expect tab.value("Channels") == "20" and tab.value("Dead channel") == ""
}
