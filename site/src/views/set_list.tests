import test_tabs { BrowserTab, css, open_tab, role }
import ../helpers { go_to_show, readout, tapes }

with test_tabs

fn open_set_list() -> BrowserTab {
  tab = open_tab("/")
  tab.click("Set list")
  tab
}

fn titles(tab: BrowserTab, list: Str) -> List<Text> { tab.texts(css(".{list} .song b")) }

test "each song says what it alone brings to the desk" {
  tab = open_set_list()
  expect titles(tab, "others") == ["Porch Song", "Night Bus"]
  expect tab.texts(css(".others small")) == ["It would add Banjo."]
  expect tab.texts(css(".tonight small")) == [
    "The only song tonight with Low harmony.",
    "The only song tonight with Sample pad, Bass synth.",
    "The only song tonight with Glockenspiel.",
    "The only song tonight with Trumpet.",
    "The only song tonight with Harmonica.",
  ]
}

test "playing the banjo song gives the banjo a channel, and cutting it frees that" {
  tab = open_set_list()
  tab.click("Play Porch Song")
  expect titles(tab, "tonight").last() == "Porch Song" and titles(tab, "others") == ["Night Bus"]
  expect tapes(tab).contains("Lead amp, Lap steel, Banjo")
  tab.click("Cut Porch Song")
  expect readout(tab) == ["16 of 16", "50"] and not tapes(tab).contains("Banjo")
}

test "songs are put in order by dragging" {
  tab = open_set_list()
  go_to_show(tab, "Spindle Records")
  tab.drag(css(".song b", text: "Slow Thaw"), css(".song b", text: "Paper Boats"))
  expect titles(tab, "tonight") == ["Paper Boats", "Slow Thaw", "Last Ferry Home"]
}

test "an empty set needs no channels" {
  tab = open_set_list()
  go_to_show(tab, "Spindle Records")
  for title in titles(tab, "tonight") { tab.click("Cut {title}") }
  expect readout(tab) == ["0 of 6", "0"]
  expect tab.is_visible("With no songs in the set, nothing needs a channel.")
}

test "a new song needs a title, and joins tonight's set" {
  tab = open_set_list()
  tab.click("Add a song")
  expect tab.is_disabled("Save")
  tab.type("Title", "Encore")
  tab.type("Instruments", "banj")
  tab.click(role(:option, "Banjo"))
  tab.click("Save")
  expect titles(tab, "tonight").last() == "Encore" and tapes(tab).contains("Banjo")
}

test "a song's changes wait for Save, and deleting it takes it from every set" {
  tab = open_set_list()
  tab.click("Edit Paper Boats")
  tab.click("Remove: Glockenspiel")
  tab.click("Cancel")
  expect tapes(tab).contains("Glock")

  tab.click("Edit Paper Boats")
  tab.click("Remove: Glockenspiel")
  tab.click("Save")
  expect not tapes(tab).contains("Glock")

  tab.click("Edit Paper Boats")
  tab.click("Delete song")
  go_to_show(tab, "Spindle Records")
  expect titles(tab, "tonight") == ["Slow Thaw", "Last Ferry Home"]
}

test "two instruments with one name are told apart by their players" {
  tab = open_tab("/")
  tab.type("Instrument name", "Banjo")
  tab.click("Set list")
  expect tab.texts(css(".others small")) == ["It would add Banjo (Ines)."]
}

test "saving a song's title keeps an instrument that another tab has just given it" {
  (first, second) = (open_set_list(), open_set_list())
  first.click("Edit Slow Thaw")
  second.click("Edit Slow Thaw")
  second.type("Instruments", "banj")
  second.click(role(:option, "Banjo"))
  second.click("Save")
  first.type("Title", "Fast Thaw")
  first.click("Save")
  expect titles(first, "tonight").has("Fast Thaw") and tapes(first).contains("Banjo")
}

test "the focus follows a song that's cut, and then played again" {
  tab = open_set_list()
  tab.press_in("Cut Paper Boats", "enter")
  expect tab.is_focused("Play Paper Boats")
  tab.press("enter")
  expect titles(tab, "tonight").last() == "Paper Boats" and tab.is_focused("Cut Paper Boats")
}

test "the focus follows every song, even into an empty list or out of the last row" {
  set_time_limit(2m)
  key = each("enter", "space")
  tab = open_set_list()
  for (list, verb, next) in [("tonight", "Cut", "Play"), ("others", "Play", "Cut")] {
    for title in titles(tab, list) {
      tab.press_in("{verb} {title}", key)
      expect tab.is_focused("{next} {title}")
    }

    expect titles(tab, list).is_empty()
  }
}

test "the focus follows a song that's cut to end a shortfall" {
  tab = open_set_list()
  go_to_show(tab, "Spindle Records")
  tab.press_in("Cut Paper Boats, and it fits", "enter")
  expect tab.is_focused("Play Paper Boats")
}
