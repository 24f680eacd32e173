import test_tabs { BrowserTab, css, open_tab, role }
import ../helpers { choose_branch, go_to_show, outline_rows, readout, set_channels, tapes }
import ../rules/saving { read_tour }
import ../state/store

with test_tabs

test "a new player's instrument is named once, and gets a channel" {
  tab = open_tab("/")
  set_channels(tab, "40")
  tab.click("Add a player")
  expect tab.is_focused("Player name")
  tab.type("Player name", "Ravi")
  tab.click("Add an instrument")
  tab.type("Instrument name", "Cello")
  expect readout(tab) == ["32 of 40", "0"]
  expect tapes(tab).contains("Harmonica, Cello")
  expect outline_rows(tab).has("Ravi | 1") and outline_rows(tab).has("Cello | 1")
}

test "a branch that's left without a name is still listed" {
  tab = open_tab("/")
  choose_branch(tab, "June")
  tab.click("Add an instrument")
  choose_branch(tab, "Marta")
  expect tapes(tab).ends_with("Unnamed") and outline_rows(tab).has("Unnamed | 1")
}

test "deleting a player frees their channels, and Undo brings them back" {
  tab = open_tab("/")
  set_channels(tab, "32")
  choose_branch(tab, "Marta")
  tab.click("Delete Marta")
  expect readout(tab) == ["21 of 32", "0"] and tab.value("Band name") == "Low Tide Radio"
  tab.click("Undo")
  expect readout(tab) == ["31 of 32", "0"] and tab.value("Player name") == "Marta"
}

test "deleting a group's last instrument leaves the group and its fallback" {
  tab = open_tab("/")
  choose_branch(tab, "Keyboards")
  for name in ["Piano", "Synth"] {
    choose_branch(tab, name)
    tab.click("Delete {name}")
  }

  expect tab.value("Group name") == "Keyboards" and tab.texts(css(".branch .name")).has("Keyboards")
  saved = read_tour(tab.stored(:local, "tour") else "") else panic("it's saved")
  var expected = copy store.first_tour.band
  if edit expected.content is :group(players) and edit players[3].content is :group(rig) {
    rig[0].content = :group([])
  }

  expect saved.band == expected and saved.band.find(7)?.fallbacks[0].name == "Own submixer"
}

test "an instrument gets a channel only while a song in the set has it" {
  tab = open_tab("/")
  go_to_show(tab, "The Ferry Inn")
  choose_branch(tab, "Sample pad")
  expect not tapes(tab).contains("Pad")
  tab.type("Played in", "thaw")
  tab.click(role(:option, "Slow Thaw"))
  expect tapes(tab).contains("Pad (mono)")
  tab.click("Remove: Slow Thaw")
  expect not tapes(tab).contains("Pad")
}

// Deletes the instrument's name a key at a time, and types another.
fn retype_name(tab: BrowserTab, name: Str) {
  was = tab.value("Instrument name")
  for size in reverse 0..was.size { tab.type("Instrument name", was.first_bytes(size)) }
  for size in 1..=name.size { tab.type("Instrument name", name.first_bytes(size)) }
}

test "retyping Glockenspiel leaves its input, Glock, alone" {
  set_time_limit(2m)
  tab = open_tab("/")
  choose_branch(tab, "Glockenspiel")
  retype_name(tab, "Bells")
  expect tab.value("Name of input 1") == "Glock"
}

test "a name that's typed key by key does just what it does if it's pasted" {
  set_time_limit(3m)
  (was, input, now) = ("Sax", each("", "Sa", "Sax", "Tu"), "Tuba")
  var results = List<Text>()
  for way in ["pasted", "typed"] {
    tab = open_tab("/", browser: way)
    choose_branch(tab, "Trumpet")
    tab.type("Instrument name", was)
    tab.type("Name of input 1", input)
    if way == "typed" { retype_name(tab, now) } else { tab.type("Instrument name", now) }
    expect tab.value("Name of input 1") == if input == was { now } else { input }
    results.push(tab.stored(:local, "tour") else panic("it's saved"))
  }

  expect results[0] == results[1]
}
