import test_tabs { BrowserTab, css, open_blank_tab, open_tab, role, wait }
import ./helpers { go_to_show, readout, set_channels }
import ./sample/band as sample_band { banjo, piano }

with test_tabs

test "a change outlasts a reload" {
  tab = open_tab("/")
  set_channels(tab, "29")
  tab.reload()
  expect readout(tab) == ["29 of 29", "4"]
}

test "one drag of the slider is one step to undo, and a later one is another" {
  tab = open_tab("/")
  expect tab.is_disabled("Undo") and tab.is_disabled("Redo")
  for size in 17..=20 { tab.type("Desk size", "{size}") }
  wait(2s)
  tab.type("Desk size", "12")

  tab.click("Undo")
  expect tab.value("Channels") == "20"
  tab.click("Undo")
  expect tab.value("Channels") == "16" and tab.is_disabled("Undo")
  tab.press("ctrl+shift+z")
  expect tab.value("Channels") == "20"
  tab.press("ctrl+z")
  expect tab.value("Channels") == "16"
}

test "Undo goes back to the show that was changed" {
  tab = open_tab("/")
  set_channels(tab, "20")
  go_to_show(tab, "The Ferry Inn")
  set_channels(tab, "12")
  tab.click("Undo")
  tab.click("Undo")
  expect tab.texts(css(".desk h2")) == ["The Old Granary"]
  expect tab.texts(css(".show .size b")) == ["32", "16", "10", "24", "6"]
}

test "two tabs keep each other's changes, and neither can undo the other's" {
  (first, second) = (open_tab("/"), open_tab("/"))
  go_to_show(second, "The Ferry Inn")
  set_channels(first, "20")
  set_channels(second, "12")
  wait(1s)
  expect first.texts(css(".show .size b")) == ["32", "20", "12", "24", "6"]
  expect first.is_disabled("Undo")
  second.click("Undo")
  wait(1s)
  expect first.texts(css(".show .size b")) == ["32", "20", "10", "24", "6"]
}

test "a saved tour that can't be read is reported, and its text is kept" {
  tab = open_blank_tab()
  tab.store(:local, "tour", "\{ damaged")
  tab.visit("/")
  expect tab.has_text(role(:alert), "couldn’t be read")
  set_channels(tab, "20")
  expect tab.stored(:local, "tour.unread") == "\{ damaged"
}

fn open_damaged(text: Str) -> BrowserTab {
  tab = open_blank_tab()
  tab.store(:local, "tour", text)
  tab.visit("/")
  tab
}

fn warnings(tab: BrowserTab) -> Int { tab.count(role(:alert), showing: "couldn’t be read") }

fn discard(tab: BrowserTab) {
  tab.click("Discard it")
  tab.click("Discard")
}

test "a tour that can't be read can be downloaded, until it's discarded" {
  tab = open_damaged("\{ damaged")
  set_channels(tab, "20")
  tab.reload()
  expect warnings(tab) == 1
  tab.click("Download it")
  expect tab.downloads().map(file => file.text()) == ["\{ damaged"]

  discard(tab)
  expect warnings(tab) == 0
  tab.reload()
  expect warnings(tab) == 0 and tab.value("Channels") == "20"
}

test "a change that can't be saved is reported, and can still be used" {
  tab = open_tab("/")
  tab.set_storage_full(true)
  set_channels(tab, "29")
  expect tab.screen().contains("be saved")
  expect readout(tab) == ["29 of 29", "4"]
}

test "changes that can't be saved build on each other, and can be undone" {
  tab = open_tab("/")
  tab.click("Pairs start on odd channels")
  tab.set_storage_full(true)
  set_channels(tab, "29")
  go_to_show(tab, "The Ferry Inn")
  set_channels(tab, "12")
  expect tab.texts(css(".show .size b")) == ["32", "29", "12", "24", "6"]
  tab.click("Undo")
  expect tab.texts(css(".show .size b")) == ["32", "29", "10", "24", "6"]
}

fn saved_tour(tab: BrowserTab) -> Tour {
  text = tab.stored(:local, "tour") else return sample_tour()
  read_tour(text) else panic("what's saved can be read")
}

type Field = title | added_instrument | removed_instrument | venue | date

// Opens the field's dialog and changes it, but doesn't save.
fn fill_in(tab: BrowserTab, field: Field) {
  tab.click("Set list")
  tab.click(if field is :venue | :date { "Edit this show" } else { "Edit Slow Thaw" })
  match field {
    :title => tab.type("Title", "Fast Thaw")
    :added_instrument => {
      tab.type("Instruments", "banj")
      tab.click(role(:option, "Banjo"))
    }
    :removed_instrument => tab.click("Remove: Piano")
    :venue => tab.type("Venue", "The New Granary")
    :date => tab.type("Date", "2027-03-11")
  }
}

fn apply(edit expected: Tour, field: Field) {
  match field {
    :title => expected.songs[4].title = "Fast Thaw"
    :added_instrument => expected.songs[4].instruments.push(banjo)
    :removed_instrument => expected.songs[4].instruments.retain(id => id != piano)
    :venue => expected.shows[1].venue = "The New Granary"
    :date => expected.shows[1].date = expected.shows[0].date
  }
}

test "a dialog saves what was changed in it, and keeps all that another tab has changed" {
  set_time_limit(2m)
  ours = Field.all[each(0..Field.all.size)]
  tab = open_tab("/")
  fill_in(tab, ours)

  var expected = sample_tour()
  for theirs in Field.all.filter(it => it != ours) { apply(edit expected, theirs) }
  tab.store(:local, "tour", write_tour(expected))
  tab.click("Save")
  apply(edit expected, ours)
  expect saved_tour(tab) == expected
}

test "Undo keeps another tab's change that this one hadn't yet heard of" {
  tab = open_tab("/")
  var theirs = sample_tour()
  theirs.shows[2].desk.size = 12
  tab.store(:local, "tour", write_tour(theirs), is_heard: false)
  set_channels(tab, "20")
  tab.click("Undo")
  expect tab.texts(css(".show .size b")) == ["32", "16", "12", "24", "6"]
}

test "no step loses another tab's change, whenever that's saved and whether or not it's heard" {
  set_time_limit(3m)
  steps: List<Text> = ["Pairs start on odd channels", "Undo", "Redo", "Undo"]
  (saved_before, is_heard) = (each(0..3), each(true, false))
  tab = open_tab("/")
  for at, step in steps {
    if at == saved_before {
      var theirs = saved_tour(tab)
      theirs.band.name = "High Tide"
      tab.store(:local, "tour", write_tour(theirs), is_heard: is_heard)
    }

    if tab.is_enabled(step) { tab.click(step) }
    if at >= saved_before { expect saved_tour(tab).band.name == "High Tide" }
  }
}
