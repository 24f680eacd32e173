import random
import test_tabs { BrowserTab, css, open_tab, role, wait }
import ../helpers { go_to_show, open_on_text, readout, set_channels, set_dead }
import ../rules/saving { read_tour, write_tour }
import ../sample/band as sample_band { banjo, piano }
import ../sample/sample { sample_tour }

with test_tabs

test "a change outlasts a reload" {
  tab = open_tab("/")
  set_channels(tab, "29")
  tab.reload()
  expect readout(tab) == ["29 of 29", "4"]
}

test "one drag of the slider is one step to undo, and a later one is another" {
  tab = open_tab("/")
  expect tab.is_disabled("Undo") and tab.is_disabled("Redo")
  for size in 17..=20 { tab.type("Desk size", "{size}") }
  wait(2s)
  tab.type("Desk size", "12")

  tab.click("Undo")
  expect tab.value("Channels") == "20"
  tab.click("Undo")
  expect tab.value("Channels") == "16" and tab.is_disabled("Undo")
  tab.press("ctrl+shift+z")
  expect tab.value("Channels") == "20"
  tab.press("ctrl+z")
  expect tab.value("Channels") == "16"
}

test "Undo goes back to the show that was changed" {
  tab = open_tab("/")
  set_channels(tab, "20")
  go_to_show(tab, "The Ferry Inn")
  set_channels(tab, "12")
  tab.click("Undo")
  tab.click("Undo")
  expect tab.texts(css(".desk h2")) == ["The Old Granary"]
  expect tab.texts(css(".show .size b")) == ["32", "16", "10", "24", "6"]
}

test "two tabs keep each other's changes, and neither can undo the other's" {
  (first, second) = (open_tab("/"), open_tab("/"))
  go_to_show(second, "The Ferry Inn")
  set_channels(first, "20")
  set_channels(second, "12")
  wait(1s)
  expect first.texts(css(".show .size b")) == ["32", "20", "12", "24", "6"]
  expect first.is_disabled("Undo")
  second.click("Undo")
  wait(1s)
  expect first.texts(css(".show .size b")) == ["32", "20", "10", "24", "6"]
}

test "a saved tour that can't be read is reported, and its text is kept" {
  tab = open_on_text("\{ damaged")
  expect tab.has_text(role(:alert), "couldn’t be read")
  set_channels(tab, "20")
  expect tab.stored(:local, "tour.unread") == "\{ damaged"
}

fn warnings(tab: BrowserTab) -> Int { tab.count(role(:alert), showing: "couldn’t be read") }

fn discard(tab: BrowserTab) {
  tab.click("Discard it")
  tab.click("Discard")
}

test "a tour that can't be read can be downloaded, until it's discarded" {
  tab = open_on_text("\{ damaged")
  set_channels(tab, "20")
  tab.reload()
  expect warnings(tab) == 1
  tab.click("Download it")
  expect tab.downloads().map(file => file.text()) == ["\{ damaged"]

  discard(tab)
  expect warnings(tab) == 0
  tab.reload()
  expect warnings(tab) == 0 and tab.value("Channels") == "20"
}

// What each warning's button downloads.
fn download_unread(tab: BrowserTab) -> List<Text> {
  // Chromium drops any downloads after the tenth in one second.
  wait(2s)
  earlier = tab.downloads().size
  for at in 1..=warnings(tab) {
    tab.click(css(".unread:nth-child({at}) button", text: "Download it"))
  }

  tab.downloads()[earlier..].map(file => file.text())
}

type Step = change | undo | reload | new_tour | decline | damage_heard | damage_unheard

fn take_step(tab: BrowserTab, step: Step, edit damaged: List<Text>) {
  match step {
    :change => tab.click("Pairs start on odd channels")
    :undo => tab.press("ctrl+z")
    :reload => tab.reload()
    :new_tour => for label in ["New tour", "Start with your own band", "Replace"] {
      tab.click(label)
    }
    :decline => {
      tab.click(css(".unread:first-child button", text: "Discard it"))
      tab.press("escape")
    }
    :damage_heard | :damage_unheard => {
      // A text that's overwritten before the page has saved anything is beyond its reach.
      tab.click("Pairs start on odd channels")
      damaged.push(" Café 🎺\r\n{damaged.size}\n")
      tab.store(:local, "tour", damaged.last(), is_heard: step is :damage_heard)
      if step is :damage_unheard { tab.click("Pairs start on odd channels") }
    }
  }
}

test "every text that couldn't be read comes back exactly, whatever is done next" {
  set_time_limit(3m)
  first = each(0..Step.all.size)
  var damaged: List<Text> = [if first % 2 == 0 { "" } else { `{"band": 3}` }]
  tab = open_on_text(damaged[0])
  for step in Step.all[first..] + Step.all[..first] {
    take_step(tab, step, edit damaged)
    expect download_unread(tab).sorted() == damaged.sorted()
  }

  tab.reload()
  for _ in 0..damaged.size {
    texts = download_unread(tab)
    tab.click(css(".unread:first-child button", text: "Discard it"))
    tab.click("Discard")
    expect download_unread(tab) == texts[1..]
  }

  tab.click("Pairs start on odd channels")
  expect tab.stored_keys(:local) == ["tour"]
}

test "an unread tour that's discarded before any edit stays gone, in every tab" {
  first = open_on_text("\{ damaged")
  second = open_tab("/")
  if each(true, false) { second.click("Mark as played") }
  expect warnings(first) == 1 and warnings(second) == 1
  discard(first)
  wait(1s)
  expect warnings(first) == 0 and warnings(second) == 0 and first.is_disabled("Undo")
  set_channels(first, "20")
  first.reload()
  expect warnings(first) == 0 and first.stored_keys(:local) == ["tour"]
}

test "discarding an unread tour keeps one that another tab has saved during the question" {
  tab = open_on_text("\{ damaged")
  tab.click("Discard it")
  var theirs = sample_tour()
  theirs.band.name = "High Tide"
  tab.store(:local, "tour.unread", "\{ damaged", is_heard: false)
  tab.store(:local, "tour", write_tour(theirs), is_heard: each(true, false))
  tab.click("Discard")
  expect warnings(tab) == 0 and saved_tour(tab) == theirs
}

test "an unread tour outlasts a full storage, and discarding it saves what couldn't be" {
  tab = open_on_text("\{ damaged")
  tab.set_storage_full(true)
  set_channels(tab, "20")
  expect download_unread(tab) == ["\{ damaged"]
  tab.set_storage_full(false)
  discard(tab)
  tab.reload()
  expect warnings(tab) == 0 and tab.value("Channels") == "20"
}

test "the warning fits a phone, and isn't printed" {
  tab = open_on_text("\{ damaged")
  tab.resize(360, 740)
  expect tab.is_visible("Download it") and not tab.overflows_horizontally(css("html"))
  tab.set_printing(true)
  expect not tab.screen().contains("couldn’t be read") and not tab.is_visible("Download it")
}

test "a change that can't be saved is reported, and can still be used" {
  tab = open_tab("/")
  tab.set_storage_full(true)
  set_channels(tab, "29")
  expect tab.screen().contains("be saved")
  expect readout(tab) == ["29 of 29", "4"]
}

test "changes that can't be saved build on each other, and can be undone" {
  tab = open_tab("/")
  tab.click("Pairs start on odd channels")
  tab.set_storage_full(true)
  set_channels(tab, "29")
  go_to_show(tab, "The Ferry Inn")
  set_channels(tab, "12")
  expect tab.texts(css(".show .size b")) == ["32", "29", "12", "24", "6"]
  tab.click("Undo")
  expect tab.texts(css(".show .size b")) == ["32", "29", "10", "24", "6"]
}

fn says_unsaved(tab: BrowserTab) -> Bool { tab.screen().contains("be saved") }

fn dismiss_all(tab: BrowserTab) {
  tab.press("escape")
  if tab.is_visible("Dismiss") { tab.click("Dismiss") }
}

fn downloaded_tour(tab: BrowserTab, button: Str) -> Tour {
  wait(2s)
  tab.click(button)
  read_tour(tab.downloads().last()?.text() else "") else panic("a download can be read")
}

test "the warning that the tour isn't saved stays until a save works" {
  tab = open_tab("/")
  tab.set_storage_full(true)
  set_channels(tab, "20")
  expect says_unsaved(tab)
  dismiss_all(tab)
  wait(1m)
  set_dead(tab, "5")
  expect says_unsaved(tab) and tab.has_text(role(:alert), "Download the tour")
  tab.set_printing(true)
  expect not says_unsaved(tab)
  tab.set_printing(false)
  expect downloaded_tour(tab, "Download a copy").shows[1].desk == Desk { size: 20, dead: 5 }

  tab.set_storage_full(false)
  tab.click("Mark as played")
  expect not says_unsaved(tab)
  tab.reload()
  go_to_show(tab, "The Old Granary")
  expect tab.is_visible("Reopen") and readout(tab) == ["19 of 19", "33"]
  expect saved_tour(tab).shows[1].desk == Desk { size: 20, dead: 5 }
}

test "that warning is in the window wherever the page is scrolled to, and moves nothing" {
  tab = open_tab("/")
  (width, height) = each((360, 740), (1280, 600))
  tab.resize(width, height)
  tab.click("Input list")
  tab.set_storage_full(true)
  tab.focus("Channels")
  desk = tab.bounding_box(css(".desk"))
  set_channels(tab, "20")
  expect tab.bounding_box(css(".desk")).y == desk.y
  for distance in [-9000.0, 500.0, 9000.0] {
    tab.scroll_by(css(".unsaved"), 0.0, distance)
    box = tab.bounding_box(role(:alert))
    expect box.y >= 0.0 and box.y + box.height <= F64(height)
  }

  expect not tab.overflows_horizontally(css("html"))
}

type Doing = resize | odd_pairs | play | undo | redo | new_band | fill | free | other_tab | reload

fn do_one(tab: BrowserTab, doing: Doing, size: Int) {
  match doing {
    :resize => if tab.is_visible("Mark as played") { set_channels(tab, "{size}") }
    :odd_pairs => if tab.is_visible("Mark as played") { tab.click("Pairs start on odd channels") }
    :play => if tab.is_visible("Mark as played") { tab.click("Mark as played") }
    :undo => if tab.is_enabled("Undo") { tab.click("Undo") }
    :redo => if tab.is_enabled("Redo") { tab.click("Redo") }
    :new_band => for label in ["New tour", "Start with your own band", "Replace"] {
      tab.click(label)
    }
    :fill | :free => tab.set_storage_full(doing is :fill)
    :other_tab => {
      var theirs = saved_tour(tab)
      theirs.band.name += "!"
      tab.store(:local, "tour", write_tour(theirs))
    }
    :reload => tab.reload()
  }
}

test "whatever is done, the page warns just while its tour isn't the one that's saved" {
  set_time_limit(3m)
  var rng = random.new(each(0..5)), doings: List<Doing> = Doing.all + [Doing.resize, :undo]
  rng.shuffle(edit doings)
  tab = open_tab("/")
  set_channels(tab, "17")
  for at, doing in [Doing.fill, :resize] + doings {
    do_one(tab, doing, 18 + at)
    dismiss_all(tab)
    is_saved = downloaded_tour(tab, "Download this tour") == saved_tour(tab)
    expect says_unsaved(tab) == not is_saved
  }
}

fn saved_tour(tab: BrowserTab) -> Tour {
  text = tab.stored(:local, "tour") else return sample_tour()
  read_tour(text) else panic("what's saved can be read")
}

type Field = title | added_instrument | removed_instrument | venue | date

// Opens the field's dialog and changes it, but doesn't save.
fn fill_in(tab: BrowserTab, field: Field) {
  tab.click("Set list")
  tab.click(if field is :venue | :date { "Edit this show" } else { "Edit Slow Thaw" })
  match field {
    :title => tab.type("Title", "Fast Thaw")
    :added_instrument => {
      tab.type("Instruments", "banj")
      tab.click(role(:option, "Banjo"))
    }
    :removed_instrument => tab.click("Remove: Piano")
    :venue => tab.type("Venue", "The New Granary")
    :date => tab.type("Date", "2027-03-11")
  }
}

fn apply(edit expected: Tour, field: Field) {
  match field {
    :title => expected.songs[4].title = "Fast Thaw"
    :added_instrument => expected.songs[4].instruments.push(banjo)
    :removed_instrument => expected.songs[4].instruments.retain(id => id != piano)
    :venue => expected.shows[1].venue = "The New Granary"
    :date => expected.shows[1].date = expected.shows[0].date
  }
}

test "a dialog saves what was changed in it, and keeps all that another tab has changed" {
  set_time_limit(2m)
  ours = Field.all[each(0..Field.all.size)]
  tab = open_tab("/")
  fill_in(tab, ours)

  var expected = sample_tour()
  for theirs in Field.all.filter(it => it != ours) { apply(edit expected, theirs) }
  tab.store(:local, "tour", write_tour(expected))
  tab.click("Save")
  apply(edit expected, ours)
  expect saved_tour(tab) == expected
}

test "Undo keeps another tab's change that this one hadn't yet heard of" {
  tab = open_tab("/")
  var theirs = sample_tour()
  theirs.shows[2].desk.size = 12
  tab.store(:local, "tour", write_tour(theirs), is_heard: false)
  set_channels(tab, "20")
  tab.click("Undo")
  expect tab.texts(css(".show .size b")) == ["32", "16", "12", "24", "6"]
}

test "no step loses another tab's change, whenever that's saved and whether or not it's heard" {
  set_time_limit(3m)
  steps: List<Text> = ["Pairs start on odd channels", "Undo", "Redo", "Undo"]
  (saved_before, is_heard) = (each(0..3), each(true, false))
  tab = open_tab("/")
  for at, step in steps {
    if at == saved_before {
      var theirs = saved_tour(tab)
      theirs.band.name = "High Tide"
      tab.store(:local, "tour", write_tour(theirs), is_heard: is_heard)
    }

    if tab.is_enabled(step) { tab.click(step) }
    if at >= saved_before { expect saved_tour(tab).band.name == "High Tide" }
  }
}

test "a tab whose save has failed never saves over another tab's change, and goes on warning" {
  set_time_limit(2m)
  tab = open_on_text("\{ damaged")
  set_channels(tab, "19")
  tab.set_storage_full(true)
  set_channels(tab, "20")
  tab.set_storage_full(false)
  var theirs = sample_tour()
  theirs.band.name = "High Tide"
  tab.store(:local, "tour", write_tour(theirs), is_heard: each(true, false))
  for step in ["Pairs start on odd channels", "Undo", "Redo", "Discard it", "Discard"] {
    tab.click(step)
    expect saved_tour(tab).band.name == "High Tide" and says_unsaved(tab)
  }
}
