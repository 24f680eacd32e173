import test_tabs { BrowserTab, css, open_tab, role, wait }
import ../helpers { open_on_text, saved_tour, set_channels, start_new_band }
import ../rules/saving { write_tour }
import ../sample/sample { sample_tour }

with test_tabs

test "a saved tour that can't be read is reported, and its text is kept" {
  tab = open_on_text("\{ damaged")
  expect tab.has_text(role(:alert), "couldn’t be read")
  set_channels(tab, "20")
  expect tab.stored(:local, "tour.unread") == "\{ damaged"
}

fn warnings(tab: BrowserTab) -> Int { tab.count(role(:alert), showing: "couldn’t be read") }

fn click_discard(tab: BrowserTab) {
  tab.click("Discard it")
  tab.click("Discard")
}

test "a tour that can't be read can be downloaded, until it's discarded" {
  tab = open_on_text("\{ damaged")
  set_channels(tab, "20")
  tab.reload()
  expect warnings(tab) == 1
  tab.click("Download it")
  expect tab.downloads().map(file => file.text()) == ["\{ damaged"]

  click_discard(tab)
  expect warnings(tab) == 0
  tab.reload()
  expect warnings(tab) == 0 and tab.value("Channels") == "20"
}

// What each warning's button downloads.
fn download_unread(tab: BrowserTab) -> List<Text> {
  // Chromium drops any downloads after the tenth in one second.
  wait(2s)
  earlier = tab.downloads().size
  for at in 1..=warnings(tab) {
    tab.click(css(".unread:nth-child({at}) button", text: "Download it"))
  }

  tab.downloads()[earlier..].map(file => file.text())
}

// What may happen while a tour that couldn't be read is being kept.
type UnreadStep = change | undo | reload | new_tour | decline | damage_heard | damage_unheard

fn take_step(tab: BrowserTab, step: UnreadStep, edit damaged: List<Text>) {
  match step {
    :change => tab.click("Pairs start on odd channels")
    :undo => tab.press("ctrl+z")
    :reload => tab.reload()
    :new_tour => start_new_band(tab)
    :decline => {
      tab.click(css(".unread:first-child button", text: "Discard it"))
      tab.press("escape")
    }
    :damage_heard | :damage_unheard => {
      // A text that's overwritten before the page has saved anything is beyond its reach.
      tab.click("Pairs start on odd channels")
      damaged.push(" Café 🎺\r\n{damaged.size}\n")
      tab.store(:local, "tour", damaged.last(), is_heard: step is :damage_heard)
      if step is :damage_unheard { tab.click("Pairs start on odd channels") }
    }
  }
}

test "every text that couldn't be read comes back exactly, whatever is done next" {
  set_time_limit(3m)
  first = each(0..UnreadStep.all.size)
  var damaged: List<Text> = [if first % 2 == 0 { "" } else { `{"band": 3}` }]
  tab = open_on_text(damaged[0])
  for step in UnreadStep.all[first..] + UnreadStep.all[..first] {
    take_step(tab, step, edit damaged)
    expect download_unread(tab).sorted() == damaged.sorted()
  }

  tab.reload()
  for _ in 0..damaged.size {
    kept = download_unread(tab)
    tab.click(css(".unread:first-child button", text: "Discard it"))
    tab.click("Discard")
    expect download_unread(tab) == kept[1..]
  }

  tab.click("Pairs start on odd channels")
  expect tab.stored_keys(:local) == ["tour"]
}

test "an unread tour that's discarded before any edit stays gone, in every tab" {
  first = open_on_text("\{ damaged")
  second = open_tab("/")
  if each(true, false) { second.click("Mark as played") }
  expect warnings(first) == 1 and warnings(second) == 1
  click_discard(first)
  wait(1s)
  expect warnings(first) == 0 and warnings(second) == 0 and first.is_disabled("Undo")
  set_channels(first, "20")
  first.reload()
  expect warnings(first) == 0 and first.stored_keys(:local) == ["tour"]
}

test "discarding an unread tour keeps one that another tab has saved during the question" {
  tab = open_on_text("\{ damaged")
  tab.click("Discard it")
  var theirs = sample_tour()
  theirs.band.name = "High Tide"
  tab.store(:local, "tour.unread", "\{ damaged", is_heard: false)
  tab.store(:local, "tour", write_tour(theirs), is_heard: each(true, false))
  tab.click("Discard")
  expect warnings(tab) == 0 and saved_tour(tab) == theirs
}

test "an unread tour outlasts a full storage, and discarding it saves what couldn't be" {
  tab = open_on_text("\{ damaged")
  tab.set_storage_full(true)
  set_channels(tab, "20")
  expect download_unread(tab) == ["\{ damaged"]
  tab.set_storage_full(false)
  click_discard(tab)
  tab.reload()
  expect warnings(tab) == 0 and tab.value("Channels") == "20"
}

test "the warning fits a phone, and isn't printed" {
  tab = open_on_text("\{ damaged")
  tab.resize(360, 740)
  expect tab.is_visible("Download it") and not tab.overflows_horizontally(css("html"))
  tab.set_printing(true)
  expect not tab.screen().contains("couldn’t be read") and not tab.is_visible("Download it")
}
