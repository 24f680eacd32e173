import random
import test_tabs { BrowserTab, css, open_tab, role, wait }
import ../helpers {
  go_to_show, open_on_text, readout, saved_tour, set_channels, set_dead, start_new_band,
}
import ../rules/patch { Desk }

with test_tabs

test "a change outlasts a reload" {
  tab = open_tab("/")
  set_channels(tab, "29")
  tab.reload()
  expect readout(tab) == ["29 of 29", "4"]
}

test "a change that can't be saved is reported, and can still be used" {
  tab = open_tab("/")
  tab.set_storage_full(true)
  set_channels(tab, "29")
  expect tab.screen().contains("be saved")
  expect readout(tab) == ["29 of 29", "4"]
}

test "changes that can't be saved build on each other, and can be undone" {
  tab = open_tab("/")
  tab.click("Pairs start on odd channels")
  tab.set_storage_full(true)
  set_channels(tab, "29")
  go_to_show(tab, "The Ferry Inn")
  set_channels(tab, "12")
  expect tab.texts(css(".show .size b")) == ["32", "29", "12", "24", "6"]
  tab.click("Undo")
  expect tab.texts(css(".show .size b")) == ["32", "29", "10", "24", "6"]
}

fn says_unsaved(tab: BrowserTab) -> Bool { tab.screen().contains("be saved") }

fn dismiss_all(tab: BrowserTab) {
  tab.press("escape")
  if tab.is_visible("Dismiss") { tab.click("Dismiss") }
}

fn downloaded_tour(tab: BrowserTab, button: Str) -> Tour {
  wait(2s)
  tab.click(button)
  read_tour(tab.downloads().last()?.text() else "") else panic("a download can be read")
}

test "the warning that the tour isn't saved stays until a save works" {
  tab = open_tab("/")
  tab.set_storage_full(true)
  set_channels(tab, "20")
  expect says_unsaved(tab)
  dismiss_all(tab)
  wait(1m)
  set_dead(tab, "5")
  expect says_unsaved(tab) and tab.has_text(role(:alert), "Download the tour")
  tab.set_printing(true)
  expect not says_unsaved(tab)
  tab.set_printing(false)
  expect downloaded_tour(tab, "Download a copy").shows[1].desk == Desk { size: 20, dead: 5 }

  tab.set_storage_full(false)
  tab.click("Mark as played")
  expect not says_unsaved(tab)
  tab.reload()
  go_to_show(tab, "The Old Granary")
  expect tab.is_visible("Reopen") and readout(tab) == ["19 of 19", "33"]
  expect saved_tour(tab).shows[1].desk == Desk { size: 20, dead: 5 }
}

test "that warning is in the window wherever the page is scrolled to, and moves nothing" {
  tab = open_tab("/")
  (width, height) = each((360, 740), (1280, 600))
  tab.resize(width, height)
  tab.click("Input list")
  tab.set_storage_full(true)
  tab.focus("Channels")
  desk = tab.bounding_box(css(".desk"))
  set_channels(tab, "20")
  expect tab.bounding_box(css(".desk")).y == desk.y
  for distance in [-9000.0, 500.0, 9000.0] {
    tab.scroll_by(css(".unsaved"), 0.0, distance)
    box = tab.bounding_box(role(:alert))
    expect box.y >= 0.0 and box.y + box.height <= F64(height)
  }

  expect not tab.overflows_horizontally(css("html"))
}

// What may happen while storage fills up and is freed.
type SavingStep =
  | resize
  | odd_pairs
  | play
  | undo
  | redo
  | new_band
  | fill
  | free
  | other_tab
  | reload

fn take_step(tab: BrowserTab, step: SavingStep, size: Int) {
  match step {
    :resize => if tab.is_visible("Mark as played") { set_channels(tab, "{size}") }
    :odd_pairs => if tab.is_visible("Mark as played") { tab.click("Pairs start on odd channels") }
    :play => if tab.is_visible("Mark as played") { tab.click("Mark as played") }
    :undo => if tab.is_enabled("Undo") { tab.click("Undo") }
    :redo => if tab.is_enabled("Redo") { tab.click("Redo") }
    :new_band => start_new_band(tab)
    :fill | :free => tab.set_storage_full(step is :fill)
    :other_tab => {
      var theirs = saved_tour(tab)
      theirs.band.name += "!"
      tab.store(:local, "tour", write_tour(theirs))
    }
    :reload => tab.reload()
  }
}

test "whatever is done, the page warns just while its tour isn't the one that's saved" {
  set_time_limit(3m)
  var rng = random.new(each(0..5))
  var steps: List<SavingStep> = SavingStep.all + [SavingStep.resize, :undo]
  rng.shuffle(edit steps)
  tab = open_tab("/")
  set_channels(tab, "17")
  for at, step in [SavingStep.fill, :resize] + steps {
    take_step(tab, step, 18 + at)
    dismiss_all(tab)
    is_saved = downloaded_tour(tab, "Download this tour") == saved_tour(tab)
    expect says_unsaved(tab) == not is_saved
  }
}

test "a tab whose save has failed never saves over another tab's change, and goes on warning" {
  set_time_limit(2m)
  tab = open_on_text("\{ damaged")
  set_channels(tab, "19")
  tab.set_storage_full(true)
  set_channels(tab, "20")
  tab.set_storage_full(false)
  var theirs = sample_tour()
  theirs.band.name = "High Tide"
  tab.store(:local, "tour", write_tour(theirs), is_heard: each(true, false))
  for step in ["Pairs start on odd channels", "Undo", "Redo", "Discard it", "Discard"] {
    tab.click(step)
    expect saved_tour(tab).band.name == "High Tide" and says_unsaved(tab)
  }
}
