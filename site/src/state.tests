import test_tabs { css, open_blank_tab, open_tab, role, wait }
import ./helpers { go_to_show, readout, set_channels }

with test_tabs

test "a change outlasts a reload" {
  tab = open_tab("/")
  set_channels(tab, "29")
  tab.reload()
  expect readout(tab) == ["29 of 29", "4"]
}

test "one drag of the slider is one step to undo, and a later one is another" {
  tab = open_tab("/")
  expect tab.is_disabled("Undo") and tab.is_disabled("Redo")
  for size in 17..=20 { tab.type("Desk size", "{size}") }
  wait(2s)
  tab.type("Desk size", "12")

  tab.click("Undo")
  expect tab.value("Channels") == "20"
  tab.click("Undo")
  expect tab.value("Channels") == "16" and tab.is_disabled("Undo")
  tab.press("ctrl+shift+z")
  expect tab.value("Channels") == "20"
  tab.press("ctrl+z")
  expect tab.value("Channels") == "16"
}

test "Undo goes back to the show that was changed" {
  tab = open_tab("/")
  set_channels(tab, "20")
  go_to_show(tab, "The Ferry Inn")
  set_channels(tab, "12")
  tab.click("Undo")
  tab.click("Undo")
  expect tab.texts(css(".desk h2")) == ["The Old Granary"]
  expect tab.texts(css(".show .size b")) == ["32", "16", "10", "24", "6"]
}

test "two tabs keep each other's changes, and neither can undo the other's" {
  (first, second) = (open_tab("/"), open_tab("/"))
  go_to_show(second, "The Ferry Inn")
  set_channels(first, "20")
  set_channels(second, "12")
  wait(1s)
  expect first.texts(css(".show .size b")) == ["32", "20", "12", "24", "6"]
  expect first.is_disabled("Undo")
  second.click("Undo")
  wait(1s)
  expect first.texts(css(".show .size b")) == ["32", "20", "10", "24", "6"]
}

test "a saved tour that can't be read is reported, and its text is kept" {
  tab = open_blank_tab()
  tab.store(:local, "tour", "\{ damaged")
  tab.visit("/")
  expect tab.has_text(role(:alert), "couldn’t be read")
  set_channels(tab, "20")
  expect tab.stored(:local, "tour.unread") == "\{ damaged"
}

test "a change that can't be saved is reported, and can still be used" {
  tab = open_tab("/")
  tab.set_storage_full(true)
  set_channels(tab, "29")
  expect tab.screen().contains("be saved")
  expect readout(tab) == ["29 of 29", "4"]
}
