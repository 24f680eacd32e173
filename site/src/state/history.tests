import test_tabs { css, open_tab, wait }
import ../helpers { go_to_show, set_channels }

with test_tabs

test "one drag of the slider is one step to undo, and a later one is another" {
  tab = open_tab("/")
  expect tab.is_disabled("Undo") and tab.is_disabled("Redo")
  for size in 17..=20 { tab.type("Desk size", "{size}") }
  wait(2s)
  tab.type("Desk size", "12")

  tab.click("Undo")
  expect tab.value("Channels") == "20"
  tab.click("Undo")
  expect tab.value("Channels") == "16" and tab.is_disabled("Undo")
  tab.press("ctrl+shift+z")
  expect tab.value("Channels") == "20"
  tab.press("ctrl+z")
  expect tab.value("Channels") == "16"
}

test "Undo goes back to the show that was changed" {
  tab = open_tab("/")
  set_channels(tab, "20")
  go_to_show(tab, "The Ferry Inn")
  set_channels(tab, "12")
  tab.click("Undo")
  tab.click("Undo")
  expect tab.texts(css(".desk h2")) == ["The Old Granary"]
  expect tab.texts(css(".show .size b")) == ["32", "16", "10", "24", "6"]
}
