import test_tabs { BrowserTab, css, open_tab, role }
import ../helpers { on_channels, readout }

with test_tabs

const pick_or_clear = "Pick the instrument from the list, or clear the text, before you save."

fn refusals(tab: BrowserTab) -> List<Text> { tab.texts(css("dialog [role=alert]")) }

test "an instrument that's typed has to be picked before the song is saved" {
  tab = open_tab("/")
  for label in ["Set list", "Cut Brass Weather", "Edit Slow Thaw"] { tab.click(label) }
  tab.type("Instruments", "Trumpet")
  tab.click("Save")
  expect refusals(tab) == [pick_or_clear] and readout(tab)[1] == "44"

  tab.click("Instruments")
  tab.click(role(:option, "Trumpet"))
  expect refusals(tab).is_empty()
  tab.click("Save")
  expect readout(tab)[1] == "50" and on_channels(tab, [12]) == ["Trumpet"]
}

test "a new song isn't added until text that names no instrument is cleared" {
  tab = open_tab("/")
  for label in ["Set list", "Add a song"] { tab.click(label) }
  tab.type("Title", "Encore")
  tab.type("Instruments", "zzz")
  tab.click("Save")
  expect refusals(tab) == [pick_or_clear] and tab.value("Title") == "Encore"
  expect not tab.texts(css(".song b")).has("Encore") and tab.is_disabled("Undo")

  tab.type("Instruments", "")
  tab.click("Save")
  expect tab.count(css("dialog")) == 0 and tab.texts(css(".tonight .song b")).last() == "Encore"
}

// What's in the dialog's fields, and then its chosen instruments.
fn filled_in(tab: BrowserTab) -> List<Text> {
  [tab.value("Title"), tab.value("Instruments")]
    + ["Piano", "Banjo", "Bass"].filter(it => tab.is_visible("Remove: {it}")).map(it => "{it}")
}

test "however a song is sent, it's saved just when nothing that was typed would be lost" {
  set_time_limit(3m)
  (button, is_by_key) = (each("Add a song", "Edit Slow Thaw"), each(true, false))
  tab = open_tab("/")
  for label in ["Set list", button] { tab.click(label) }
  tab.type("Title", "Encore")
  tab.type("Instruments", "banj")
  tab.click(role(:option, "Banjo"))
  tab.click("Remove: Piano")

  // These name one instrument, several, one that's chosen already, or none.
  for text in [" trumpet ", "harm", "Banjo", "0", "🎺", if is_by_key { "" } else { "   " }] {
    tab.type("Instruments", text)
    entered = filled_in(tab)
    tab.focus("Title")
    if is_by_key { tab.press("enter") } else { tab.click("Save") }
    if text.is_blank() {
      expect tab.count(css("dialog")) == 0 and tab.texts(css(".song b")).has("Encore")
    } else {
      expect tab.stored(:local, "tour") is none and refusals(tab) == [pick_or_clear]
      expect filled_in(tab) == entered and tab.is_focused("Instruments")
    }
  }
}
