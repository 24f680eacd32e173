// Steps and questions that the page tests share.
import test_tabs { BrowserTab, css }

pub fn go_to_show(tab: BrowserTab, venue: Str) { tab.click(css(".show .venue", text: venue)) }

pub fn set_channels(tab: BrowserTab, size: Str) {
  tab.type("Channels", size)
  tab.press("enter")
}

pub fn set_dead(tab: BrowserTab, channel: Str) {
  tab.type("Dead channel", channel)
  tab.press("enter")
}

pub const keep_switch = "Keep the last show’s channels"

pub fn readout(tab: BrowserTab) -> List<Text> { tab.texts(css(".readout dd")) }

// What's written on the desk's tape, from channel 1 on.
pub fn tapes(tab: BrowserTab) -> Text { tab.texts(css(".strip .tape")).join(", ") }

// Each row of the outline that shows, as its name, its setup, its channels and its sacrifice.
pub fn outline_rows(tab: BrowserTab) -> List<Text> {
  parts = tab.texts(css(".branch :is(.name, .tag, small, .channels, .sacrifice)"))
  names = tab.texts(css(".branch .name"))
  var rows = List<Text>()
  for part in parts {
    if names.get(rows.size) == part {
      rows.push(part)
    } else if not part.is_empty() {
      rows[rows.size - 1] += " | {part.replace(" channels", "").replace("sacrifice ", "")}"
    }
  }

  rows
}

pub fn choose_branch(tab: BrowserTab, name: Str) { tab.click(css(".branch .name", text: name)) }
