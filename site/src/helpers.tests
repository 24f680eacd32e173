// Steps and questions that the page tests share.
import test_tabs { BrowserTab, css, open_blank_tab, open_tab }
import ./rules/saving { read_tour, write_tour }
import ./rules/tour { Tour }
import ./sample/sample { sample_tour }

// Opens the page in a browser that has this text saved as its tour, whether or not it is one.
pub fn open_on_text(text: Str) -> BrowserTab {
  tab = open_blank_tab()
  tab.store(:local, "tour", text)
  tab.visit("/")
  tab
}

pub fn open_on_tour(tour: Tour) -> BrowserTab { open_on_text(write_tour(tour)) }

pub fn saved_tour(tab: BrowserTab) -> Tour {
  text = tab.stored(:local, "tour") else return sample_tour()
  read_tour(text) else panic("what's saved can be read")
}

pub fn start_new_band(tab: BrowserTab) {
  for label in ["New tour", "Start with your own band", "Replace"] { tab.click(label) }
}

pub fn go_to_show(tab: BrowserTab, venue: Str) { tab.click(css(".show .venue", text: venue)) }

pub fn open_paperwork(venue: Str) -> BrowserTab {
  tab = open_tab("/")
  go_to_show(tab, venue)
  tab.click("Input list")
  tab
}

pub fn enter(tab: BrowserTab, field: Str, text: Str) {
  tab.type(field, text)
  tab.press("enter")
}

pub fn set_channels(tab: BrowserTab, size: Str) { enter(tab, "Channels", size) }
pub fn set_dead(tab: BrowserTab, channel: Str) { enter(tab, "Dead channel", channel) }

pub const keep_switch = "Keep the last show’s channels"

pub fn readout(tab: BrowserTab) -> List<Text> { tab.texts(css(".readout dd")) }

fn tape_labels(tab: BrowserTab) -> List<Text> { tab.texts(css(".strip .tape")) }

// What's written on the desk's tape, from channel 1 on.
pub fn tapes(tab: BrowserTab) -> Text { tape_labels(tab).join(", ") }

// What's written there for just these channels.
pub fn on_channels(tab: BrowserTab, channels: [Int]) -> List<Text> {
  labels = tape_labels(tab)
  channels.map(channel => copy labels[channel - 1])
}

// Each row of the input list, as its cells.
pub fn list_rows(tab: BrowserTab) -> List<Text> {
  tab.texts(css(".input-list tbody td")).chunks(5).map(cells => cells.join(" | "))
}

pub fn copied(tab: BrowserTab) -> Text {
  tab.click("Copy as text")
  tab.copied() else ""
}

// The last part of the copied text, from its heading on.
pub fn copied_changes(tab: BrowserTab) -> List<Text> {
  parts = copied(tab).split_text("\n\n").map(part => "{part}")
  parts[parts.size - 1].lines().map(line => "{line}")
}

// Each row of the outline that shows, as its name, its setup, its channels and its sacrifice.
pub fn outline_rows(tab: BrowserTab) -> List<Text> {
  parts = tab.texts(css(".branch :is(.name, .tag, small, .channels, .sacrifice)"))
  names = tab.texts(css(".branch .name"))
  var rows = List<Text>()
  for part in parts {
    if names.get(rows.size) == part {
      rows.push(part)
    } else if not part.is_empty() {
      rows[rows.size - 1] += " | {part.replace(" channels", "").replace("sacrifice ", "")}"
    }
  }

  rows
}

pub fn choose_branch(tab: BrowserTab, name: Str) { tab.click(css(".branch .name", text: name)) }
