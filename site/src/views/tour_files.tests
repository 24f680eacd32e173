import test_tabs { BrowserTab, css, open_tab, role }
import ../helpers { go_to_show, readout, set_channels, tapes }
import ../rules/helpers as samples { old_sample }

with test_tabs

fn start_a_band(tab: BrowserTab) {
  tab.click("New tour")
  tab.click("Start with your own band")
}

fn open_file(tab: BrowserTab, text: Str) {
  tab.add_file("tour.json", "application/json", text.bytes)
  tab.type(css("input[type=file]"), "tour.json")
}

test "a band is built from nothing, and folded" {
  tab = open_tab("/")
  start_a_band(tab)
  tab.click("Replace")
  expect readout(tab) == ["0 of 16", "0"]
  tab.type("Band name", "The Duo")
  tab.click("Add a player")
  tab.click("Add an instrument")
  tab.type("Instrument name", "Organ")
  tab.type("Signal of input 1", "Stereo")
  expect tapes(tab).starts_with("Organ L, Organ R, , ")
  set_channels(tab, "1")
  tab.reload()
  expect tapes(tab) == "Organ (mono)" and readout(tab) == ["1 of 1", "3"]
}

test "the tour stays unless the answer is yes, and Undo brings it back even then" {
  tab = open_tab("/")
  start_a_band(tab)
  tab.click("Cancel")
  expect readout(tab) == ["16 of 16", "50"]
  start_a_band(tab)
  tab.click("Replace")
  tab.click("Undo")
  expect readout(tab) == ["16 of 16", "50"]
}

test "a downloaded tour opens again" {
  tab = open_tab("/")
  set_channels(tab, "29")
  tab.click("Download this tour")
  [saved] = tab.downloads() else panic("there's one file")
  expect saved.name == "Low Tide Radio.json"

  tab.click("New tour")
  tab.click("Load the sample")
  tab.click("Replace")
  expect readout(tab) == ["16 of 16", "50"]
  open_file(tab, saved.text())
  tab.click("Replace")
  expect readout(tab) == ["29 of 29", "4"]
}

test "a tour from before sheets kept their instruments opens, and gives the same changes" {
  tab = open_tab("/")
  set_channels(tab, "29")
  open_file(tab, old_sample)
  tab.click("Replace")
  tab.click("Input list")
  expect tab.texts(css("[data-kind=instruments] li")) == [
    "Lead amp (SM57, Ines) on 7, now for Lead guitar, Lap steel",
    "June vocal (Beta 58, June) on 16, now for Lead vocal, Harmonica",
  ]

  go_to_show(tab, "Albion Hall")
  expect tab.texts(css(".played p"))
    == ["This show has been played, so its input list is kept as it was."]
}

test "a file that isn't a tour changes nothing" {
  tab = open_tab("/")
  open_file(tab, `{"band": 3}`)
  expect tab.has_text(css(".toast"), "That file isn’t a Fold-down tour")
  expect readout(tab) == ["16 of 16", "50"] and tab.count(role(:dialog)) == 0
}

test "a file with half a stereo pair on a played list is refused like any other" {
  set_time_limit(2m)
  tab = open_tab("/")
  set_channels(tab, "29")
  saved = tab.stored(:local, "tour")
  var damaged = copy store.first_tour
  some(sheet) = edit damaged.shows[0].played else panic("Albion Hall has been played")
  match each("empty 8", "empty 7", "swap 8 and 10") {
    "empty 8" => sheet.feeds[7] = none
    "empty 7" => sheet.feeds[6] = none
    else => sheet.feeds.swap(7, 9)
  }

  open_file(tab, write_tour(damaged))
  expect tab.count(css("dialog")) == 0
  expect tab.has_text(css(".toast"), "That file isn’t a Fold-down tour")
  expect readout(tab) == ["29 of 29", "4"] and tab.stored(:local, "tour") == saved
}

fn sample_with_next_id(next_id: Int) -> Text { write_tour(Tour { ..store.first_tour, next_id }) }

test "a file whose ids have run out is refused like any other" {
  tab = open_tab("/")
  set_channels(tab, "29")
  saved = tab.stored(:local, "tour")
  open_file(tab, sample_with_next_id(9223372036854775807))
  expect tab.count(css("dialog")) == 0
  expect tab.has_text(css(".toast"), "That file isn’t a Fold-down tour")
  expect readout(tab) == ["29 of 29", "4"] and tab.stored(:local, "tour") == saved
}

test "a file at the limit on ids opens, and says why nothing more can be added" {
  set_time_limit(2m)
  tab = open_tab("/")
  open_file(tab, sample_with_next_id(9000000000000000001))
  expect tab.count(css("dialog")) == 0
  open_file(tab, sample_with_next_id(8999999999999999999))
  tab.click("Replace")
  tab.click("Add a player")
  expect tab.is_focused("Player name")
  saved = tab.stored(:local, "tour")

  tab.reload()
  (button, field) = each(("Add a player", ""), ("Add a show", "Venue"), ("Add a song", "Title"))
  if field == "Title" { tab.click("Set list") }
  tab.click(button)
  if not field.is_empty() {
    tab.type(field, "Lifeboat")
    tab.click("Save")
  }

  expect tab.has_text(css(".toast"), "This tour has run out of ids")
  expect tab.stored(:local, "tour") == saved and tab.count(css(".unread")) == 0
}
