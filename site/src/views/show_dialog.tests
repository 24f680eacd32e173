import test_tabs { BrowserTab, css, open_tab, wait }
import ../helpers { choose_branch, go_to_show, keep_switch, readout, tapes }
import ../rules/saving { write_tour }
import ../rules/tour_edits { mark_played }
import ../sample/sample { sample_tour }

with test_tabs

fn venues(tab: BrowserTab) -> List<Text> { tab.texts(css(".show .venue")) }

test "a new show goes in by its date, and is compared with the one before it" {
  tab = open_tab("/")
  tab.click("Add a show")
  expect tab.value("Date") == "2027-03-21" and tab.is_disabled("Save")
  tab.type("Venue", "The Lifeboat")
  tab.type("Date", "2027-03-14")
  tab.type("Channels on its desk", "10")
  tab.click("Save")
  expect venues(tab)[2..5] == ["The Ferry Inn", "The Lifeboat", "Saltmarsh Festival"]
  expect readout(tab) == ["10 of 10", "82"]
  tab.click("Input list")
  expect tab.is_visible("Changes from The Ferry Inn") and tab.is_visible("Nothing changes.")
}

test "a show with no date or no channels isn't added" {
  tab = open_tab("/")
  tab.click("Add a show")
  tab.type("Venue", "The Lifeboat")
  tab.type("Channels on its desk", "0")
  tab.click("Save")
  tab.type("Channels on its desk", "8")
  tab.type("Date", "")
  tab.click("Save")
  tab.click("Cancel")
  expect venues(tab).size == 5 and tab.is_disabled("Undo")
}

test "a show is moved to another date, or deleted" {
  tab = open_tab("/")
  tab.click("Edit this show")
  tab.type("Date", "2027-04-01")
  tab.click("Save")
  expect venues(tab).last() == "The Old Granary" and tab.is_visible("Thursday, April 1, 2027")
  tab.click("Edit this show")
  tab.click("Delete show")
  expect venues(tab) == ["Albion Hall", "The Ferry Inn", "Saltmarsh Festival", "Spindle Records"]
  expect tab.count(css("dialog")) == 0
}

test "the next show is compared with what was played, even after the outline has changed" {
  tab = open_tab("/")
  tab.click("Mark as played")
  choose_branch(tab, "High harmony")
  tab.click("Delete High harmony")
  expect tapes(tab).contains("Ines vocal")
  expect tab.has_text(css(".played"), "The outline or the songs have changed since")

  go_to_show(tab, "The Ferry Inn")
  tab.click("Input list")
  expect tab.texts(css("[data-kind=unplug] li")).has("Ines vocal (SM58, Ines) from 8")

  go_to_show(tab, "The Old Granary")
  tab.click("Reopen")
  answer(tab, "Reopen")
  expect not tapes(tab).contains("Ines vocal")
}

test "a played show's set is locked, and a show that's short can't be played" {
  tab = open_tab("/")
  go_to_show(tab, "Albion Hall")
  expect not tab.has_text(css(".played"), "changed since")
  tab.click("Set list")
  expect tab.is_disabled("Cut Night Bus") and tab.is_disabled(keep_switch)
  go_to_show(tab, "Spindle Records")
  expect tab.is_disabled("Mark as played")
}

test "a played show isn't called short when the band grows" {
  tab = open_tab("/")
  go_to_show(tab, "The Ferry Inn")
  tab.click("Mark as played")
  for _ in 0..3 {
    choose_branch(tab, "Marta")
    tab.click("Add an instrument")
  }

  expect tab.texts(css(".show .is-short b")) == ["6"]
  tab.click("Reopen")
  answer(tab, "Reopen")
  expect tab.texts(css(".show .is-short b")) == ["10", "6"]
  expect tab.is_disabled("Mark as played") and tab.is_focused("Channels")
}

test "the focus goes from Mark as played to Reopen, and back after a yes" {
  tab = open_tab("/")
  tab.press_in("Mark as played", "enter")
  expect tab.is_focused("Reopen")
  tab.press("enter")
  answer(tab, "Cancel")
  expect tab.is_focused("Reopen")
  tab.press("enter")
  answer(tab, "Reopen")
  expect tab.is_focused("Mark as played")
}

test "the dialog stays with its show when another tab marks that as played" {
  (first, second) = (open_tab("/"), open_tab("/"))
  first.click("Edit this show")
  first.type("Venue", "The New Granary")
  second.click("Mark as played")
  wait(1s)
  expect first.value("Venue") == "The New Granary"
  first.click("Delete show")
  answer(first, "Delete")
  expect venues(first) == ["Albion Hall", "The Ferry Inn", "Saltmarsh Festival", "Spindle Records"]
}

// The question may be over the show's dialog, which has buttons of its own.
const question = "dialog:not([aria-label=Show])"

fn answer(tab: BrowserTab, label: Str) { tab.click(css("{question} button", text: label)) }

fn mic_on_24(tab: BrowserTab) -> List<Text> {
  go_to_show(tab, "Albion Hall")
  tab.click("Input list")
  tab.texts(css(".input-list tbody tr:nth-child(24) td:nth-child(3)"))
}

test "a played list outlasts Reopen and Delete show, unless the answer is yes" {
  set_time_limit(2m)
  tab = open_tab("/")
  choose_branch(tab, "Trumpet")
  tab.type("Mic or DI of input 1", "SM57")
  go_to_show(tab, "Albion Hall")
  tab.click("Reopen")
  expect tab.has_text(css(question), "Reopen Albion Hall?")
  expect tab.has_text(css(question), "Its kept input list will be lost")
  answer(tab, "Cancel")

  tab.click("Edit this show")
  tab.click("Delete show")
  expect tab.has_text(css(question), "Delete Albion Hall?")
  expect tab.has_text(css(question), "Its kept input list will be lost")
  answer(tab, "Cancel")
  tab.click("Cancel")
  expect mic_on_24(tab) == ["MD 421"]
  tab.reload()
  expect mic_on_24(tab) == ["MD 421"] and tab.is_visible("Mar 11 · played")

  tab.click("Reopen")
  answer(tab, "Reopen")
  expect mic_on_24(tab) == ["SM57"]
  tab.click("Undo")
  expect mic_on_24(tab) == ["MD 421"] and tab.is_visible("Mar 11 · played")
}

test "a no changes nothing, and leaves nothing to undo" {
  set_time_limit(2m)
  tab = open_tab("/")
  go_to_show(tab, "Albion Hall")
  is_deleting = each(true, false)
  if is_deleting { tab.click("Edit this show") }
  tab.click(if is_deleting { "Delete show" } else { "Reopen" })
  if each(true, false) { tab.press("escape") } else { answer(tab, "Cancel") }
  expect tab.count(css(question)) == 0 and tab.count(css("dialog")) == Int(is_deleting)
  if is_deleting { tab.click("Cancel") }
  expect tab.stored(:local, "tour") is none and tab.is_disabled("Undo")
  expect tab.count(css(".toast")) == 0
}

test "Delete show asks if another tab has just marked it as played, heard or not" {
  set_time_limit(2m)
  tab = open_tab("/")
  tab.click("Edit this show")
  var theirs = sample_tour()
  mark_played(edit theirs, theirs.shows[1].id)
  theirs.shows[1].venue = "The New Granary"
  tab.store(:local, "tour", write_tour(theirs), is_heard: each(true, false))
  tab.click("Delete show")
  expect tab.has_text(css(question), "Delete The New Granary?")
  answer(tab, "Cancel")
  expect tab.stored(:local, "tour") == write_tour(theirs)
}

test "a yes applies to the show that was named, though the page has moved on to another" {
  set_time_limit(2m)
  var tour = sample_tour()
  for show in sample_tour().shows[1..4] { mark_played(edit tour, show.id) }
  tour.shows.truncate(4)
  tab = open_tab("/")
  tab.store(:local, "tour", write_tour(tour))
  is_deleting = each(true, false)
  if is_deleting { tab.click("Edit this show") }
  tab.click(if is_deleting { "Delete show" } else { "Reopen" })
  expect tab.has_text(css(question), "Saltmarsh Festival?")

  // The page follows the first show that's still to be played, or else the last.
  tour.shows[0].played = none
  tab.store(:local, "tour", write_tour(tour))
  answer(tab, if is_deleting { "Delete" } else { "Reopen" })
  if is_deleting { tour.shows.truncate(3) } else { tour.shows[3].played = none }
  expect tab.stored(:local, "tour") == write_tour(tour) and tab.count(css("dialog")) == 0
}
