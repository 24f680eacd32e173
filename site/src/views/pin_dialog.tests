import test_tabs { BrowserTab, css, open_tab, wait }
import ../helpers {
  choose_branch, copied, go_to_show, keep_switch, on_channels, readout, set_channels, set_dead,
  tapes,
}

with test_tabs

fn open_list() -> BrowserTab {
  tab = open_tab("/")
  tab.click("Input list")
  tab
}

fn send_pin(tab: BrowserTab, channel: Str) {
  tab.type(css("dialog input"), channel)
  tab.press("enter")
}

fn pin(tab: BrowserTab, name: Str, from: Int, to: Int) {
  tab.click("Pin {name}, now on {from}")
  send_pin(tab, "{to}")
}

fn unmet(tab: BrowserTab) -> List<Text> { tab.texts(css(".unmet li span")) }

test "a pin moves only what it has to, and one that's refused adds no step to undo" {
  set_time_limit(2m)
  tab = open_list()
  usual = tapes(tab)
  pin(tab, "June vocal", 16, 1)
  swapped = "June vocal{usual["Kick".size..usual.size - "June vocal".size]}Kick"
  expect tapes(tab) == swapped

  off_desk = "The desk’s channels are numbered from 1 to 16."
  tab.click("Pin Snare, now on 2")
  for (channel, why) in [
    ("1", "June vocal (Beta 58, June) already has a pin with that number."),
    ("0", off_desk),
    ("17", off_desk),
    ("2.5", off_desk),
    ("", off_desk),
  ] {
    send_pin(tab, channel)
    expect tab.texts(css("dialog [role=alert]")) == ["It can’t be pinned there. {why}"]
  }

  tab.click("Cancel")
  pin(tab, "Keys mix L", 9, 2)
  expect tab.has_text(css("dialog [role=alert]"), "pairs start on odd channels")
  send_pin(tab, "3")
  expect on_channels(tab, [3, 4, 9, 10, 16])
    == ["Keys mix L", "Keys mix R", "Kick", "Overhead", "Pad (mono)"]
  expect readout(tab) == ["16 of 16", "50"]

  tab.click("Undo")
  expect tapes(tab) == swapped
  tab.click("Undo")
  expect tapes(tab) == usual and tab.is_disabled("Undo")
}

test "a pin is made, changed and taken off by keyboard, and the focus follows its input" {
  set_time_limit(2m)
  tab = open_list()
  tab.press_in("Pin Snare, now on 2", "enter")
  expect tab.is_focused(css("dialog input")) and tab.has_text(css("dialog"), "It’s on 2.")
  expect not tab.is_visible("Unpin")
  send_pin(tab, "5")
  expect tab.is_focused("Snare is pinned to 5")
  tab.press("enter")
  send_pin(tab, "12")
  expect tab.is_focused("Snare is pinned to 12") and tab.count(css(".pin.met")) == 1
  tab.press("space")
  expect tab.has_text(css("dialog"), "It’s on 12, and pinned to 12.")
  tab.press("escape")
  expect tab.is_focused("Snare is pinned to 12")
  tab.press("enter")
  tab.press("tab")
  expect tab.is_focused("Unpin")
  tab.press("enter")
  expect tab.is_focused("Pin Snare, now on 2") and tab.count(css(".pin.met")) == 0
}

test "a pin that's off the desk is kept and listed, until it can be met or is taken off" {
  set_time_limit(2m)
  tab = open_list()
  pin(tab, "Kick", 1, 16)
  set_channels(tab, "10")
  tab.reload()
  expect on_channels(tab, [1]) == ["Kick"] and readout(tab) == ["10 of 10", "104"]
  expect unmet(tab)
    == ["Kick (Beta 52, Marta) pinned to 16. The desk’s channels are numbered from 1 to 10."]
  set_channels(tab, "32")
  expect on_channels(tab, [1, 3, 16]) == ["Lap steel", "Snare under", "Kick"]
    and unmet(tab).is_empty()

  set_channels(tab, "10")
  tab.click("Input list")
  expect tab.is_visible("Kick is pinned to 16, which isn’t met")
  set_channels(tab, "2")
  expect unmet(tab) == [
    "Kick (Beta 52, Marta) pinned to 16. The show is short of channels, so it has no input list.",
  ]
  tab.click("Unpin Kick from 16")
  expect unmet(tab).is_empty() and tab.is_focused("Channels")
  set_channels(tab, "32")
  expect on_channels(tab, [1]) == ["Kick"]
}

test "a pin follows its input through a rename, and waits while it's off the list" {
  set_time_limit(2m)
  tab = open_list()
  pin(tab, "Trumpet", 12, 1)
  expect on_channels(tab, [1, 12]) == ["Trumpet", "Kick"]
  tab.click("Outline")
  choose_branch(tab, "Trumpet")
  tab.type("Instrument name", "Cornet")
  expect on_channels(tab, [1]) == ["Cornet"]
  tab.click("Set list")
  tab.click("Cut Brass Weather")
  expect on_channels(tab, [1]) == ["Kick"]
  expect unmet(tab) == ["Cornet (MD 421, Theo) pinned to 1. It isn’t on the input list."]
  tab.click("Play Brass Weather")
  expect on_channels(tab, [1]) == ["Cornet"] and unmet(tab).is_empty()
}

test "a pin doesn't pass to another input of its list that takes its name" {
  set_time_limit(2m)
  is_deleted = each(false, true)
  tab = open_list()
  set_channels(tab, "32")
  pin(tab, "Piano L", 19, 1)
  if is_deleted {
    tab.click("Outline")
    choose_branch(tab, "Piano")
    tab.click("Delete Piano")
  } else {
    tab.click("Set list")
    for song in ["Harbour Lights", "Slow Thaw", "Last Ferry Home"] { tab.click("Cut {song}") }
    tab.click("Outline")
  }

  choose_branch(tab, "Synth")
  tab.type("Instrument name", "Piano")
  for _ in 0..2 {
    expect on_channels(tab, [1, 2, 19, 20]) == ["Kick", "Snare", "Piano L", "Piano R"]
    expect unmet(tab) == ["Piano (DI, Theo) pinned to 1. It isn’t on the input list."]
    tab.reload()
  }

  if is_deleted { return }

  tab.click("Set list")
  tab.click("Play Slow Thaw")
  expect on_channels(tab, [1, 2, 21, 22]) == ["Piano L", "Piano R", "Piano L", "Piano R"]
  expect unmet(tab).is_empty()

  // The real piano is the one that's still there without the synth's songs.
  for song in ["Static Bloom", "Brass Weather"] { tab.click("Cut {song}") }
  expect on_channels(tab, [1, 2]) == ["Piano L", "Piano R"] and unmet(tab).is_empty()
}

test "a pin at the end of a big desk leaves a run of empty channels" {
  set_time_limit(2m)
  tab = open_list()
  set_channels(tab, "40")
  tab.click(keep_switch)
  pin(tab, "June vocal", 31, 40)
  expect readout(tab)[0] == "31 of 40"
  text = copied(tab)
  expect text.contains("\n17. Empty\n")
    and text.lines()[32..] == [
      "31. Empty",
      "32. Harmonica (520DX, June)",
      "33–39. Empty",
      "40. June vocal (Beta 58, June)",
      "",
      "Changes from Albion Hall",
      "Unplug:",
      "- Banjo (DPA 4099, Ines) from 17",
      "Move:",
      "- June vocal (Beta 58, June) 31 → 40",
    ]
}

test "a pin on a channel that dies is kept and listed, and a new one there is refused" {
  set_time_limit(2m)
  tab = open_list()
  set_channels(tab, "17")
  pin(tab, "June vocal", 15, 1)
  set_dead(tab, "1")
  expect readout(tab)[1] == "50" and on_channels(tab, [16, 17]) == ["June vocal", "Kick"]
  expect unmet(tab) == ["June vocal (Beta 58, June) pinned to 1. Channel 1 is dead."]
  tab.click("Undo")
  expect readout(tab)[1] == "44" and on_channels(tab, [1]) == ["June vocal"]
  set_dead(tab, "5")
  pin(tab, "Snare", 2, 5)
  expect tab.texts(css("dialog [role=alert]")) == ["It can’t be pinned there. Channel 5 is dead."]
}

test "a dead channel splits a run of empty ones, and isn't listed past the last input" {
  set_time_limit(2m)
  tab = open_list()
  set_channels(tab, "40")
  pin(tab, "June vocal", 29, 40)
  set_dead(tab, "35")
  expect readout(tab)[0] == "31 of 39"
  expect copied(tab).contains("""

    33. Harmonica (520DX, June)
    34. Empty
    35. Dead
    36–39. Empty
    40. June vocal (Beta 58, June)

    Changes from
    """)
  tab.click("June vocal is pinned to 40")
  tab.click("Unpin")
  expect copied(tab).contains("\n33. Harmonica (520DX, June)\n\nChanges from")
  expect on_channels(tab, [35]) == ["dead"] and not tab.has_text(css(".input-list"), "Dead")
}

test "a played show keeps its pins, and later shows keep its channels without them" {
  set_time_limit(2m)
  tab = open_list()
  pin(tab, "June vocal", 16, 1)
  tab.click("Mark as played")
  expect tab.is_focused("Reopen")
  expect tab.is_disabled("June vocal is pinned to 1") and tab.is_disabled(keep_switch)
  expect tab.count(css(".pin:enabled")) == 0
  granary = tapes(tab)
  go_to_show(tab, "The Ferry Inn")
  tab.click(keep_switch)
  ferry = "June vocal, Kick, Overhead, Theo vocal, Bass DI, Acoustic DI, Lead amp, Ines vocal, Keys mix (mono), Rhythm amp"
  expect tapes(tab) == ferry

  tab.click("Download this tour")
  other = open_tab("/", browser: "another")
  other.add_file("tour.json", "application/json", tab.downloads()[0].text().bytes)
  other.type(css("input[type=file]"), "tour.json")
  other.click("Replace")
  expect tapes(other) == ferry
  other.click("Add a show")
  other.type("Venue", "The Lifeboat")
  other.type("Date", "2027-03-14")
  other.type("Channels on its desk", "10")
  other.click("Save")
  other.click("Input list")
  expect other.is_checked(keep_switch) and other.is_visible("Nothing changes.")
  expect other.count(css(".pin.met")) == 0 and unmet(other).is_empty()

  go_to_show(other, "The Old Granary")
  expect tapes(other) == granary
  other.click("Reopen")
  other.click(css("dialog button", text: "Reopen"))
  expect tapes(other) == granary and not other.is_disabled("June vocal is pinned to 1")
}

test "pins are marked on the screen, and not on paper or in the copied text" {
  set_time_limit(2m)
  tab = open_list()
  usual = copied(tab)
  pin(tab, "Kick", 1, 1)
  expect copied(tab) == usual
  pin(tab, "Snare", 2, 16)
  set_channels(tab, "12")
  for is_printing in [false, true] {
    tab.set_printing(is_printing)
    expect tab.is_visible("Kick is pinned to 1") != is_printing
    expect tab.is_visible("A pin isn’t met.") != is_printing
  }
}

test "pins can be set and taken off on a phone" {
  set_time_limit(2m)
  tab = open_list()
  tab.resize(360, 740)
  expect tab.bounding_box("Pin Kick, now on 1").width >= 24.0
  pin(tab, "Kick", 1, 16)
  set_channels(tab, "10")
  expect not tab.overflows_horizontally(css("html"))
  expect not tab.overflows_horizontally(css(".input-list"))
  tab.click("Unpin Kick from 16")
  expect unmet(tab).is_empty()
}

test "the dialog stays with its input and its show, whatever another tab does meanwhile" {
  set_time_limit(2m)
  (first, second) = (open_list(), open_list())
  first.click("Pin Snare, now on 2")
  pin(second, "Kick", 1, 2)
  wait(1s)
  send_pin(first, "2")
  expect first.has_text(css("dialog"), "Kick (Beta 52, Marta) already has a pin")
  send_pin(first, "5")
  wait(1s)
  expect on_channels(second, [2, 5]) == ["Kick", "Snare"]

  first.click("Snare is pinned to 5")
  second.click("Mark as played")
  wait(1s)
  send_pin(first, "6")
  expect first.has_text(css("dialog"), "This show has just been marked as played")
  expect on_channels(first, [2, 5]) == ["Kick", "Snare"]
}
