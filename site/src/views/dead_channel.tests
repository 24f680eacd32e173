import test_tabs { BrowserTab, css, open_tab, wait }
import ../helpers {
  copied, go_to_show, keep_switch, on_channels, readout, set_channels, set_dead, start_new_band,
  tapes,
}

with test_tabs

const granary_without_5 = "Kick, Snare, Overhead, Pad (mono), dead, Bass synth, Lead amp, Ines vocal, Keys mix (mono), Glock, Trumpet, Theo vocal, Acoustic DI, Rhythm amp, June vocal, Bass DI"

test "a show folds round its dead channel, until the field is cleared" {
  set_time_limit(2m)
  tab = open_tab("/")
  expect tab.value("Dead channel") == ""
  set_dead(tab, "5")
  for _ in 0..2 {
    expect readout(tab) == ["15 of 15", "56"] and tapes(tab) == granary_without_5
    expect tab.texts(css(".show .detail"))[1..3]
      == ["Mar 12 · sacrifice 56", "Mar 13 · sacrifice 82"]
    expect tab.attribute(css(".bar.chosen"), "data-tip") == "16 channels: sacrifice 56"
    expect tab.texts(css(".hint")) == ["1 more channel would save 6."]
    expect tab.texts(css(".strip.dead .number")) == ["5"] and tab.value("Dead channel") == "5"
    tab.reload()
  }

  set_dead(tab, each("", " "))
  expect readout(tab) == ["16 of 16", "50"] and on_channels(tab, [5]) == ["Bass DI"]
  tab.click("Undo")
  expect tapes(tab) == granary_without_5 and tab.value("Dead channel") == "5"
}

test "what isn't a channel of the desk is refused with the reason, and adds no step to undo" {
  set_time_limit(2m)
  tab = open_tab("/")
  set_dead(tab, "12")
  for typed in ["0", "17", "2.5", "-1", "five", "3, 4", "99999999999999999999"] {
    set_dead(tab, typed)
    expect tab.count(css(".toast")) == 1
    expect tab.has_text(
      css(".toast"),
      "wasn’t changed. The desk’s channels are numbered from 1 to 16.",
    )
    expect tab.value("Dead channel") == "12" and on_channels(tab, [12]) == ["dead"]
    wait(10s)
  }

  tab.click("Undo")
  expect tab.value("Dead channel") == "" and tab.is_disabled("Undo")
  set_dead(tab, "17")
  expect tab.value("Dead channel") == "" and tab.is_disabled("Undo")
}

test "a dead channel is kept while the desk is too small to have it" {
  set_time_limit(2m)
  tab = open_tab("/")
  set_dead(tab, "12")
  expect on_channels(tab, [16]) == ["Theo vocal"]
  set_channels(tab, "10")
  expect readout(tab) == ["10 of 10", "104"] and tab.count(css(".strip.dead")) == 0
  expect tab.value("Dead channel") == "12"
  expect tab.count(css(".bar[data-tip='16 channels: sacrifice 56']")) == 1
  set_channels(tab, "16")
  expect on_channels(tab, [12, 16]) == ["dead", "Theo vocal"]
}

test "an input moves off a home that's dead, and a new show has no dead channel" {
  set_time_limit(2m)
  tab = open_tab("/")
  go_to_show(tab, "The Ferry Inn")
  set_channels(tab, "17")
  set_dead(tab, "5")
  tab.click(keep_switch)
  tab.click("Input list")
  expect readout(tab)[1] == "36"
  expect tab.texts(css("[data-kind=move] li")) == ["Bass DI (DI, Dev) 5 → 4"]
  expect tab.texts(css("[data-kind=plug_in] li"))
    == ["Vocal FX (DI, June) on 6", "Harmonica (520DX, June) on 17"]

  tab.click("Add a show")
  tab.type("Venue", "The Lifeboat")
  tab.type("Date", "2027-03-14")
  tab.type("Channels on its desk", "17")
  tab.click("Save")
  expect tab.value("Dead channel") == "" and readout(tab)[0] == "17 of 17"
}

test "a dead channel adds to a shortfall" {
  set_time_limit(2m)
  tab = open_tab("/")
  go_to_show(tab, "Spindle Records")
  set_dead(tab, "3")
  expect readout(tab) == ["8", "2"] and tapes(tab) == ", , dead, , , , missing, missing"
  expect tab.texts(css(".show .detail"))[4] == "Mar 20 · 2 short"
  expect tab.has_text(
    css(".shortfall"),
    "2 channels short. Folded as far as it goes, this set needs 8 channels, counting dead channel 3, and the desk has 6. Add",
  )
  expect tab.is_visible("Cut Paper Boats, and it fits")
  set_channels(tab, "8")
  expect readout(tab) == ["7 of 7", "78"] and on_channels(tab, [8]) == ["Lead amp"]
}

test "a dead channel that's off the desk adds to a shortfall only if making that up would reach it" {
  set_time_limit(2m)
  (dead, enough, counting) = each(("7", 8, "counting dead channel 7, "), ("8", 7, ""))
  tab = open_tab("/")
  go_to_show(tab, "Spindle Records")
  set_channels(tab, "8")
  set_dead(tab, dead)
  set_channels(tab, "6")
  expect readout(tab) == ["{enough}", "{enough - 6}"]
  expect tab.has_text(css(".shortfall"), "needs {enough} channels, {counting}and the desk has 6.")
  set_channels(tab, "{enough}")
  expect readout(tab) == ["7 of 7", "78"]
}

test "the chart reaches the desk that a dead channel makes the whole band need" {
  set_time_limit(2m)
  tab = open_tab("/")
  tab.click("Set list")
  tab.click("Play Porch Song")
  set_channels(tab, "32")
  set_dead(tab, "32")
  expect readout(tab) == ["31 of 31", "2"]
  expect tab.texts(css(".hint")) == ["1 more channel would save 2."]
}

test "a desk whose only channel is dead has room for an empty set" {
  tab = open_tab("/")
  start_new_band(tab)
  set_channels(tab, "1")
  set_dead(tab, "1")
  expect readout(tab) == ["0 of 0", "0"] and tapes(tab) == "dead"
}

test "two tabs share the dead channel, and one can't change it once the other has played the show" {
  set_time_limit(2m)
  (first, second) = (open_tab("/"), open_tab("/"))
  set_dead(first, "5")
  wait(1s)
  expect tapes(second) == granary_without_5
  first.type("Dead channel", "6")
  second.click("Mark as played")
  first.press("enter")
  wait(1s)
  expect tapes(first) == granary_without_5 and tapes(second) == granary_without_5
}

fn listed(tab: BrowserTab) -> Text {
  cells = tab.texts(
    css(".input-list td:first-child .channel, .input-list td:nth-child(2) :is(b, .muted)")
  )
  cells.chunks(2).map(row => row.join(" ")).join(", ")
}

const list_without_5 = "1 Kick, 2 Snare, 3 Overhead, 4 Pad (mono), 5 Dead, 6 Bass synth, 7 Lead amp, 8 Ines vocal, 9 Keys mix (mono), 10 Glock, 11 Trumpet, 12 Theo vocal, 13 Acoustic DI, 14 Rhythm amp, 15 June vocal, 16 Bass DI"

test "a dead channel has its own line, on the screen, on paper and in the copied text" {
  set_time_limit(2m)
  tab = open_tab("/")
  set_dead(tab, "5")
  tab.reload()
  tab.click("Input list")
  expect copied(tab).contains("\n4. Pad (mono) (DI, Marta)\n5. Dead\n6. Bass synth ")
  expect tab.count(css(".pin")) == 15
  for is_printing in [false, true] {
    tab.set_printing(is_printing)
    expect listed(tab) == list_without_5 and tab.is_visible("March 12, 2027 · 15 of 15 channels")
  }
}

test "a played show's dead channel is locked and downloaded, and the next show may use it" {
  set_time_limit(2m)
  tab = open_tab("/")
  tab.click("Input list")
  set_dead(tab, "5")
  tab.click("Mark as played")
  expect tab.is_disabled("Dead channel") and tab.value("Dead channel") == "5"
  expect listed(tab) == list_without_5
  go_to_show(tab, "The Ferry Inn")
  set_channels(tab, "16")
  tab.click(keep_switch)
  expect on_channels(tab, [5, 16]) == ["Vocal FX (mono)", "Bass DI"]
  expect tab.texts(css("[data-kind=move] li")) == ["Glock (SM81, Theo) 10 → 4"]

  tab.click("Download this tour")
  other = open_tab("/", browser: "another")
  other.add_file("tour.json", "application/json", tab.downloads()[0].text().bytes)
  other.type(css("input[type=file]"), "tour.json")
  other.click("Replace")
  other.click("Input list")
  expect listed(other) == listed(tab)
  go_to_show(other, "The Old Granary")
  expect listed(other) == list_without_5
  other.click("Reopen")
  other.click(css("dialog button", text: "Reopen"))
  set_dead(other, "")
  expect readout(other) == ["16 of 16", "50"]
}
