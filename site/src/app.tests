import test_tabs { css, open_tab }
import ./helpers { go_to_show, readout, set_channels, tapes }

with test_tabs

test "the page opens at the first show that's still to be played" {
  tab = open_tab("/")
  expect tab.texts(css(".desk h2")) == ["The Old Granary"]
  expect readout(tab) == ["16 of 16", "50"]
  expect tab.texts(css(".show .detail")) == [
    "Mar 11 · played",
    "Mar 12 · sacrifice 50",
    "Mar 13 · sacrifice 82",
    "Mar 19 · sacrifice 13",
    "Mar 20 · 1 short",
  ]
}

test "ten channels carry the whole band" {
  tab = open_tab("/")
  go_to_show(tab, "The Ferry Inn")
  expect readout(tab) == ["10 of 10", "82"]
  expect tapes(tab)
    == "Kick, Overhead, Bass DI, Lead amp, Ines vocal, Keys mix (mono), Theo vocal, Acoustic DI, Rhythm amp, June vocal"
}

test "a desk that's too small shows the channels that are missing, and patches nothing" {
  tab = open_tab("/")
  go_to_show(tab, "Spindle Records")
  expect readout(tab) == ["7", "1"]
  expect tapes(tab) == ", , , , , , missing"
  set_channels(tab, "7")
  expect tapes(tab) == "Whole kit, Bass DI, Lead amp, Piano (mono), Glock, Acoustic DI, June vocal"
  expect readout(tab) == ["7 of 7", "78"]
}

test "a desk size that makes no sense is refused" {
  tab = open_tab("/")
  set_channels(tab, each("0", "129", "2.5", ""))
  expect readout(tab) == ["16 of 16", "50"]
}

test "a pair moves to an odd channel only on a desk that asks for it" {
  tab = open_tab("/")
  go_to_show(tab, "Saltmarsh Festival")
  expect tapes(tab).starts_with("Kick, Snare, Overheads L, Overheads R, Floor tom, ")
  tab.click("Pairs start on odd channels")
  expect tapes(tab).starts_with("Kick, Snare, Floor tom, Overheads L, Overheads R, ")
}
