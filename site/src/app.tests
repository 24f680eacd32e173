import test_tabs { css, open_tab }
import ./helpers { copied, go_to_show, readout, set_channels, tapes }

with test_tabs

test "the page opens at the first show that's still to be played" {
  tab = open_tab("/")
  expect tab.texts(css(".desk h2")) == ["The Old Granary"]
  expect readout(tab) == ["16 of 16", "50"]
  expect tab.texts(css(".show .detail")) == [
    "Mar 11 · played",
    "Mar 12 · sacrifice 50",
    "Mar 13 · sacrifice 82",
    "Mar 19 · sacrifice 13",
    "Mar 20 · 1 short",
  ]
}

test "README.md's example runs as it's shown there" {
  tab = open_tab("/")
  go_to_show(tab, "The Ferry Inn")
  expect readout(tab) == ["10 of 10", "82"]
  set_channels(tab, "12")
  expect readout(tab) == ["12 of 12", "61"]
  tab.click("Input list")
  expect tab.is_enabled("Print")
  expect copied(tab) == """
    Low Tide Radio at The Ferry Inn, March 13, 2027

    1. Kick (Beta 52, Marta)
    2. Snare (SM57, Marta)
    3. Overhead (KM 184, Marta)
    4. Bass DI (DI, Dev)
    5. Lead amp (SM57, Ines) for Lead guitar, Lap steel
    6. Ines vocal (SM58, Ines)
    7. Keys mix (mono) (DI, Theo) for Piano, Synth
    8. Glock (SM81, Theo) for Glockenspiel
    9. Theo vocal (SM58, Theo) for Trumpet, Low harmony
    10. Acoustic DI (DI, June)
    11. Rhythm amp (e906, June)
    12. June vocal (Beta 58, June) for Lead vocal, Harmonica

    Changes from The Old Granary
    Unplug:
    - Pad (DI, Marta) from 4
    - Bass synth (DI, Dev) from 6
    - Trumpet (MD 421, Theo) from 12
    Mono and stereo:
    - Keys mix (DI, Theo) 9–10 → 7, now mono
    Move:
    - Bass DI (DI, Dev) 5 → 4
    - Lead amp (SM57, Ines) 7 → 5
    - Ines vocal (SM58, Ines) 8 → 6
    - Glock (SM81, Theo) 11 → 8
    - Theo vocal (SM58, Theo) 13 → 9
    - Acoustic DI (DI, June) 14 → 10
    - Rhythm amp (e906, June) 15 → 11
    - June vocal (Beta 58, June) 16 → 12
    Instruments:
    - Theo vocal (SM58, Theo) on 9, now for Trumpet, Low harmony

    """
}

test "ten channels carry the whole band" {
  tab = open_tab("/")
  go_to_show(tab, "The Ferry Inn")
  expect readout(tab) == ["10 of 10", "82"]
  expect tapes(tab)
    == "Kick, Overhead, Bass DI, Lead amp, Ines vocal, Keys mix (mono), Theo vocal, Acoustic DI, Rhythm amp, June vocal"
}

test "a desk that's too small shows the channels that are missing, and patches nothing" {
  tab = open_tab("/")
  go_to_show(tab, "Spindle Records")
  expect readout(tab) == ["7", "1"]
  expect tapes(tab) == ", , , , , , missing"
  set_channels(tab, "7")
  expect tapes(tab) == "Whole kit, Bass DI, Lead amp, Piano (mono), Glock, Acoustic DI, June vocal"
  expect readout(tab) == ["7 of 7", "78"]
}

test "a desk size that makes no sense is refused" {
  set_time_limit(2m)
  tab = open_tab("/")
  set_channels(tab, each("0", "129", "2.5", ""))
  expect readout(tab) == ["16 of 16", "50"]
}

test "a pair moves to an odd channel only on a desk that asks for it" {
  tab = open_tab("/")
  go_to_show(tab, "Saltmarsh Festival")
  expect tapes(tab).starts_with("Kick, Snare, Overheads L, Overheads R, Floor tom, ")
  tab.click("Pairs start on odd channels")
  expect tapes(tab).starts_with("Kick, Snare, Floor tom, Overheads L, Overheads R, ")
}

test "the slider and the bars resize the desk, and the hint follows" {
  tab = open_tab("/")
  tab.type("Desk size", "29")
  expect readout(tab) == ["29 of 29", "4"]
  expect tab.texts(css(".hint")) == ["1 more channel would save 2."]
  tab.click(css(".bar[data-tip='31 channels: sacrifice 0']"))
  expect readout(tab) == ["31 of 31", "0"] and tab.value("Channels") == "31"
  expect tab.texts(css(".hint")) == ["The slider changes the booked desk."]
}

test "the slider keeps its width when the hint changes, or it would shift under the thumb" {
  tab = open_tab("/")
  tab.resize(1280, 900)
  width = tab.bounding_box("Desk size").width
  tab.type("Desk size", "32")
  expect tab.bounding_box("Desk size").width == width
}

test "the bars are as high as each desk's sacrifice" {
  tab = open_tab("/")
  go_to_show(tab, "Spindle Records")
  expect tab.count(css(".bar")) == 32 and tab.count(css(".bar.too-small")) == 6

  // On 7 channels the sacrifice is 78. An eighth brings back the kick, which makes it 59.
  expect tab.attribute(css(".bar:nth-child(7) span"), "style") == "height: 100%;"
  expect tab.attribute(css(".bar:nth-child(8) span"), "style") == "height: 75%;"
}

test "the tour list and the chart follow the desk's own figures as the set changes" {
  set_time_limit(2m)
  tab = open_tab("/")
  go_to_show(tab, "The Ferry Inn")
  tab.click("Set list")
  for step in ["Play Night Bus", "Cut Paper Boats"] {
    tab.click(step)
    for size in [5, 12, 21] {
      set_channels(tab, "{size}")
      figure = readout(tab)[1]
      (listed, charted) = if size == 5 {
        ("{figure} short", "too few")
      } else {
        ("sacrifice {figure}", "sacrifice {figure}")
      }

      expect tab.texts(css(".show .detail"))[1..3] == ["Mar 12 · sacrifice 50", "Mar 13 · {listed}"]
      expect tab.attribute(css(".bar.chosen"), "data-tip") == "{size} channels: {charted}"
      expect tab.texts(css(".size.is-short b")) == if size == 5 { ["5", "6"] } else { ["6"] }
    }
  }
}

test "a shortfall is stated, with the song whose loss would end it" {
  tab = open_tab("/")
  go_to_show(tab, "Spindle Records")
  expect tab.has_text(
    css(".shortfall"),
    "1 channel short. Folded as far as it goes, this set needs 7 channels, and the desk has 6.",
  )
  tab.click("Cut Paper Boats, and it fits")
  expect tab.count(css(".shortfall")) == 0

  // The set folds to 4 channels for 31. The best use of the other two is the front mics, which
  // saves 12.
  expect readout(tab) == ["6 of 6", "19"]
  expect tapes(tab) == "Lead amp, Piano (mono), Acoustic DI, June vocal, Vocal FX (mono), Harmonica"
}

test "if no one song would help, the page says so" {
  tab = open_tab("/")
  go_to_show(tab, "Spindle Records")
  tab.click("Cut Paper Boats, and it fits")
  set_channels(tab, "1")
  expect tab.has_text(css(".shortfall"), "3 channels short.")
  expect tab.has_text(css(".shortfall"), "Cutting any one song won’t help")
}

test "every tab fits a phone" {
  tab = open_tab("/")
  tab.resize(360, 740)
  tab.click(css(".setups .title b", text: "Full setup"))
  for name in ["Outline", "Set list", "Input list"] {
    tab.click(name)
    expect not tab.overflows_horizontally(css("html"))
  }

  expect not tab.overflows_horizontally(css(".input-list"))
}

test "random use never breaks the page or spoils what's saved" {
  set_time_limit(3m)
  tab = open_tab("/")
  for name in ["Outline", "Set list", "Input list"] {
    tab.click(name)
    tab.run_random_steps(40)
    tab.reload()
    expect tab.count(css(".alert.warning")) == 0
  }
}

test "the strips are numbered, colored by player, and linked in pairs" {
  tab = open_tab("/")
  expect tab.texts(css(".strip[data-hue='2'] .number")) == ["5", "6"]
  expect tab.texts(css(".strip[data-hue='5'] .number")) == ["14", "15", "16"]
  expect tab.texts(css(".strip[data-form=left] .number")) == ["9"]
  expect tab.texts(css(".strip[data-form=right] .number")) == ["10"]
  expect tab.attribute(css(".bar.chosen"), "data-tip") == "16 channels: sacrifice 50"
}

test "a stray click beside a dialog keeps what was typed, and Escape still cancels" {
  set_time_limit(2m)
  (button, field) = each(("Add a song", "Title"), ("Add a show", "Venue"))
  tab = open_tab("/")
  tab.click("Set list")
  tab.click(button)
  tab.type(field, "Lifeboat")
  tab.point_at(css("dialog"), -40.0, 20.0)
  tab.pointer_down()
  tab.pointer_up()
  expect tab.count(css("dialog")) == 1 and tab.value(field) == "Lifeboat"
  tab.press("escape")
  expect tab.count(css("dialog")) == 0 and tab.is_disabled("Undo")
}
