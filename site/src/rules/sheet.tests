import ./helpers { random_night, trio }
import ./patch { Desk }
import ./plan { plan }

fn sheet_on(band: Branch, needed: [Id], desk: Desk) -> Sheet? {
  planned = plan(band, needed, desk)
  :fits(channels) = planned.outcome else return none
  Sheet(band, needed, planned.fold, channels)
}

fn labels(sheet: Sheet) -> List<Text> {
  sheet.feeds.map(it => if it is some(feed) { "{feed.player.name}: {feed.label()}" } else { "-" })
}

test "a sheet names each channel's player, and the sides of a pair" {
  sheet = sheet_on(trio(), [1, 2, 5], Desk { size: 8 }) else panic("it fits")
  expect labels(sheet) == [
    "Drums: Kick", "Drums: Snare", "Drums: Overhead", "-", "Keys: Piano L", "Keys: Piano R",
    "Strings: Banjo",
  ]
  expect sheet.channels_used() == 6 and sheet.compromises.is_empty()
}

test "a sheet lists what was given up, with the worst first" {
  sheet = sheet_on(trio(), [1, 2, 4], Desk { size: 3 }) else panic("it fits")
  expect labels(sheet) == ["Drums: Kit", "Keys: Piano (mono)", "Strings: Amp"]
  expect sheet.compromises.map(it => "{it.subject}, {it.remedy}, {it.sacrifice}")
    == ["Drums, One mic, 10", "Piano, Summed to mono, 6", "Strings, Just the amp, 3"]
  expect sheet.compromises.map(it => it.player.name) == ["Drums", "Keys", "Strings"]
}

test "a sheet adds up to what the search found" (seed: u32) {
  (band, needed) = random_night(seed)
  for size in 1..=10 {
    sheet = sheet_on(band, needed, Desk { size }) else continue
    total = plan(band, needed, Desk { size }).fold.total
    expect (sheet.channels_used(), sheet.sacrifice()) == (total.channels, total.sacrifice)
  }
}
