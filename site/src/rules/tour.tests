import codec
import sha256 { Sha256 }
import ../sample/band { banjo, kit, pad }
import ../sample/sample { sample_tour }
import ./helpers { two_shows }
import ./outline { Input }
import ./wording { list_text }

fn summary(tour: Tour, show: Show) -> Text {
  match tour.verdict_on(show) {
    :fits(sheet) => "{sheet.channels_used()} for {sheet.sacrifice()}"
    :short(by) => "short by {by}"
  }
}

test "the sample tour goes from a full desk to one that's too small" {
  tour = sample_tour()
  expect tour.shows.map(show => summary(tour, show))
    == ["32 for 0", "16 for 50", "10 for 82", "24 for 13", "short by 1"]
}

test "only the songs in the set list decide what's needed" {
  tour = sample_tour()
  needed = tour.needed(tour.shows[2].set_list)
  expect needed.has(kit) and not needed.has(banjo) and not needed.has(pad)
  expect needed.count(id => id == kit) == 1
}

test "a show that's been played keeps its sheet, whatever happens to the outline" {
  var tour = sample_tour()
  tour.band.content = :group([])
  expect summary(tour, tour.shows[0]) == "32 for 0"
  expect summary(tour, tour.shows[1]) == "0 for 0"
}

test "a show is compared with the latest one before it that fits" {
  var tour = sample_tour()
  expect tour.previous_sheet(tour.shows[0].id) is none
  expect tour.previous_sheet(tour.shows[3].id)?.0.venue == "The Ferry Inn"
  tour.shows[2].desk.size = 1
  expect tour.previous_sheet(tour.shows[3].id)?.0.venue == "The Old Granary"
}

test "a played show is said to have changed only if its list would read differently" {
  var tour = sample_tour()
  tour.band.change_at(kit, it => it.name = "Drums")
  expect not tour.has_changed_since(tour.shows[0])
  tour.band.change_at(banjo, it => it.content = :instrument([Input { name: "Banjo DI" }]))
  expect tour.has_changed_since(tour.shows[0])
}

test "a played show has changed if it would no longer fit" {
  var tour = sample_tour()
  tour.band.change_at(banjo, it => it.content = :instrument(List.filled(40, Input { name: "Mic" })))
  tour.band.change_at(banjo, it => it.fallbacks.clear())
  expect tour.plan_for(tour.shows[0]).outcome is :short(_)
  expect tour.has_changed_since(tour.shows[0])
}

test "once every show has been played, the tour opens at the last" {
  var tour = sample_tour()
  for edit show in tour.shows { show.played = Sheet { feeds: [], compromises: [] } }
  expect tour.next_show().venue == "Spindle Records"
}

// A digest of the lists, sacrifices and shortfalls of this many random tours.
fn digest_of_lists(tours: u32) -> Text {
  var digest = Sha256()
  for seed in 0..tours {
    var tour = two_shows(seed, 1 + Int(seed) % 11, 1 + Int(seed) % 7)
    tour.shows[0].desk.pairs_start_odd = seed % 2 == 0
    tour.shows[1].keeps_channels = seed % 3 == 0
    for show in tour.shows {
      digest.add(summary(tour, show))
      :fits(sheet) = tour.verdict_on(show) else continue
      digest.add(list_text(sheet, show.desk))
      for it in sheet.compromises { digest.add("{it.subject} {it.sacrifice}") }
    }
  }

  codec.hex(digest.digest()[..8])
}

// No rule says which of two equal folds is taken, but a tour's lists mustn't change with the build.
test "random tours have the lists that they had before there were dead channels" {
  set_time_limit(2m)
  expect digest_of_lists(5000) == "26d56aa8131857cf"
}
