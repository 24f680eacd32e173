import codec
import sha256 { Sha256 }
import ../sample/band { banjo, kit }
import ../sample/sample { sample_tour }
import ./helpers { two_shows }
import ./looking_back { verdict_on }
import ./outline { Input }
import ./show_plan { plan_for }
import ./wording { list_text }

fn summary(tour: Tour, show: Show) -> Text {
  match verdict_on(tour, show) {
    :fits(sheet) => "{sheet.channels_used()} for {sheet.sacrifice()}"
    :short(by) => "short by {by}"
  }
}

test "the sample tour goes from a full desk to one that's too small" {
  tour = sample_tour()
  expect tour.shows.map(show => summary(tour, show))
    == ["32 for 0", "16 for 50", "10 for 82", "24 for 13", "short by 1"]
}

test "a show that's been played keeps its sheet, whatever happens to the outline" {
  var tour = sample_tour()
  tour.band.content = :group([])
  expect summary(tour, tour.shows[0]) == "32 for 0"
  expect summary(tour, tour.shows[1]) == "0 for 0"
}

test "a played show is said to have changed only if its list would read differently" {
  var tour = sample_tour()
  tour.band.change_at(kit, it => it.name = "Drums")
  expect not has_changed_since(tour, tour.shows[0])
  tour.band.change_at(banjo, it => it.content = :instrument([Input { name: "Banjo DI" }]))
  expect has_changed_since(tour, tour.shows[0])
}

test "a played show has changed if it would no longer fit" {
  var tour = sample_tour()
  tour.band.change_at(banjo, it => it.content = :instrument(List.filled(40, Input { name: "Mic" })))
  tour.band.change_at(banjo, it => it.fallbacks.clear())
  expect plan_for(tour.band, tour.songs, tour.shows[0]).outcome is :short(_)
  expect has_changed_since(tour, tour.shows[0])
}

// A digest of the lists, sacrifices and shortfalls of this many random tours.
fn digest_of_lists(tours: u32) -> Text {
  var digest = Sha256()
  for seed in 0..tours {
    var tour = two_shows(seed, 1 + Int(seed) % 11, 1 + Int(seed) % 7)
    tour.shows[0].desk.pairs_start_odd = seed % 2 == 0
    tour.shows[1].keeps_channels = seed % 3 == 0
    for show in tour.shows {
      digest.add(summary(tour, show))
      :fits(sheet) = verdict_on(tour, show) else continue
      digest.add(list_text(sheet, show.desk))
      for it in sheet.compromises { digest.add("{it.subject} {it.sacrifice}") }
    }
  }

  codec.hex(digest.digest()[..8])
}

// No rule says which of two equal folds is taken, but a tour's lists mustn't change with the build.
test "random tours have the lists that they had before there were dead channels" {
  set_time_limit(2m)
  expect digest_of_lists(5000) == "26d56aa8131857cf"
}
