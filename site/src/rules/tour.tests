import ../sample/band { banjo, kit, pad }
import ../sample/sample { sample_tour }

test "only the songs in the set list decide what's needed" {
  tour = sample_tour()
  needed = needed_by(tour.songs, tour.shows[2].set_list)
  expect needed.has(kit) and not needed.has(banjo) and not needed.has(pad)
  expect needed.count(id => id == kit) == 1
}

test "once every show has been played, the tour opens at the last" {
  var tour = sample_tour()
  for edit show in tour.shows { show.played = Sheet { feeds: [], compromises: [] } }
  expect tour.next_show().venue == "Spindle Records"
}
