import ../sample/sample { sample_tour }

test "a show is compared with the latest one before it that fits" {
  var tour = sample_tour()
  expect previous_sheet(tour, tour.shows[0].id) is none
  expect previous_sheet(tour, tour.shows[3].id)?.0.venue == "The Ferry Inn"
  tour.shows[2].desk.size = 1
  expect previous_sheet(tour, tour.shows[3].id)?.0.venue == "The Old Granary"
}
