import ../sample/band { banjo }
import ../sample/sample { sample_tour }
import ./saving { is_well_formed }

const granary = 72
const porch_song = 63

test "a new song joins only the set that it was written for" {
  var tour = sample_tour()
  add_song(edit tour, granary, "Encore", [banjo, 999])
  expect tour.set_of(tour.shows[1]).last()
    == Song { id: 100, title: "Encore", instruments: [banjo] }
  expect tour.shows.count(show => show.set_list.has(100)) == 1
}

test "a song is in a set at most once, and a deleted one is in none" {
  var tour = sample_tour()
  for _ in 0..2 { add_to_set(edit tour, granary, porch_song) }
  expect tour.shows[1].set_list.count(id => id == porch_song) == 1
  remove_song(edit tour, porch_song)
  add_to_set(edit tour, granary, porch_song)
  expect is_well_formed(tour) and not tour.shows.any(show => show.set_list.has(porch_song))
}
