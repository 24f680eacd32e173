import ../sample/sample { sample_tour }
import ./helpers { group, instrument, mono }

test "the sample tour reads back as it was saved" {
  expect read_tour(write_tour(sample_tour())) == sample_tour()
}

test "text that isn't a tour isn't read" {
  saved = write_tour(sample_tour())
  expect read_tour(each("", "[]", "\{}", "[".repeat(5000))) is none
  expect read_tour(saved.replace(`"size":16`, `"size":0`)) is none
  expect read_tour(saved.replace(`"sacrifice":45`, `"sacrifice":-45`)) is none
}

type Damage =
  | shared_id
  | reused_id
  | no_group
  | too_deep
  | lost_song
  | song_twice
  | lost_instrument
  | unsorted
  | overfull

test "a tour whose parts don't agree isn't read" (damage: Damage) {
  var tour = sample_tour()
  match damage {
    :shared_id => tour.shows[1].id = tour.shows[0].id
    :reused_id => tour.next_id = tour.shows[4].id
    :no_group => {
      tour.band = instrument(0, "Band", [mono("Mic")])
      for edit song in tour.songs { song.instruments = [] }
    }
    :too_deep => for id in 90..93 { tour.band = group(id, "Wrapper", [tour.band]) }
    :lost_song => tour.shows[1].set_list.push(99)
    :song_twice => tour.shows[1].set_list.push(61)
    :lost_instrument => tour.songs[0].instruments.push(99)
    :unsorted => tour.shows.reverse()
    :overfull => tour.shows[0].desk.size = 31
  }

  expect read_tour(write_tour(tour)) is none
}
