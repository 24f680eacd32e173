import time
import ../sample/sample { sample_tour }
import ./helpers { group, instrument, pin_from, two_shows }
import ./outline { max_levels }
import ./outline_edits { add_group, add_instrument }
import ./tour_edits { add_show, add_song, mark_played }

test "the sample tour reads back as it was saved" {
  expect read_tour(write_tour(sample_tour())) == sample_tour()
}

test "any band reads back, with any name and date, at the outline's full depth" (
  seed: u32,
  name: Text,
  date: time.Date,
) {
  var tour = two_shows(seed, 4, 40)
  while tour.band.levels() < max_levels {
    id = tour.new_id() else panic("there are plenty")
    tour.band = group(id, name, [tour.band])
  }

  for edit show in tour.shows { (show.venue, show.date) = (name, date) }
  for id in tour.shows.map(show => show.id) { mark_played(edit tour, id) }
  expect read_tour(write_tour(tour)) == tour
}

test "text that isn't a tour isn't read" {
  saved = write_tour(sample_tour())
  expect read_tour(each("", "[]", "\{}", "[".repeat(5000))) is none
  expect read_tour(saved.replace(`"size":16`, `"size":0`)) is none
  expect read_tour(saved.replace(`"sacrifice":45`, `"sacrifice":-45`)) is none
}

test "a pin reads back if it's from 1 to 128, whatever the desk" {
  var tour = sample_tour()
  expect pin_from(edit tour, tour.shows[1].id, 1, 16) is none
  channel = each(-1, 0, 1, 128, 129)
  text = write_tour(tour).replace(`"channel":16`, "\"channel\":{channel}")
  expect read_tour(text)?.shows[1].pins[0].channel
    == if channel is 1 | 128 { some(channel) } else { none }
}

test "a dead channel reads back if it's from 1 to 128, whatever the desk" {
  var tour = sample_tour()
  tour.shows[1].desk.dead = 5
  dead = each("-1", "0", "1", "2.5", "128", "129")
  text = write_tour(tour).replace(`"dead":5`, "\"dead\":{dead}")
  expect read_tour(text).map(it => "{it.shows[1].desk.dead else 0}")
    == if dead is "1" | "128" { some("{dead}") } else { none }
}

fn read_with(next_id: Int) -> Tour? {
  read_tour(write_tour(Tour { ..two_shows(0, 4, 4), next_id }))
}

// It's found by trying, so that it owes nothing to the limit in the code.
fn largest_next_id() -> Int {
  var low = 2000, high = Int.max_value()
  while low < high {
    middle = high - (high - low) / 2
    if read_with(middle) is none { high = middle - 1 } else { low = middle }
  }

  low
}

const last_readable = largest_next_id()

type Addition = player | instrument | song | show

test "any tour that's read can be added to, and still reads back" (
  next_id: Int,
  spare: u8,
  additions: List<Addition>,
) {
  for start in [next_id, last_readable - spare % 4] {
    var tour = read_with(start) else continue
    (band, show) = (tour.band.id, copy tour.shows[0])
    for addition in additions {
      match addition {
        :player => _ = add_group(edit tour, band)
        :instrument => _ = add_instrument(edit tour, band)
        :song => _ = add_song(edit tour, show.id, "Song", [])
        :show => _ = add_show(edit tour, "Venue", show.date, show.desk)
      }
    }

    expect read_tour(write_tour(tour)) == tour
  }
}
