import ../sample/sample { sample_tour }
import ./helpers { random_night, trio }
import ./search { best_fold }

const plain = Desk { size: 4 }

test "the curve has no sacrifice for a desk that's too small" {
  sacrifices: List<Int?> = [none, none, none, none, 16, 10, 6, 0, 0]
  expect curve(trio(), [1, 2, 4, 5], plain, 9).map(point => point.sacrifice) == sacrifices
  expect full_size(trio(), [1, 2, 4, 5], plain) == 8
}

test "the curve agrees with planning for each desk in turn" (seed: u32) {
  (band, needed) = random_night(seed)
  for point in curve(band, needed, plain, 10) {
    total = best_fold(band, needed, Desk { size: point.size }).total
    expect point.sacrifice == if total.channels <= point.size { total.sacrifice } else { none }
  }
}

test "the curve and the hint allow for a dead channel on just the desks that have it" {
  desk = Desk { size: 6, dead: 7 }
  points = curve(trio(), [1, 2, 4, 5], desk, 9)
  sacrifices: List<Int?> = [none, none, none, none, 16, 10, 10, 6, 0]
  expect points.map(point => point.sacrifice) == sacrifices
  expect next_gain(points, 6) == Gain { more_channels: 2, saving: 4 }
  expect full_size(trio(), [1, 2, 4, 5], desk) == 9
}

test "the next gain may be more than one channel away" {
  points = curve(trio(), [1], plain, 4)
  expect next_gain(points, 1) == Gain { more_channels: 2, saving: 10 }
  expect next_gain(points, 3) is none
  expect next_gain(curve(trio(), [1, 2], plain, 5), 1) is none
}

test "only the songs that have a channel to themselves are worth cutting" {
  tour = sample_tour()
  var show = copy tour.shows[4]
  expect helpful_cuts(tour, show).map(cut => "{cut.song.title} {cut.still_short}")
    == ["Paper Boats 0"]
  show.desk.size = 2
  expect helpful_cuts(tour, show).map(cut => "{cut.song.title} {cut.still_short}")
    == ["Paper Boats 2"]
}

test "the cut that helps most comes first" {
  var tour = Tour { ..sample_tour(), band: trio() }
  tour.songs = [
    Song { id: 61, title: "Ballad", instruments: [2] },
    Song { id: 62, title: "Reel", instruments: [4, 5] },
  ]
  show = Show { ..tour.shows[1], desk: Desk { size: 1 }, set_list: [61, 62] }
  expect helpful_cuts(tour, show).map(cut => "{cut.song.title} {cut.still_short}")
    == ["Reel 0", "Ballad 2"]
}
