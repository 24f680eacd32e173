// What a different desk or a shorter set would do for a show.
import ./outline { Branch, Id }
import ./search { folds }
import ./tour { Show, Song, Tour }

// The least sacrifice on a desk of this size, which is none if the show doesn't fit it.
pub data Point { key size: Int, sacrifice: Int? }

// Returns a point for each desk from 1 channel to `largest`.
pub fn curve(band: Branch, needed: [Id], largest: Size) -> List<Point> {
  totals = folds(band, needed).map(fold => fold.total)
  List.filled_by(largest, index => {
    size = index + 1
    Point {
      size,
      sacrifice: totals.filter(it => it.channels <= size).map(it => it.sacrifice).min(),
    }
  })
}

pub data Gain { more_channels: Int, saving: Int }

// Returns the fewest extra channels that would lessen the sacrifice on a desk that the show fits.
pub fn next_gain(points: [Point], size: Int) -> Gain? {
  now = try (try points.first_where(it => it.size == size)).sacrifice
  better = try points.first_where(it => it.sacrifice is some(less) and less < now)
  Gain { more_channels: better.size - size, saving: now - try better.sacrifice }
}

// Returns how many channels it takes to give up nothing.
pub fn full_size(band: Branch, needed: [Id]) -> Int {
  folds(band, needed).min_by(it => it.total.sacrifice)?.total.channels
    else panic("there's always a fold")
}

// A song that could be dropped, and how many channels would still be missing without it.
pub data Cut { song: Song, still_short: Int }

// Returns the songs that each would lessen a show's shortfall, with those that help most first.
pub fn helpful_cuts(tour: Tour, show: Show) -> List<Cut> {
  now = shortfall(tour, show)
  cuts = tour.set_of(show).map(song => {
    shorter = Show { ..show, set_list: show.set_list.filter(id => id != song.id) }
    Cut { song, still_short: shortfall(tour, shorter) }
  })

  cuts.filter(cut => cut.still_short < now).sorted_by(cut => cut.still_short)
}

fn shortfall(tour: Tour, show: Show) -> Int {
  if tour.plan_for(show).outcome is :short(by) { by } else { 0 }
}
