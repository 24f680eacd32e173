// How a show fares, without patching it, and what a different desk or a shorter set would do.
import ./fold { Fold, is_fold_of, is_least_sacrifice, is_shortfall }
import ./outline { Branch, Id }
import ./patch { Desk, DeskSize }
import ./search { best_fold, folds, full_fold }
import ./show_plan { plan_for }
import ./tour { Show, Song, Tour, needed_by }

// What the tour list says of a show that's still to be played.
pub type Outlook = fits(sacrifice: Int) | short(by: Int)

pub fn outlook(band: Branch, needed: [Id], desk: Desk) -> Outlook {
  claim match result {
    :fits(sacrifice) => is_least_sacrifice(band, needed, desk, sacrifice)
    :short(by) => is_shortfall(band, needed, desk, by)
  }

  total = best_fold(band, needed, desk).total
  if desk.fits(total) { :fits(total.sacrifice) } else { :short(desk.size_for(total) - desk.size) }
}

// The least sacrifice on a desk of this size, which is none if the show doesn't fit it.
pub data Point { key size: DeskSize, sacrifice: Int? }

spec fn is_true_of(band: Branch, needed: [Id], desk: Desk, point: Point) -> Bool {
  if point.sacrifice is some(sacrifice) {
    is_least_sacrifice(band, needed, desk.resized(point.size), sacrifice)
  } else {
    every fold: Fold {
      if is_fold_of(band, needed, fold) { not desk.resized(point.size).fits(fold.total) }
    }
  }
}

spec fn is_curve_of(band: Branch, needed: [Id], desk: Desk, points: [Point]) -> Bool {
  every index, point in points {
    point.size == index + 1 and is_true_of(band, needed, desk, point)
  }
}

// Returns a point for each size that the desk could be given, from 1 channel to `largest`.
pub fn curve(band: Branch, needed: [Id], desk: Desk, largest: DeskSize) -> List<Point> {
  claim result.size == largest and is_curve_of(band, needed, desk, result)

  totals = folds(band, needed).map(fold => fold.total)
  List.filled_by(largest, index => {
    resized = desk.resized(index + 1)
    Point {
      size: resized.size,
      sacrifice: totals.filter(it => resized.fits(it)).map(it => it.sacrifice).min(),
    }
  })
}

// The tour list and the chart don't look at a show's plan, but they give the same figures.
pub proof fn figures_agree(tour: Tour, show: Show, largest: DeskSize) {
  spec planned = plan_for(tour.band, tour.songs, show)
  spec needed = needed_by(tour.songs, show.set_list)
  claim outlook(tour.band, needed, show.desk) == match planned.outcome {
    :fits(_) => Outlook.fits(planned.fold.total.sacrifice)
    :short(by) => Outlook.short(by)
  }

  claim if show.desk.size <= largest {
    curve(tour.band, needed, show.desk, largest)[show.desk.size - 1].sacrifice
      == if planned.outcome is :fits(_) { some(planned.fold.total.sacrifice) } else { none }
  }
}

pub data Gain { more_channels: Int, saving: Int }

// Returns the fewest extra channels that would lessen the sacrifice on a desk that the show fits.
pub fn next_gain(points: [Point], size: Int) -> Gain? {
  now = try (try points.first_where(it => it.size == size)).sacrifice
  better = try points.first_where(it => it.sacrifice is some(less) and less < now)
  Gain { more_channels: better.size - size, saving: now - try better.sacrifice }
}

// The hint beside the chart: those channels would save just that much, and fewer would save
// nothing.
pub proof fn gain_is_real(band: Branch, needed: [Id], desk: Desk, points: [Point], now: Int) {
  require is_curve_of(band, needed, desk, points)
  require desk.size <= points.size and is_least_sacrifice(band, needed, desk, now)

  spec size = desk.size
  spec found = next_gain(points, size)
  claim if found is some(gain) {
    gain.more_channels > 0
      and gain.saving > 0
      and is_least_sacrifice(
        band,
        needed,
        desk.resized(size + gain.more_channels),
        now - gain.saving,
      )
  }

  spec in_vain = if found is some(gain) { size + gain.more_channels - 1 } else { points.size }
  claim every fold: Fold {
    every smaller: DeskSize {
      if is_fold_of(band, needed, fold)
          and smaller <= in_vain
          and desk.resized(smaller).fits(fold.total) {
        fold.total.sacrifice >= now
      }
    }
  }

  prove points[size - 1].sacrifice == now
  prove not (points[in_vain - 1].sacrifice is some(less) and less < now)
}

// Returns the size that the desk would need to give up nothing.
pub fn full_size(band: Branch, needed: [Id], desk: Desk) -> Int {
  desk.size_for(full_fold(band, needed).total)
}

// A song that could be dropped, and how many channels would still be missing without it.
pub data Cut { song: Song, still_short: Int }

// Returns the songs that each would lessen a show's shortfall, with those that help most first.
pub fn helpful_cuts(tour: Tour, show: Show) -> List<Cut> {
  claim every cut in result {
    show.set_list.has(cut.song.id)
      and cut.still_short == shortfall(tour, without(show, cut.song))
      and cut.still_short < shortfall(tour, show)
  }

  // The page says that no one song would help only if that's so.
  claim every song in tour.songs {
    if show.set_list.has(song.id) and shortfall(tour, without(show, song)) < shortfall(tour, show) {
      any cut in result { cut.song.id == song.id }
    }
  }

  now = shortfall(tour, show)
  cuts =
    tour.set_of(show).map(song => Cut { song, still_short: shortfall(tour, without(show, song)) })

  cuts.filter(cut => cut.still_short < now).sorted_by(cut => cut.still_short)
}

fn without(show: Show, song: Song) -> Show {
  claim result.desk == show.desk
  claim every id: Id {
    result.set_list.has(id) == (show.set_list.has(id) and id != song.id)
  }

  Show { ..show, set_list: show.set_list.filter(id => id != song.id) }
}

// It's 0 if the show fits.
fn shortfall(tour: Tour, show: Show) -> Int {
  spec needed = needed_by(tour.songs, show.set_list)
  claim if result == 0 {
    any fold: Fold {
      is_fold_of(tour.band, needed, fold) and show.desk.fits(fold.total)
    }
  } else {
    is_shortfall(tour.band, needed, show.desk, result)
  }

  if plan_for(tour.band, tour.songs, show).outcome is :short(by) { by } else { 0 }
}
