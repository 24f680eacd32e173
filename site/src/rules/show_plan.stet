// Plans one show of a tour, on its own desk and for its own set list.
import ./fold { is_fold_of, is_least_sacrifice, is_shortfall, lines_of, takes_fewest_channels }
import ./outline { Branch, is_within }
import ./patch { is_in_order, is_sound, wastes_none }
import ./plan { Plan, is_heard, plan }
import ./tour { Show, Song, needed_by }

pub fn plan_for(band: Branch, songs: [Song], show: Show) -> Plan {
  spec needed = needed_by(songs, show.set_list)
  claim is_fold_of(band, needed, result.fold)
  claim takes_fewest_channels(band, needed, result.fold.total)

  // The plan is for this show's own desk and set list.
  claim match result.outcome {
    :fits(channels) => channels.size <= show.desk.size
      and (every at in 0..channels.size { is_sound(channels, at, show.desk) })
      and is_in_order(channels, lines_of(result.fold), show.desk)
      and wastes_none(channels, show.desk)
      and channels.size - channels.count_of(:empty) == result.fold.total.channels
      and show.desk.fits(result.fold.total)
      and is_least_sacrifice(band, needed, show.desk, result.fold.total.sacrifice)
    :short(by) => is_shortfall(band, needed, show.desk, by)
  }

  // Nobody walks on to play a song and finds that their instrument isn't plugged in.
  claim if result.outcome is :fits(channels) {
    every song in songs {
      every id in song.instruments {
        if show.set_list.has(song.id) and is_within(band, id) { is_heard(band, channels, id) }
      }
    }
  }

  wanted = needed_by(songs, show.set_list)

  // Each instrument of tonight's songs is among those that the plan is asked to cover.
  prove every song in songs {
    every id in song.instruments {
      if show.set_list.has(song.id) { wanted.has(id) }
    }
  }

  plan(band, wanted, show.desk)
}
