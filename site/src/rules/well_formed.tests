import ../sample/sample { sample_tour }
import ./helpers { group, instrument, mono, pin_from }
import ./saving { read_tour, write_tour }

type Damage =
  | shared_id
  | reused_id
  | no_group
  | too_deep
  | lost_song
  | song_twice
  | lost_instrument
  | unsorted
  | overfull
  | played_on_a_dead_channel
  | two_pins_on_one_channel

fn spoil(edit tour: Tour, damage: Damage) {
  match damage {
    :shared_id => tour.shows[1].id = tour.shows[0].id
    :reused_id => tour.next_id = tour.shows[4].id
    :no_group => {
      tour.band = instrument(0, "Band", [mono("Mic")])
      for edit song in tour.songs { song.instruments = [] }
    }
    :too_deep => for id in 90..93 { tour.band = group(id, "Wrapper", [tour.band]) }
    :lost_song => tour.shows[1].set_list.push(99)
    :song_twice => tour.shows[1].set_list.push(61)
    :lost_instrument => tour.songs[0].instruments.push(99)
    :unsorted => tour.shows.reverse()
    :overfull => tour.shows[0].desk.size = 31
    :played_on_a_dead_channel => tour.shows[0].desk.dead = 32
    :two_pins_on_one_channel => {
      for channel in [1, 2] { _ = pin_from(edit tour, tour.shows[1].id, channel, channel) }
      tour.shows[1].pins[1].channel = 1
    }
  }
}

test "a tour whose parts don't agree isn't read" (damage: Damage) {
  var tour = sample_tour()
  spoil(edit tour, damage)
  expect read_tour(write_tour(tour)) is none
}

test "an edit that would leave a tour unreadable fails" (damage: Damage) {
  var tour = sample_tour()
  expect change_checked(edit tour, it => it.new_id()) == 100
  expect change_checked(edit tour, it => spoil(edit it, damage)) fails Spoiled {}
}

// The list is built from whole pairs and stray sides. Two strays in a row may make a pair.
type Piece = gap | single | pair(is_pad: Bool) | left(is_pad: Bool) | right(is_pad: Bool)

test "a played list is read just when all its pairs are whole, on any channel" (
  pieces: List<Piece>,
) {
  var tour = sample_tour(), feeds = List<Feed?>()
  some(sheet) = edit tour.shows[0].played else panic("Albion Hall has been played")
  for piece in pieces[..min(6, pieces.size)] {
    channels: List<Int> = match piece {
      :gap => []
      :single => [1]
      :pair(is_pad) => if is_pad { [9, 10] } else { [7, 8] }
      :left(is_pad) => if is_pad { [9] } else { [7] }
      :right(is_pad) => if is_pad { [10] } else { [8] }
    }

    feeds += if piece is :gap { [none] } else { channels.map(it => copy sheet.feeds[it - 1]) }
  }

  sheet.feeds = feeds
  labels = feeds.map(it => it?.label() else "Empty").join(", ")
  strays = labels.replace("Overheads L, Overheads R", "").replace("Pad L, Pad R", "")
  expect (read_tour(write_tour(tour)) is none)
    == (strays.contains("Overheads") or strays.contains("Pad"))
}
