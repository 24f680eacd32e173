import ../sample/sample { sample_tour }
import ./helpers { brass_weather, granary, pin_from, sheet_at }
import ./pin_status { statuses }
import ./same_input { Pick, spots_in_outline_order }
import ./tour_edits { cut_from_set, pin_input, set_dead_channel }

test "only a whole number that's on the desk is read as a channel" {
  desk = Desk { size: 16 }
  expect read_channel("1", desk) == 1 and read_channel(" 16 ", desk) == 16
  typed = each("", " ", "0", "17", "-1", "2.5", "five", "3, 4", "99999999999999999999")
  expect read_channel(typed, desk) fails Obstacle.off_desk(16)
}

test "of several reasons against a pin, the first in order is given" {
  var tour = sample_tour()
  inputs = spots_in_outline_order(sheet_at(tour, granary))
  trumpet = Pick(inputs, inputs.find_where(it => it.channel == 12) else panic("it's on 12"))
  for (from, to) in [(1, 1), (2, 2), (12, 16)] {
    expect pin_from(edit tour, granary, from, to) is none
  }

  cut_from_set(edit tour, granary, brass_weather)
  expect set_dead_channel(edit tour, granary, "2") is none
  tour.shows[1].desk.size = 15

  // The trumpet is off the list, and each of these numbers has a pin.
  expect pin_input(edit tour, granary, trumpet, "16") == :off_desk(15)
  expect pin_input(edit tour, granary, trumpet, "2") == :dead(2)
  expect pin_input(edit tour, granary, trumpet, "1") == :off_list

  // A pin that's already there was on the desk once, so it's first said to have lost its input.
  show = tour.shows[1]
  expect statuses(tour.band, show.pins, show.desk, sheet_at(tour, granary)).map(it => it.obstacle)
    == [none, :dead(2), :off_list]
}
