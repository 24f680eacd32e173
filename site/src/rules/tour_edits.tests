import extra/sortable/moves { Place }
import ../sample/band { banjo }
import ../sample/sample { sample_tour }
import ./helpers { granary, porch_song, sheet_at }
import ./same_input { spots_in_outline_order }
import ./saving { read_tour, write_tour }
import ./verdict { has_changed_since }
import ./well_formed { is_well_formed }

test "a new song joins only the set that it was written for" {
  var tour = sample_tour()
  _ = add_song(edit tour, granary, "Encore", [banjo, 999])
  expect tour.set_of(tour.shows[1]).last()
    == Song { id: 100, title: "Encore", instruments: [banjo] }
  expect tour.shows.count(show => show.set_list.has(100)) == 1
}

test "a song is in a set at most once, and a deleted one is in none" {
  var tour = sample_tour()
  for _ in 0..2 { add_to_set(edit tour, granary, porch_song) }
  expect tour.shows[1].set_list.count(id => id == porch_song) == 1
  remove_song(edit tour, porch_song)
  add_to_set(edit tour, granary, porch_song)
  expect is_well_formed(tour) and not tour.shows.any(show => show.set_list.has(porch_song))
}

fn ahead_of(other: Id, song: Id) -> Move<Id> {
  place = Place { list: 0, index: 0 }
  Move { id: song, from: place, to: place, before: other }
}

test "a song is cut from one set, or moved in it, and a played set stays as it was" {
  var tour = sample_tour()
  for show in [tour.shows[0].id, granary] {
    cut_from_set(edit tour, show, 64)
    reorder_set(edit tour, show, ahead_of(62, 66))
  }

  var expected = sample_tour()
  expected.shows[1].set_list = [61, 66, 62, 65, 68]
  expect tour == expected
}

fn march(day: Int) -> time.Date { time.Date.of(2027, 3, day) else panic("it's a day in March") }

test "shows are kept in order of date, and a new one goes last on its day" {
  var tour = sample_tour()
  _ = add_show(edit tour, "Late show", march(12), Desk { size: 8, pairs_start_odd: false })
  rebook_show(edit tour, sample_tour().shows[1], "Matinee", march(12))
  rebook_show(edit tour, sample_tour().shows[4], "Warm-up", march(1))
  expect tour.shows.map(show => show.venue)[..4]
    == ["Warm-up", "Albion Hall", "Matinee", "Late show"]
  expect tour.shows[3].set_list == tour.shows[2].set_list
  expect tour.shows[3].desk == Desk { size: 8, pairs_start_odd: false }
}

test "a played show can't be changed until it's reopened" {
  var tour = sample_tour()
  mark_played(edit tour, granary)
  tour.change_show(granary, show => show.desk.size = 4)
  expect tour.shows[1].desk.size == 16
  reopen_show(edit tour, granary)
  tour.change_show(granary, show => show.desk.size = 4)
  mark_played(edit tour, granary)
  expect tour.shows[1].desk.size == 4 and tour.shows[1].played is none
}

test "a dead channel has to be one of the desk's, and is locked once the show is played" {
  var tour = sample_tour()
  for channel in [Int.min_value(), 0, 17, Int.max_value()] {
    expect set_dead_channel(edit tour, granary, "{channel}") == :off_desk(16)
  }

  expect tour == sample_tour()
  channel = each(1, 16)
  expect set_dead_channel(edit tour, granary, "{channel}") is none
  mark_played(edit tour, granary)
  expect set_dead_channel(edit tour, granary, "") == :locked
  expect tour.shows.filter_map(show => show.desk.dead_channel()) == [channel]
  expect not has_changed_since(tour, tour.shows[1])
}

type Edit =
  | add_show(time.Date)
  | rebook(time.Date)
  | remove_show
  | remove_played_show
  | play
  | reopen
  | resize(Desk)
  | dead(u8?)
  | keep_channels(Bool)
  | pin(u8)
  | unpin(u8)
  | add_song
  | remove_song
  | add_to_set
  | cut_from_set
  | reorder_set(u8)

// The numbers pick a show and a song by their ids, which may have gone.
test "no edits spoil a tour" (steps: List<(Edit, u8, u8)>) {
  var tour = sample_tour()
  booked = copy tour.shows
  inputs = spots_in_outline_order(sheet_at(tour, granary))
  for (step, a, b) in steps {
    (show, song) = (71 + Int(a) % 5, 61 + Int(b) % 8)
    match step {
      :add_show(date) => _ = add_show(edit tour, "Venue", date, Desk { size: 12 })
      :rebook(date) => rebook_show(edit tour, booked[a % 5], "Venue", date)
      :remove_show => remove_show(edit tour, show)
      :remove_played_show => remove_played_show(edit tour, show)
      :play => mark_played(edit tour, show)
      :reopen => reopen_show(edit tour, show)
      :resize(desk) => change_desk(edit tour, show, it => it = desk)
      :dead(channel) =>
        _ = set_dead_channel(edit tour, show, channel.map(it => "{it % 20}") else "")
      :keep_channels(is_on) => keep_channels(edit tour, show, is_on)
      :pin(channel) => {
        _ = pin_input(edit tour, show, Pick(inputs, b % inputs.size), "{channel % 20}")
      }
      :unpin(channel) => unpin(edit tour, show, channel % 20)
      :add_song => _ = add_song(edit tour, show, "Song", [Int(b)])
      :remove_song => remove_song(edit tour, song)
      :add_to_set => add_to_set(edit tour, show, song)
      :cut_from_set => cut_from_set(edit tour, show, song)
      :reorder_set(other) => reorder_set(edit tour, show, ahead_of(61 + Int(other) % 8, song))
    }
  }

  expect read_tour(write_tour(tour)) == tour
}
