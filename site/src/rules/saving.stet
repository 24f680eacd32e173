// Reads a tour from the browser's storage or from a file, either of which may hold anything.
import json
import ./outline { Id, max_levels }
import ./tour { Show, Tour }

pub fn read_tour(text: Str) -> Tour? {
  tour = try json.try_decode<Tour>(text)
  if is_well_formed(tour) { tour } else { none }
}

pub fn write_tour(tour: Tour) -> Text {
  json.encode_deep(tour) catch _ { panic("an outline has only a few levels") }
}

// What the page relies on, beyond what the types say. Every edit keeps it true.
pub fn is_well_formed(tour: Tour) -> Bool {
  ids = tour.band.branches().map(it => it.id)
    + tour.songs.map(it => it.id)
    + tour.shows.map(it => it.id)
  tour.band.is_group()
    and tour.band.levels() <= max_levels
    and are_distinct(ids)
    and ids.all(id => id < tour.next_id)
    and tour.songs.all(song => song.instruments.all(id => tour.band.has_instrument(id)))
    and tour.shows.all(show => is_well_formed_show(tour, show))
    and tour.shows == tour.shows.sorted_by(show => show.date)
}

fn is_well_formed_show(tour: Tour, show: Show) -> Bool {
  are_distinct(show.set_list)
    and tour.set_of(show).size == show.set_list.size
    and (show.played?.feeds.size else 0) <= show.desk.size
}

fn are_distinct(ids: [Id]) -> Bool { Set.of(ids).size == ids.size }
