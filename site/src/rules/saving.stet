// Writes a tour as text, and reads one back. The text is from the browser's storage or from a file,
// either of which may hold anything.
import json
import ./old_lists { fill_in_old_lists }
import ./tour { Tour }
import ./well_formed { holds_together, is_well_formed }

pub fn read_tour(text: Str) -> Tour? {
  claim if result is some(tour) { holds_together(tour) }

  var tour = try json.try_decode<Tour>(text)
  if not is_well_formed(tour) { return none }
  fill_in_old_lists(edit tour)
  tour
}

pub fn write_tour(tour: Tour) -> Text {
  json.encode_deep(tour) catch _ { panic("an outline has only a few levels") }
}
