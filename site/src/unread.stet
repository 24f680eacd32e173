// The text of saved tours that couldn't be read. It stays under the tour's own key until the next
// save, when the slot copies it to `copy_key`.
pub const tour_key = "tour"
const copy_key = "tour.unread"

// `has_tour_key` is whether what's under the tour's own key is such a text.
pub fn find_texts(has_tour_key: Bool) -> List<Text> {
  holders = keys().filter(key => has_tour_key or key != tour_key)
  Set.of(holders.filter_map(key => Storage.get(:local, key))).keys()
}

// The slot would write over an earlier copy, so this moves that to a key of its own.
pub fn make_room() {
  earlier = Storage.get(:local, copy_key) else return
  if earlier == Storage.get(:local, tour_key) { return }

  var number = 1
  while Storage.get(:local, "{copy_key}.{number}") is not none { number += 1 }
  if Storage.set(:local, "{copy_key}.{number}", earlier) { _ = Storage.set(:local, copy_key, none) }
}

// It goes by the text, since another tab may have moved that, and saved a good tour in its place.
pub fn erase(text: Str) {
  for key in keys() {
    if Storage.get(:local, key) == text { _ = Storage.set(:local, key, none) }
  }
}

fn keys() -> List<Text> {
  Storage.keys(:local).filter(key => key == tour_key or key.starts_with(copy_key))
}
