// The text of saved tours that couldn't be read. It stays under the tour's own key until the next
// save, when the slot copies it to `copy_key`.
import storage
import ./store { tour_key }

const copy_key = "tour.unread"

// What was saved for each tour that couldn't be read, until that's discarded.
pub var texts = find_texts()
live other_tabs = storage.watch(tour_key, on.outside_change: look_again())

// Sees that the next save loses none of the texts, and brings their list up to date. Every save has
// to follow a call of this, as app.stet claims.
internal fn keep_safe() {
  if store.is_unreadable { make_room() }
  @texts = find_texts()
}

fn look_again() {
  store.read_again()
  keep_safe()
}

fn find_texts() -> List<Text> {
  holders = keys().filter(key => store.is_unreadable or key != tour_key)
  Set.of(holders.filter_map(key => Storage.get(:local, key))).keys()
}

// The slot would write over an earlier copy, so this moves that to a key of its own.
fn make_room() {
  earlier = Storage.get(:local, copy_key) else return
  if earlier == Storage.get(:local, tour_key) { return }

  var number = 1
  while Storage.get(:local, "{copy_key}.{number}") is not none { number += 1 }
  if Storage.set(:local, "{copy_key}.{number}", earlier) { _ = Storage.set(:local, copy_key, none) }
}

pub fn discard(text: Str) {
  look_again()
  shown = copy store.tour
  erase(text)

  // The text may have been in the way of saving the tour that's on the page.
  if store.is_unsaved { store.save(shown) }
  look_again()
}

// It goes by the text, since another tab may have moved that, and saved a good tour in its place.
pub fn erase(text: Str) {
  for key in keys() {
    if Storage.get(:local, key) == text { _ = Storage.set(:local, key, none) }
  }
}

fn keys() -> List<Text> {
  Storage.keys(:local).filter(key => key == tour_key or key.starts_with(copy_key))
}
