// The tour as it's saved in the browser, where other tabs may be saving it too.
import storage
import ../rules/saving { read_tour, write_tour }
import ../rules/tour { Tour }
import ../rules/well_formed { change_checked }
import ../sample/sample { sample_tour }
import ./history

internal const tour_key = "tour"
pub const first_tour = sample_tour()

// Undoing our own steps after another tab has saved would erase that tab's work.
live slot = storage.slot(
  tour_key,
  first_tour,
  from_text: read_tour,
  to_text: write_tour,
  shows_notice: false,
  on.outside_change: history.forget(),
)

internal live tour = @slot.value
internal live is_unreadable = @slot.is_unreadable
pub live is_unsaved = @slot.has_failed

// Takes in any tour that another tab has saved without our having heard yet. Every save has to
// follow a call of this, as app.stet claims.
internal fn read_again() { @slot.read_again() }

internal fn change<R: Owned>(make_change: pure fn(edit Tour) -> R) -> R {
  @slot.change(it => change_checked(edit it, make_change)) catch _ {
    panic("an edit keeps the tour well formed")
  }
}

// Saves a whole tour in place of the one on the page.
//
// Once a save has failed, the slot keeps our unsaved tour and stops taking in other tabs'. Its
// `set` would then erase what one of them had saved, but its `change` goes on failing if storage
// has changed meanwhile, which is what we want. The exception is a storage that has no tour left,
// as after an unread one is discarded. `change` fails there too, though there's nothing to protect.
internal fn save(whole: Tour) {
  if Storage.get(:local, tour_key) is none {
    @slot.set(whole)
  } else {
    @slot.change(it => it = copy whole)
  }
}
