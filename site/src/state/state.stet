// The tour, and which show and branch of it are on the page. Views change it only by the functions
// here, so every change is saved and can be undone.
import widgets/toasts
import ../rules/outline { Branch, Id }
import ../rules/outline_edits
import ../rules/patch { Desk }
import ../rules/tour { Tour, max_next_id }
import ../rules/tour_edits
import ./history { Version }
import ./store
import ./unread

var chosen_show: Id? = none
var chosen_branch: Id? = none

pub live tour = store.tour
pub live band = @tour.band
pub live show = @tour.shows.first_where(it => it.id == @chosen_show) else @tour.next_show()

// The branch that's being edited. Until one is chosen, it's the first instrument.
pub live branch: Branch =
  @band.find(@chosen_branch else @band.instruments().first()?.id else @band.id) else @band

pub fn choose_show(id: Id) { @chosen_show = id }
pub fn choose_branch(id: Id) { @chosen_branch = id }

// Makes one step that can be undone, or adds to the last if both are `in_burst` of one name.
pub fn change<R: Owned>(make_change: pure fn(edit Tour) -> R, in_burst: Str? = none) -> R {
  before = catch_up_with_storage()
  stay_at(before)
  outcome = store.change(make_change)
  if @tour != before.tour { history.record(before, in_burst) }
  outcome
}

// Makes a change that adds a branch, a song or a show, and returns its id if it was added.
pub fn add(make_change: pure fn(edit Tour) -> Id?) -> Id? {
  added = change(make_change)
  if added is none and @tour.next_id == max_next_id {
    toasts.show("This tour has run out of ids, so nothing more can be added to it.", kind: :error)
  }

  added
}

pub fn change_desk(make_change: pure fn(edit Desk), in_burst: Str? = none) {
  id = @show.id
  change(it => tour_edits.change_desk(edit it, id, make_change), in_burst: in_burst)
}

pub fn change_branch(make_change: pure fn(edit Branch), in_burst: Str? = none) {
  id = @branch.id
  change(it => outline_edits.change_branch(edit it, id, make_change), in_burst: in_burst)
}

pub fn replace_tour(replacement: Tour) {
  change(it => it = copy replacement)
  (@chosen_show, @chosen_branch) = (none, none)
}

pub fn undo() {
  var version = catch_up_with_storage()
  if history.step_back(edit version) { restore(version) }
}

pub fn redo() {
  var version = catch_up_with_storage()
  if history.step_forward(edit version) { restore(version) }
}

// Another tab may have saved without our having heard yet. A save that didn't begin with this could
// undo that tab's work, or write over a tour that can't be read.
pub fn read_again() {
  store.read_again()
  unread.keep_safe()
}

// Does that, and returns the tour with the place that was on the page. The place is noted first,
// since another tab's tour may move the page on to its next show.
fn catch_up_with_storage() -> Version {
  (show_id, branch_id) = (@show.id, @branch.id)
  read_again()
  Version { tour: @tour, show: show_id, branch: branch_id }
}

fn stay_at(version: Version) {
  (@chosen_show, @chosen_branch) = (version.show, version.branch)
}

fn restore(version: Version) {
  store.save(version.tour)
  stay_at(version)
}
