// The tour, which is saved in the browser, and the parts of it that are on the page. Other files
// change it only by the functions here, so every change can be undone.
import storage
import extra/undo { History }
import widgets/toasts
import ./rules/looking_back { latest_sheet }
import ./rules/outline { Branch, Id }
import ./rules/outline_edits
import ./rules/patch { Desk }
import ./rules/pin_status { statuses }
import ./rules/saving { read_tour, write_tour }
import ./rules/show_plan { plan_for }
import ./rules/standing
import ./rules/tour { Show, Tour, max_next_id, needed_by }
import ./rules/tour_edits
import ./rules/verdict { verdict_after }
import ./rules/well_formed { change_checked }
import ./sample/sample { sample_tour }
import ./unread

// A tour and the place that was on the page, so that Undo goes back to where the change was made.
data Version { tour: Tour, show: Id, branch: Id }

pub const first_tour = sample_tour()
const most_undo_steps = 200

var history = History<Version>(max_steps: most_undo_steps)
var chosen_show: Id? = none
var chosen_branch: Id? = none

// Names the field or slider that's in use, whose changes are undone together.
var burst: Text? = none

// Undoing our own steps after another tab has saved would erase that tab's work.
live store = storage.slot(
  unread.tour_key,
  first_tour,
  from_text: read_tour,
  to_text: write_tour,
  shows_notice: false,
  on.outside_change: forget_history(),
)

// What was saved for each tour that couldn't be read, until that's discarded.
pub var unread_texts = unread.find_texts(@store.is_unreadable)
live other_tabs = storage.watch(unread.tour_key, on.outside_change: read_again())

pub live tour = @store.value
pub live is_unsaved = @store.has_failed
pub live can_undo = @history.can_undo()
pub live can_redo = @history.can_redo()

pub live band = @tour.band
live songs = @tour.songs
pub live show = @tour.shows.first_where(it => it.id == @chosen_show) else @tour.next_show()
pub live needed = needed_by(@songs, @show.set_list)

// The earlier shows are kept apart, so that a change to this one doesn't plan them all again.
live earlier_shows: List<Show> = @tour.shows_before(@show.id)
pub live previous = latest_sheet(@band, @songs, @earlier_shows)

pub live verdict = verdict_after(@tour, @show, @previous?.1)
pub live pins = statuses(@band, @show.pins, @show.desk, @verdict.sheet())
pub live standings = standing.standings(@band, @needed, plan_for(@band, @songs, @show).fold)

// The branch that's being edited. Until one is chosen, it's the first instrument.
pub live branch: Branch =
  @band.find(@chosen_branch else @band.instruments().first()?.id else @band.id) else @band

pub fn choose_show(id: Id) { @chosen_show = id }
pub fn choose_branch(id: Id) { @chosen_branch = id }

// Makes one step that can be undone. Changes that come close together `in_burst` of the same name,
// as the keys of a word do, share a step.
pub fn change<R: Owned>(make_change: pure fn(edit Tour) -> R, in_burst: Str? = none) -> R {
  before = this_version()
  stay_at(before)
  outcome = @store.change(it => change_checked(edit it, make_change)) catch _ {
    panic("an edit keeps the tour well formed")
  }

  if @tour == before.tour { return outcome }

  name = in_burst.map(it => "{it} {before.show} {before.branch}")
  if name is none or name != @burst { @history.record(before) }
  @burst = name
  end_burst_soon()
  outcome
}

// Makes a change that adds a branch, a song or a show, and returns its id if it was added.
pub fn add(make_change: pure fn(edit Tour) -> Id?) -> Id? {
  added = change(make_change)
  if added is none and @tour.next_id == max_next_id {
    toasts.show("This tour has run out of ids, so nothing more can be added to it.", kind: :error)
  }

  added
}

pub fn change_desk(make_change: pure fn(edit Desk), in_burst: Str? = none) {
  id = @show.id
  change(it => tour_edits.change_desk(edit it, id, make_change), in_burst: in_burst)
}

pub fn change_branch(make_change: pure fn(edit Branch), in_burst: Str? = none) {
  id = @branch.id
  change(it => outline_edits.change_branch(edit it, id, make_change), in_burst: in_burst)
}

pub fn replace_tour(replacement: Tour) {
  change(it => it = copy replacement)
  (@chosen_show, @chosen_branch) = (none, none)
}

pub fn undo() {
  var version = this_version()
  if @history.undo(edit version) { restore(version) }
}

pub fn redo() {
  var version = this_version()
  if @history.redo(edit version) { restore(version) }
}

pub fn discard_unread(text: Str) {
  shown = latest_tour()
  unread.erase(text)

  // The text may have been in the way of saving the tour that's on the page.
  if @store.has_failed { save(shown) }
  read_again()
}

// Another tab may have saved without our having heard yet, so the tour is read afresh.
pub fn latest_tour() -> Tour {
  read_again()
  @tour
}

// Every save follows a call of this.
fn read_again() {
  @store.read_again()
  if @store.is_unreadable { unread.make_room() }
  @unread_texts = unread.find_texts(@store.is_unreadable)
}

fn this_version() -> Version {
  (show_id, branch_id) = (@show.id, @branch.id)
  Version { tour: latest_tour(), show: show_id, branch: branch_id }
}

fn stay_at(version: Version) {
  (@chosen_show, @chosen_branch) = (version.show, version.branch)
}

fn restore(version: Version) {
  save(version.tour)
  stay_at(version)
  @burst = none
}

// After a failed save we don't hear of another tab's, which `set` would erase. `change` fails
// instead, but it does so even if what was saved has only been removed.
fn save(whole: Tour) {
  if Storage.get(:local, unread.tour_key) is none { return @store.set(whole) }
  @store.change(it => it = copy whole)
}

fn forget_history() {
  @history.clear()
  @burst = none
}

action end_burst_soon() {
  restart if running

  await sleep(1500ms)
  @burst = none
}
