// What Undo and Redo can go back to. It lasts until the page is reloaded, or another tab saves.
import extra/undo { History }
import ../rules/outline { Id }
import ../rules/tour { Tour }

// A tour and the place that was on the page, so that Undo goes back to where the change was made.
internal data Version { tour: Tour, show: Id, branch: Id }

const most_steps = 200

var steps = History<Version>(max_steps: most_steps)

// Names the field or slider that's in use, whose changes are undone together.
var burst: Text? = none

pub live can_undo = @steps.can_undo()
pub live can_redo = @steps.can_redo()

// Changes that come close together `in_burst` of the same name, as the keys of a word do, share a
// step.
internal fn record(take before: Version, in_burst: Str?) {
  name = in_burst.map(it => "{it} {before.show} {before.branch}")
  if name is none or name != @burst { @steps.record(before) }
  @burst = name
  end_burst_soon()
}

// Each of these swaps the page's version for the next one that way, and is false if there's none.
internal fn step_back(edit version: Version) -> Bool {
  if not @steps.undo(edit version) { return false }
  @burst = none
  true
}

internal fn step_forward(edit version: Version) -> Bool {
  if not @steps.redo(edit version) { return false }
  @burst = none
  true
}

internal fn forget() {
  @steps.clear()
  @burst = none
}

action end_burst_soon() {
  restart if running

  await sleep(1500ms)
  @burst = none
}
