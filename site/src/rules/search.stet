// Finds the least painful way to fold an outline.
import ./fold { Fold, Line, adds_up, is_fold_of, is_of_use, is_patch_of, misses_nothing }
import ./knapsack { Bundle, Cost, best_bundles, can_match, can_match_total, can_match_each }
import ./outline { Branch, Id, Input }
import ./patch { Desk, reach }

// Returns the fold with the least sacrifice that fits the desk, and of those the one with the
// fewest channels. If none fits, it returns one that comes as close as any can.
pub fn best_fold(band: Branch, needed: [Id], desk: Desk) -> Fold {
  claim is_fold_of(band, needed, result)
  claim every rival: Fold {
    if is_fold_of(band, needed, rival) {
      (ours, theirs) = (result.total, rival.total)
      if desk.fits(theirs) {
        desk.fits(ours)
          and ours.sacrifice <= theirs.sacrifice
          and (ours.sacrifice < theirs.sacrifice or ours.channels <= theirs.channels)
      } else {
        reach(desk, ours) <= reach(desk, theirs)
          and (ours.sacrifice != theirs.sacrifice or ours.channels <= theirs.channels)
      }
    }
  }

  folds(band, needed).min_by(it => rank(it.total, desk)) else panic("there's always a fold")
}

// All the folds that fit tie on the first part, and so go by their sacrifice.
fn rank(cost: Cost, desk: Desk) -> (Int, Int, Int) {
  (max(desk.size_for(cost), desk.size), cost.sacrifice, cost.channels)
}

// Returns the fold that gives up nothing.
pub fn full_fold(band: Branch, needed: [Id]) -> Fold {
  folds(band, needed).min_by(it => it.total.sacrifice) else panic("there's always a fold")
}

// Returns enough folds of the branch to match any other.
pub fn folds(branch: Branch, needed: [Id]) -> List<Fold> {
  claim result.size > 0
  claim every it in result { is_fold_of(branch, needed, it) }
  claim every rival: Fold {
    if is_fold_of(branch, needed, rival) { can_match(result, rival) }
  }

  unfolded = match branch.content {
    :group(children) => open_folds(branch, children, needed)
    :instrument(inputs) => full_folds(branch, inputs, needed)
  }

  unfolded + fallback_folds(branch, needed)
}

fn open_folds(branch: Branch, children: [Branch], needed: [Id]) -> List<Fold> {
  proved require branch.content is :group(it) and it == children
  claim result.size > 0
  claim every it in result { is_fold_of(branch, needed, it) }
  claim every rival: Fold {
    if rival.shape is :open(_) and is_fold_of(branch, needed, rival) { can_match(result, rival) }
  }

  var menus = List<List<Fold>>()
  for child in children { menus.push(folds(child, needed)) }
  best_bundles(menus)
    .map(it => Fold { branch: branch.id, shape: :open(Frozen.of(it.items)), total: it.cost })
}

fn full_folds(branch: Branch, inputs: [Input], needed: [Id]) -> List<Fold> {
  proved require branch.content is :instrument(it) and it == inputs
  claim result.size > 0
  claim every it in result { is_fold_of(branch, needed, it) }
  claim every rival: Fold {
    if rival.shape is :full(_) and is_fold_of(branch, needed, rival) { can_match(result, rival) }
  }

  patches(branch, needed, inputs)
    .map(it => Fold { branch: branch.id, shape: :full(it.items), total: it.cost })
}

fn fallback_folds(branch: Branch, needed: [Id]) -> List<Fold> {
  claim every it in result { is_fold_of(branch, needed, it) }
  claim every rival: Fold {
    if rival.shape is :fallback(_, _) and is_fold_of(branch, needed, rival) {
      can_match(result, rival)
    }
  }

  var found = List<Fold>()
  for index, fallback in branch.fallbacks {
    invariant every rival: Fold {
      if rival.shape is :fallback(at, _) and at < index and is_fold_of(branch, needed, rival) {
        can_match(found, rival)
      }
    }

    found += patches(branch, needed, fallback.inputs).map(it => Fold {
      branch: branch.id,
      shape: :fallback(index, it.items),
      total: Cost { ..it.cost, sacrifice: it.cost.sacrifice + fallback.sacrifice },
    })
  }

  found
}

// Returns the best ways to plug in one setup, of which there are none if it misses an instrument.
fn patches(branch: Branch, needed: [Id], inputs: [Input]) -> List<Bundle<Line>> {
  claim if misses_nothing(branch, needed, inputs) { result.size > 0 }
  claim every it in result {
    is_patch_of(branch, needed, inputs, it.items) and adds_up(it.cost, it.items, 0)
  }

  claim every rival: List<Line> {
    if is_patch_of(branch, needed, inputs, rival) { can_match_total(result, rival) }
  }

  if not missed_by(branch, needed, inputs).is_empty() { return [] }
  menus = inputs_of_use(branch, needed, inputs).map(input => widths(branch.id, input))
  prove every rival: List<Line> {
    if is_patch_of(branch, needed, inputs, rival) { can_match_each(menus, rival) }
  } by {
    prove every i in 0..menus.size { menus[i].has(rival[i]) }
  }

  best_bundles(menus)
}

// Returns the needed instruments of the branch that none of these inputs picks up.
pub fn missed_by(branch: Branch, needed: [Id], inputs: [Input]) -> List<Id> {
  claim result.is_empty() == misses_nothing(branch, needed, inputs)

  needed.filter(
    id => branch.has_instrument(id) and not inputs.any(it => it.picks_up(branch.id, id))
  )
}

fn inputs_of_use(branch: Branch, needed: [Id], inputs: [Input]) -> List<Input> {
  claim result == inputs.filter(input => is_of_use(branch, needed, input))

  inputs.filter(
    input => needed.any(id => input.picks_up(branch.id, id) and branch.has_instrument(id))
  )
}

// Returns the input as it is, and summed to mono if it may be.
fn widths(owner: Id, input: Input) -> List<Line> {
  claim result.size > 0
  claim every line: Line {
    result.has(line) == (line.owner == owner and line.input == input)
  }

  whole = Line { owner, input }
  if input.signal is :stereo(_) { [whole, Line { owner, input, is_summed: true }] } else { [whole] }
}
