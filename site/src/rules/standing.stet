// How each branch of the outline fares in a fold, for the outline to show.
import ./fold { Fold }
import ./knapsack { Cost }
import ./outline { Branch, Id }
import ./search { full_fold }

pub type State =
  | resting  // No song in the set uses it.
  | unfolded
  | folded(fallback: Size)
  | absorbed(by: Id)  // A fallback further up has taken its place.

// `full_channels` is what the branch would take tonight if nothing were given up.
pub data Standing { state: State, cost: Cost, full_channels: Int, summed_pairs: Int }

pub fn standings(band: Branch, needed: [Id], fold: Fold) -> Map<Id, Standing> {
  var found = Map<Id, Standing>()
  add_standings(edit found, band, full_fold(band, needed), fold)
  found
}

fn add_standings(edit found: Map<Id, Standing>, branch: Branch, full: Fold, fold: Fold) {
  state: State = match fold.shape {
    _ if full.total.channels == 0 => :resting
    :fallback(index, _) => :folded(index)
    else => :unfolded
  }

  summed_pairs = if fold.shape is :open(_) { 0 } else { fold.lines().count(line => line.is_summed) }
  found[branch.id] = Standing {
    state,
    cost: fold.total,
    full_channels: full.total.channels,
    summed_pairs,
  }

  :open(full_parts) = full.shape else return
  for index, child in branch.children() {
    if fold.shape is :open(parts) {
      add_standings(edit found, child, full_parts[index], parts[index])
    } else {
      add_absorbed(edit found, full_parts[index], branch.id)
    }
  }
}

fn add_absorbed(edit found: Map<Id, Standing>, full: Fold, by: Id) {
  found[full.branch] = Standing {
    state: if full.total.channels == 0 { :resting } else { :absorbed(by) },
    cost: Cost { channels: 0, sacrifice: 0 },
    full_channels: full.total.channels,
    summed_pairs: 0,
  }

  :open(parts) = full.shape else return
  for part in parts { add_absorbed(edit found, part, by) }
}
