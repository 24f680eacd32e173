// What it means to fold an outline. The spec functions here say which folds are allowed and what
// each one costs, and ./search is proved against them.
import ./knapsack { Cost, Priced, any_single, total_channels, total_sacrifice }
import ./outline { Branch, Id, Input, branches_of, is_within }
import ./patch { Desk, reach }

// An input that's plugged in tonight. A stereo pair is a single line, so it's summed as a whole.
pub data Line { owner: Id, input: Input, is_summed: Bool = false }
  where not is_summed or input.signal is :stereo(_)

pub fn Line.is_pair(self) -> Bool { @input.signal is not :mono and not @is_summed }

pub Line is Priced {
  fn cost(self) -> Cost {
    claim result.channels == if @is_pair() { 2 } else { 1 }
    claim result.has_single == not @is_pair()
    claim (result.sacrifice > 0) == @is_summed
    claim if @is_summed {
      @input.signal is :stereo(in_mono) and result.sacrifice == in_mono
    }

    match @input.signal {
      :mono => Cost { channels: 1, sacrifice: 0, has_single: true }
      :stereo(in_mono) if @is_summed => Cost { channels: 1, sacrifice: in_mono, has_single: true }
      else => Cost { channels: 2, sacrifice: 0 }
    }
  }
}

// A group's parts are frozen, since the search copies each fold many times.
pub type Shape =
  | open(Frozen<List<Fold>>)  // A group whose children are each folded in their own way.
  | full(List<Line>)          // An instrument with its own inputs.
  | fallback(index: Size, lines: List<Line>)

// How one branch is set up tonight, and what that costs in all.
pub data Fold { branch: Id, shape: Shape, total: Cost }

pub Fold is Priced {
  fn cost(self) -> Cost { @total }
}

// `needed` is the instruments that the set list uses.
pub spec fn is_fold_of(branch: Branch, needed: [Id], fold: Fold) -> Bool {
  fold.branch == branch.id and match fold.shape {
    :open(parts) => branch.content is :group(children)
      and parts.size == children.size
      and (every i in 0..children.size { is_fold_of(children[i], needed, parts[i]) })
      and adds_up(fold.total, parts, 0)
    :full(lines) => branch.content is :instrument(inputs)
      and is_patch_of(branch, needed, inputs, lines)
      and adds_up(fold.total, lines, 0)
    :fallback(index, lines) => branch.fallbacks.get(index) is some(fallback)
      and is_patch_of(branch, needed, fallback.inputs, lines)
      and adds_up(fold.total, lines, fallback.sacrifice)
  }
}

pub spec fn adds_up<T: Priced>(total: Cost, items: [T], sacrifice: Int) -> Bool {
  total.channels == total_channels(items)
    and total.sacrifice == sacrifice + total_sacrifice(items)
    and total.has_single == any_single(items)
}

// The setup misses nothing that's needed, and the lines are just those of its inputs that are of
// use.
pub spec fn is_patch_of(branch: Branch, needed: [Id], inputs: [Input], lines: [Line]) -> Bool {
  used = inputs.filter(input => is_of_use(branch, needed, input))
  misses_nothing(branch, needed, inputs)
    and lines.size == used.size
    and every i in 0..used.size { lines[i].owner == branch.id and lines[i].input == used[i] }
}

pub spec fn misses_nothing(branch: Branch, needed: [Id], inputs: [Input]) -> Bool {
  every id in needed {
    if is_within(branch, id) {
      any input in inputs { input.picks_up(branch.id, id) }
    }
  }
}

pub spec fn is_of_use(branch: Branch, needed: [Id], input: Input) -> Bool {
  any id in needed { is_within(branch, id) and input.picks_up(branch.id, id) }
}

// The line has the instrument's sound. A shared input may still be marked with an instrument that
// has been moved out of its group, and that doesn't count.
pub spec fn carries(band: Branch, line: Line, instrument: Id) -> Bool {
  line.input.picks_up(line.owner, instrument)
    and any owner in branches_of(band) { owner.id == line.owner and is_within(owner, instrument) }
}

// Some fold fits the desk with this sacrifice, and none fits with less.
pub spec fn is_least_sacrifice(band: Branch, needed: [Id], desk: Desk, sacrifice: Int) -> Bool {
  (any fold: Fold {
    is_fold_of(band, needed, fold) and desk.fits(fold.total) and fold.total.sacrifice == sacrifice
  })
    and every rival: Fold {
      if is_fold_of(band, needed, rival) and desk.fits(rival.total) {
        sacrifice <= rival.total.sacrifice
      }
    }
}

pub spec fn takes_fewest_channels(band: Branch, needed: [Id], total: Cost) -> Bool {
  every rival: Fold {
    if is_fold_of(band, needed, rival) and rival.total.sacrifice == total.sacrifice {
      total.channels <= rival.total.channels
    }
  }
}

// No fold fits the desk. That many more channels would do, and no fewer.
pub spec fn is_shortfall(band: Branch, needed: [Id], desk: Desk, by: Int) -> Bool {
  by > 0
    and (any fold: Fold {
      is_fold_of(band, needed, fold) and reach(desk, fold.total) == desk.size + by
    })
    and every rival: Fold {
      if is_fold_of(band, needed, rival) { reach(desk, rival.total) >= desk.size + by }
    }
}

pub spec fn lines_of(fold: Fold) -> [Line] {
  match fold.shape {
    :open(parts) => parts.flat_map(part => lines_of(part))
    :full(lines) | :fallback(_, lines) => lines
  }
}

// Returns all that's plugged in, in the outline's order.
pub fn Fold.lines(self) -> List<Line> {
  claim result == lines_of(self)

  match @shape {
    :open(parts) => parts.flat_map(part => part.lines())
    :full(lines) | :fallback(_, lines) => lines
  }
}
