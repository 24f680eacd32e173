// Puts the rules together: from an outline, a set list's instruments and a desk to a patched show.
import ./fold {
  Fold, Line, carries, is_fold_of, is_least_sacrifice, is_shortfall, lines_of,
  takes_fewest_channels,
}
import ./knapsack { total_channels }
import ./outline { Branch, Id, branches_of, is_within }
import ./patch { Channel, Desk, is_in_order, is_sound, patch, reach, times_patched, wastes_none }
import ./search { best_fold }

// The channels are the usual ones, on which the inputs would be if every channel worked.
pub type Outcome = fits(List<Channel>) | short(by: Int)

// If the show is short of channels, `fold` is the smallest that there is.
pub data Plan { fold: Fold, outcome: Outcome }

pub spec fn is_heard(band: Branch, channels: [Channel], instrument: Id) -> Bool {
  any channel in channels {
    channel is :single(line) | :left(line) and carries(band, line, instrument)
  }
}

pub fn plan(band: Branch, needed: [Id], desk: Desk) -> Plan {
  claim is_fold_of(band, needed, result.fold)

  // The desk is never exceeded, no pair is split, and no needed instrument goes unheard.
  claim if result.outcome is :fits(channels) {
    channels.size <= desk.size
      and (every at in 0..channels.size { is_sound(channels, at, desk) })
      and every id in needed {
        if is_within(band, id) { is_heard(band, channels, id) }
      }
  }

  // The channels carry the fold's lines and nothing else.
  claim if result.outcome is :fits(channels) {
    every line: Line {
      times_patched(channels, line) == lines_of(result.fold).count_of(line)
    }
  }

  // No channel goes to an input that picks up nothing in the set.
  claim every line in lines_of(result.fold) {
    any id in needed { carries(band, line, id) }
  }

  claim if result.outcome is :fits(channels) {
    every channel in channels {
      if channel is :single(line) | :left(line) | :right(line) {
        any id in needed { carries(band, line, id) }
      }
    }
  }

  // The channels follow the outline's order, and one is skipped only for a pair.
  claim if result.outcome is :fits(channels) {
    is_in_order(channels, lines_of(result.fold), desk) and wastes_none(channels, desk)
  }

  // The channels that the search counted are the ones that are taken.
  claim if result.outcome is :fits(channels) {
    channels.size - channels.count_of(:empty) == result.fold.total.channels
      and desk.fits(result.fold.total)
  }

  // If any fold fits then the show does, with the least sacrifice. Otherwise the shortfall is
  // exact, and is that of this fold.
  claim match result.outcome {
    :fits(_) => is_least_sacrifice(band, needed, desk, result.fold.total.sacrifice)
    :short(by) =>
      is_shortfall(band, needed, desk, by) and reach(desk, result.fold.total) == desk.size + by
  }

  // Of two folds with the same sacrifice, it takes the one with fewer channels.
  claim takes_fewest_channels(band, needed, result.fold.total)

  fold = best_fold(band, needed, desk)
  proof lines_are_of_use(band, needed, fold)
  missing = desk.size_for(fold.total) - desk.size
  if missing > 0 { return Plan { fold, outcome: :short(missing) } }

  proof lines_add_up(band, needed, fold)
  proof lines_cover(band, needed, fold)
  Plan { fold, outcome: :fits(patch(fold.lines(), desk)) }
}

// What holds of a fold's tree holds of its lines too. Each lemma is an induction on the outline.
proof fn lines_add_up(branch: Branch, needed: [Id], fold: Fold) {
  require is_fold_of(branch, needed, fold)
  claim total_channels(lines_of(fold)) == fold.total.channels

  if fold.shape is :open(parts) and branch.content is :group(children) {
    prove every i in 0..parts.size {
      total_channels(lines_of(parts[i])) == parts[i].total.channels
    } by {
      lines_add_up(children[i], needed, parts[i])
    }

    parts_add_up(parts)
  }
}

proof fn parts_add_up(parts: [Fold]) {
  require every part in parts { total_channels(lines_of(part)) == part.total.channels }
  claim total_channels(parts.flat_map(part => lines_of(part))) == total_channels(parts)

  if parts.size > 0 { parts_add_up(parts[..parts.size - 1]) }
}

spec fn covers(lines: [Line], branch: Branch, needed: [Id]) -> Bool {
  every id in needed {
    if is_within(branch, id) {
      any line in lines { carries(branch, line, id) }
    }
  }
}

proof fn lines_cover(branch: Branch, needed: [Id], fold: Fold) {
  require is_fold_of(branch, needed, fold)
  claim covers(lines_of(fold), branch, needed)

  if fold.shape is :open(parts) and branch.content is :group(children) {
    prove every i in 0..parts.size { covers(lines_of(parts[i]), children[i], needed) } by {
      lines_cover(children[i], needed, parts[i])
    }

    prove every i in 0..parts.size {
      covers(lines_of(parts[i]), children[i], needed)
        and covers(lines_of(fold), children[i], needed)
    }

    prove every child in children {
      every it in branches_of(child) { branches_of(branch).has(it) }
    }

    prove every child in children {
      every line: Line {
        every id: Id {
          if carries(child, line, id) { carries(branch, line, id) }
        }
      }
    }
  }
}

spec fn are_of_use(lines: [Line], branch: Branch, needed: [Id]) -> Bool {
  every line in lines {
    any id in needed { carries(branch, line, id) }
  }
}

proof fn lines_are_of_use(branch: Branch, needed: [Id], fold: Fold) {
  require is_fold_of(branch, needed, fold)
  claim are_of_use(lines_of(fold), branch, needed)

  if fold.shape is :open(parts) and branch.content is :group(children) {
    prove every i in 0..parts.size { are_of_use(lines_of(parts[i]), children[i], needed) } by {
      lines_are_of_use(children[i], needed, parts[i])
    }
  }
}
