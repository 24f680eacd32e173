import ./helpers { random_night, trio }
import ./patch { Desk }
import ./search { best_fold }

test "a branch is unfolded, folded, absorbed by a fallback above it, or resting" {
  needed: List<Id> = [1, 2, 4]
  found = standings(trio(), needed, best_fold(trio(), needed, Desk { size: 5 }))
  expect found[1].state == :unfolded and found[3].state == :folded(0)
  expect found[4].state == :absorbed(3) and found[5].state == :resting
  expect found[2].summed_pairs == 1 and found[0].summed_pairs == 0
  expect (found[0].cost.channels, found[0].full_channels, found[0].cost.sacrifice) == (5, 7, 9)
}

test "every branch has a standing, and an unfolded group's is its children's sum" (
  seed: u32,
  desk: u8,
) {
  (band, needed) = random_night(seed)
  found = standings(band, needed, best_fold(band, needed, Desk {
    size: 1 + desk % 12,
    dead: each(none, some(1)),
  }))

  for branch in band.branches() {
    standing = found[branch.id]
    if branch.is_group() and standing.state == :unfolded {
      expect standing.cost.channels == branch.children().sum(child => found[child.id].cost.channels)
      expect standing.cost.sacrifice
        == branch.children().sum(child => found[child.id].cost.sacrifice)
    }
  }
}
