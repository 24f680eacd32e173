data Dish { channels: Int, sacrifice: Int }

Dish is Priced {
  fn cost(self) -> Cost { Cost { channels: @channels, sacrifice: @sacrifice } }
}

fn dish(channels: Int, sacrifice: Int) -> Dish { Dish { channels, sacrifice } }

fn costs(menus: [List<Dish>]) -> List<(Int, Int)> {
  best_bundles(menus).map(it => (it.cost.channels, it.cost.sacrifice)).sorted()
}

test "of two bundles that take four channels, the one with less sacrifice is kept" {
  menus: List<List<Dish>> = [[dish(3, 0), dish(1, 5)], [dish(3, 0), dish(1, 4)]]
  expect costs(menus) == [(2, 9), (4, 4), (6, 0)]
}

test "no menus cost nothing, and an empty menu leaves no bundle" {
  expect costs([]) == [(0, 0)]
  expect costs([[dish(1, 0)], []]).is_empty()
}
