data Dish { channels: Int, sacrifice: Int }

Dish is Priced {
  fn cost(self) -> Cost {
    Cost { channels: @channels, sacrifice: @sacrifice, has_single: @channels % 2 == 1 }
  }
}

fn dish(channels: Int, sacrifice: Int) -> Dish { Dish { channels, sacrifice } }

fn costs(menus: [List<Dish>]) -> List<(Int, Int)> {
  best_bundles(menus).map(it => (it.cost.channels, it.cost.sacrifice)).sorted()
}

test "of two bundles that take four channels, the one with less sacrifice is kept" {
  menus: List<List<Dish>> = [[dish(3, 0), dish(1, 5)], [dish(3, 0), dish(1, 4)]]
  expect costs(menus) == [(2, 9), (4, 4), (6, 0)]
}

test "a bundle with a single input is kept too, after a better one that has only pairs" {
  menus: List<List<Dish>> = [[dish(3, 1), dish(2, 0)], [dish(1, 1), dish(2, 0)]]
  expect best_bundles(menus).map(it => it.cost).filter(it => it.channels == 4)
    == [Cost { channels: 4, sacrifice: 0 }, Cost { channels: 4, sacrifice: 2, has_single: true }]
}

test "no menus cost nothing, and an empty menu leaves no bundle" {
  expect costs([]) == [(0, 0)]
  expect costs([[dish(1, 0)], []]).is_empty()
}
