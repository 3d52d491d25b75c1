import ./piles { Pile, plain_differences, tray_of }

test "duplicates count separately, and a swap is two differences" {
  expect changes(tray_of([1]), tray_of([1, 1, 1])).differences() == 2
  expect changes(tray_of([1, 2]), tray_of([1, 3])).differences() == 2
  expect changes(tray_of([2, 1, 2]), tray_of([1, 2, 2])) == Changes {}
  expect changes(tray_of([]), tray_of([4, 4]))
    == Changes { add: [Item { instrument: 4, quantity: 2 }] }
}

test "the changes make the recipe, and move no more pieces than they must" (
  bench: Pile,
  recipe: Pile,
) {
  needed = changes(tray_of(bench), tray_of(recipe))
  var pile = copy bench
  for item in needed.remove {
    for _ in 0..item.quantity {
      _ = pile.remove(pile.find(item.instrument) else panic("it isn't on the bench"))
    }
  }

  for item in needed.add { pile.grow_by(item.quantity, item.instrument) }

  expect pile.sorted() == recipe.sorted()
  expect needed.differences() == plain_differences(bench, recipe)
}
