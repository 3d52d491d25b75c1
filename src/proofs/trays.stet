part of trays

pub spec fn is_rarest_first(items: [Item]) -> Bool {
  every i in 1..items.size { items[i - 1].instrument > items[i].instrument }
}

// An instrument that `a` lacks has no effect on its surplus over `b`.
proof fn first_is_absent(a: [Item], b: [Item]) {
  require b.size > 0, every item in a { item.instrument < b[0].instrument }
  claim quantity_of(a, b[0].instrument) == 0
  claim surplus(a, b) == surplus(a, b[1..])
}

// The distance can be worked out by taking off the rarest instrument, as a merge does.
pub proof fn distance_step(a: [Item], b: [Item]) {
  require is_rarest_first(a), is_rarest_first(b), a.size > 0, b.size > 0
  claim distance(a, b)
    == if a[0].instrument > b[0].instrument {
      a[0].quantity + distance(a[1..], b)
    } else if a[0].instrument < b[0].instrument {
      b[0].quantity + distance(a, b[1..])
    } else {
      (a[0].quantity - b[0].quantity).abs() + distance(a[1..], b[1..])
    }

  if a[0].instrument > b[0].instrument {
    first_is_absent(b, a)
  } else if a[0].instrument < b[0].instrument {
    first_is_absent(a, b)
  } else {
    first_is_absent(a[1..], b)
    first_is_absent(b[1..], a)
  }
}

// Changes that produce a recipe only involve its instruments and the bench's.
pub proof fn changes_are_within(bench: Tray, steps: Changes, recipe: Tray, count: Int) {
  require produces(bench, steps, recipe),
    is_within(bench.items, count),
    is_within(recipe.items, count)
  claim is_within(steps.remove, count) and is_within(steps.add, count)
}
