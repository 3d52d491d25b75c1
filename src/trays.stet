// What a tray holds, and the changes that turn one tray into another.
part proofs/trays

// Instruments are numbered by rarity: the commonest is 1, and a rarer one has a higher number.
pub type Instrument = Size where it >= 1

pub const max_quantity = 0xffff_ffff
pub type Quantity = Int where 1 <= it <= max_quantity

// Some pieces of one instrument.
pub data Item { instrument: Instrument, quantity: Quantity }

// A recipe, or what's on the bench. It has one item for each instrument, from rarest to commonest.
pub data Tray { items: List<Item> }
  where every i in 1..items.size { items[i - 1].instrument > items[i].instrument }

pub data Changes { remove: List<Item> = [], add: List<Item> = [] }

pub spec fn pieces(items: [Item]) -> Int { items.sum(item => item.quantity) }

pub spec fn quantity_of(items: [Item], instrument: Int) -> Int {
  items.sum(item => if item.instrument == instrument { item.quantity } else { 0 })
}

pub spec fn is_within(items: [Item], instrument_count: Int) -> Bool {
  every item in items { item.instrument <= instrument_count }
}

// How many of a's pieces have no partner in b.
pub spec fn surplus(a: [Item], b: [Item]) -> Int {
  a.sum(item => max(item.quantity - quantity_of(b, item.instrument), 0))
}

// The number of differences between two trays, with duplicates counted separately.
pub spec fn distance(a: [Item], b: [Item]) -> Int { surplus(a, b) + surplus(b, a) }

// Whether the changes remove only what's on the bench, and leave exactly the recipe.
pub spec fn produces(bench: Tray, steps: Changes, recipe: Tray) -> Bool {
  every instrument: Instrument {
    kept = quantity_of(bench.items, instrument) - quantity_of(steps.remove, instrument)
    kept >= 0 and kept + quantity_of(steps.add, instrument) == quantity_of(recipe.items, instrument)
  }
}

// The items may be in any order, but no two may have the same instrument.
pub fn Tray.new(take items: List<Item>) -> Tray {
  claim every instrument: Int {
    quantity_of(result.items, instrument) == quantity_of(old items, instrument)
  }

  items.sort_by(item => -item.instrument)
  Tray { items }
}

pub fn Tray.piece_count(self) -> Int { @items.sum(item => item.quantity) }

// Each piece to remove or to add is one difference.
pub fn Changes.differences(self) -> Int {
  @remove.sum(item => item.quantity) + @add.sum(item => item.quantity)
}

// Works out how to turn the bench into the recipe, in one pass over both.
pub fn changes(bench: Tray, recipe: Tray) -> Changes {
  claim produces(bench, result, recipe)
  claim pieces(result.remove) + pieces(result.add) == distance(bench.items, recipe.items)

  var remove = List<Item>(), add = List<Item>()
  var i: Size = 0, j: Size = 0
  while i < bench.items.size and j < recipe.items.size {
    invariant every instrument: Instrument {
      kept = quantity_of(bench.items[..i], instrument) - quantity_of(remove, instrument)
      kept >= 0
        and kept + quantity_of(add, instrument) == quantity_of(recipe.items[..j], instrument)
    }

    invariant pieces(remove) + pieces(add) + distance(bench.items[i..], recipe.items[j..])
      == distance(bench.items, recipe.items)

    proof distance_step(bench.items[i..], recipe.items[j..])

    have = bench.items[i]
    want = recipe.items[j]
    if have.instrument > want.instrument {
      remove.push(have)
      i += 1
    } else if have.instrument < want.instrument {
      add.push(want)
      j += 1
    } else {
      spare = have.quantity - want.quantity
      if spare > 0 { remove.push(Item { ..have, quantity: spare }) }
      if spare < 0 { add.push(Item { ..want, quantity: -spare }) }
      i += 1
      j += 1
    }
  }

  remove.extend(bench.items[i..])
  add.extend(recipe.items[j..])
  Changes { remove, add }
}
