// What a tray holds, and the changes that turn one tray into another.

// Instruments are numbered by rarity: the commonest is 1, and a rarer one has a higher number.
pub type Instrument = Size where it >= 1

pub const max_quantity = 0xffff_ffff
pub type Quantity = Int where 1 <= it <= max_quantity

// Some pieces of one instrument.
pub data Item { instrument: Instrument, quantity: Quantity }

// A recipe, or what's on the bench. It has one item for each instrument, from rarest to commonest.
pub data Tray { items: List<Item> }
  where every i in 1..items.size { items[i - 1].instrument > items[i].instrument }

pub data Changes { remove: List<Item> = [], add: List<Item> = [] }

// The items may be in any order, but no two may have the same instrument.
pub fn Tray.new(take items: List<Item>) -> Tray {
  items.sort_by(item => -item.instrument)
  Tray { items }
}

pub fn Tray.piece_count(self) -> Int { @items.sum(item => item.quantity) }

// Each piece to remove or to add is one difference.
pub fn Changes.differences(self) -> Int {
  @remove.sum(item => item.quantity) + @add.sum(item => item.quantity)
}

// Works out how to turn the bench into the recipe, in one pass over both.
pub fn changes(bench: Tray, recipe: Tray) -> Changes {
  var remove = List<Item>(), add = List<Item>()
  var i: Size = 0, j: Size = 0
  while i < bench.items.size and j < recipe.items.size {
    have = bench.items[i]
    want = recipe.items[j]
    if have.instrument > want.instrument {
      remove.push(have)
      i += 1
    } else if have.instrument < want.instrument {
      add.push(want)
      j += 1
    } else {
      spare = have.quantity - want.quantity
      if spare > 0 { remove.push(Item { ..have, quantity: spare }) }
      if spare < 0 { add.push(Item { ..want, quantity: -spare }) }
      i += 1
      j += 1
    }
  }

  remove.extend(bench.items[i..])
  add.extend(recipe.items[j..])
  Changes { remove, add }
}
