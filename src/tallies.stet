// Adds up each instrument's quantities as rows or lines are read, and makes a tray of the totals.
import ./fields { Problem }
import ./trays { Instrument, Item, Quantity, Tray, max_quantity, quantity_of }

pub spec fn total_of(totals: Map<Size, Quantity>, instrument: Int) -> Int {
  totals.get(instrument) else 0
}

// Counts some more of an instrument, which may have been listed already.
pub fn tally(edit totals: Map<Size, Quantity>, instrument: Size, quantity: Quantity) {
  spec before = total_of(old totals, instrument)
  claim succeeds == (before + quantity <= max_quantity)
  claim every other: Size {
    total_of(totals, other)
      == total_of(old totals, other) + if succeeds and other == instrument { quantity } else { 0 }
  }

  so_far: Int = totals.get(instrument) else 0
  totals[instrument] = Quantity.of(so_far + quantity) else fail Problem.too_many
}

// `number_of` gives each instrument its number in the tray, and no two may get the same one.
pub fn to_tray(totals: Map<Size, Quantity>, number_of: fn(Size) -> Instrument) -> Tray {
  claim every item in result.items {
    any instrument, _ in totals { item.instrument == number_of(instrument) }
  }

  // If no other instrument gets this number, the tray has this one's total under it.
  claim every instrument: Size, number: Int {
    if every other, _ in totals { (number_of(other) == number) == (other == instrument) } {
      quantity_of(result.items, number) == total_of(totals, instrument)
    }
  }

  items = totals.map((instrument, quantity) => Item { instrument: number_of(instrument), quantity })
  prove every instrument: Size, number: Int {
    if every other, _ in totals { (number_of(other) == number) == (other == instrument) } {
      quantity_of(items, number) == total_of(totals, instrument)
    }
  } by {
    total_is_kept(totals, instrument, items, number)
  }

  Tray(items)
}

// If each total becomes an item, and only `key`'s becomes `instrument`, they have the same
// quantity.
proof fn total_is_kept(totals: Map<Size, Quantity>, key: Int, items: [Item], instrument: Int) {
  spec entries = totals.entry_list()

  require items.size == entries.size
  require every at, item in items {
    item.quantity == entries[at].value
      and (item.instrument == instrument) == (entries[at].key == key)
  }

  claim quantity_of(items, instrument) == total_of(totals, key)
}
