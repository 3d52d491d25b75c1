// Reads recipes from CSV, and numbers their instruments by rarity.
part proofs/catalogs

import csv
import ./fields { BadLine, Name, Problem, Spelling }
import ./sheets
import ./tallies { total_of }
import ./trays { Instrument, Item, Quantity, Tray, quantity_of }
import ./registers { Register }

pub data Recipe { name: Spelling, tray: Tray }

// The key of a main name or another, and the instrument that it stands for.
pub data KnownName { key: Text, instrument: Instrument }

// An instrument that's only in the names file is in no recipe, so it's rarer than all that are.
pub type Catalog {
  pub readonly instruments: List<Name>,  // From the commonest, which is number 1, to the rarest.
  pub readonly known: List<KnownName>,   // In order of key.
  pub readonly recipes: List<Recipe>,    // In order of name.
}
  where every recipe in recipes {
    every item in recipe.tray.items { item.instrument <= instruments.size }
  }
  // No name has two numbers, or a bench and a recipe could disagree about the same instrument.
  claim @instruments.all_distinct(name => name.key)
  claim are_names_for(@known, @instruments)
  // An instrument with a higher number is never in more recipes.
  claim every rarer in 1..=@instruments.size {
    every commoner in 1..rarer { use_count(@recipes, rarer) <= use_count(@recipes, commoner) }
  }

// Whether each key is listed once, in order, and each main name stands for its own instrument.
pub spec fn are_names_for(known: [KnownName], instruments: [Name]) -> Bool {
  (every j in 0..known.size {
    every i in 0..j { known[i].key.less(known[j].key) }
  })
    and (every name in known { name.instrument <= instruments.size })
    and every at, main in instruments {
      any name in known { name.key == main.key and name.instrument == at + 1 }
    }
}

// How many of the recipes have the instrument, whatever their quantities.
pub spec fn use_count(recipes: [Recipe], instrument: Int) -> Int {
  recipes.count(recipe => quantity_of(recipe.tray.items, instrument) > 0)
}

pub fn Catalog.trays(self) -> List<Tray> { @recipes.map(recipe => recipe.tray) }

// How many of the instruments are in a recipe. They have the lowest numbers.
pub fn Catalog.used_count(self) -> Size {
  claim result <= @instruments.size
  claim every instrument in 1..=@instruments.size {
    (instrument <= result) == (use_count(@recipes, instrument) > 0)
  }

  var rarest: Size = 0
  for done, recipe in @recipes {
    invariant rarest <= @instruments.size and (rarest == 0 or use_count(@recipes, rarest) > 0)
    invariant every seen in @recipes[..done] { trays.is_within(seen.tray.items, rarest) }

    if recipe.tray.items.first() is some(item) { rarest = max(rarest, item.instrument) }
  }

  rarest
}

// The rows so far. `contents` has each recipe's quantities, by the positions in the registers.
type Draft {
  recipes: Register = Register(),
  instruments: Register,
  contents: List<Map<Size, Quantity>> = [],
}
  claim @contents.size == @recipes.names.size
  claim @recipes.has_only_main_names()

fn Draft.add_row(edit self, recipe: Str, instrument: Str, quantity: Str) {
  at = @recipes.parse_and_add(recipe)
  if at == @contents.size { @contents.push(Map()) }
  position = @instruments.parse_and_add(instrument)
  tallies.tally(edit @contents[at], position, fields.parse_quantity(quantity))
}

spec fn Draft.use_count(self, position: Int) -> Int {
  @contents.count(totals => totals.has(position))
}

fn Draft.use_counts(self) -> List<Int> {
  claim result.size == @instruments.names.size
  claim every position, count in result { count == @use_count(position) }

  var counts = List.filled(@instruments.names.size, 0)
  for done, totals in @contents {
    invariant every at, count in counts {
      count == @contents[..done].count(earlier => earlier.has(at))
    }

    spec before = counts
    for position, _ in totals {
      invariant every at, count in counts {
        count == before[at] + Int(totals.has(at) and not _rest.has(at))
      }

      counts[position] += 1
    }
  }

  counts
}

// An instrument is rarer if fewer recipes use it. Names settle ties, so row order doesn't matter.
fn Draft.commonest_first(self) -> List<Size> {
  claim is_ordering(result, @instruments.names.size)
  claim every j in 0..result.size {
    every i in 0..j { @use_count(result[j]) <= @use_count(result[i]) }
  }

  names = @instruments.names
  counts = @use_counts()
  positions(names.size).sorted_by(at => (-counts[at], names[at].key[..]))
}

fn positions(count: Size) -> List<Size> {
  claim is_ordering(result, count)

  List.filled_by(count, at => Size(at))
}

// Returns the number for the instrument at each position.
fn numbering(order: [Size]) -> List<Instrument> {
  proved require is_ordering(order, order.size)
  claim is_numbering(result, order)

  var numbers = List.filled(order.size, Instrument(1))
  for rank, position in order { numbers[position] = rank + 1 }

  numbers
}

fn renumbered(totals: Map<Size, Quantity>, numbers: [Instrument]) -> Tray {
  proved require numbers.all_distinct(number => number)
  claim every position, number in numbers {
    quantity_of(result.items, number) == total_of(totals, position)
  }

  tallies.to_tray(totals, position => numbers[position])
}

fn known_names(register: Register, numbers: [Instrument]) -> List<KnownName> {
  require numbers.size == register.names.size
  claim every j in 0..result.size {
    every i in 0..j { result[i].key.less(result[j].key) }
  }

  claim every name in result {
    register.by_key.get(name.key) is some(position) and name.instrument == numbers[position]
  }

  claim every key, position in register.by_key {
    any name in result { name.key == key and name.instrument == numbers[position] }
  }

  var known = register.by_key.map((key, at) => KnownName { key, instrument: numbers[at] })
  known.sort_by(name => name.key[..])
  known
}

// Whether a recipe has the name of the one at `at`, and the same quantity of each named instrument.
spec fn Draft.is_kept_as(self, at: Int, recipe: Recipe, instruments: [Name]) -> Bool {
  @recipes.names.get(at) is some(name)
    and @contents.get(at) is some(totals)
    and recipe.name == name.text
    and every rank, instrument in instruments {
      every position, known in @instruments.names {
        if known.key == instrument.key {
          quantity_of(recipe.tray.items, rank + 1) == total_of(totals, position)
        }
      }
    }
}

fn Draft.catalog(self) -> Catalog {
  // Sorting and renumbering lose nothing, and never put one name on another's contents.
  claim result.instruments.size == @instruments.names.size
  claim every name in @instruments.names { result.instruments.has(name) }
  claim result.recipes.size == @contents.size
  claim every at in 0..@contents.size {
    any recipe in result.recipes { @is_kept_as(at, recipe, result.instruments) }
  }

  // The known names are just those that were read, and each keeps its instrument.
  claim every name in result.known { @instruments.by_key.has(name.key) }
  claim every key, position in @instruments.by_key {
    any name in result.known {
      name.key == key
        and result.instruments.get(name.instrument - 1) is some(main)
        and main == @instruments.names[position]
    }
  }

  order = @commonest_first()
  numbers = numbering(order)
  names = @recipes.names
  by_name = positions(names.size).sorted_by(at => names[at].key[..])
  recipes =
    by_name.map(at => Recipe { name: names[at].text, tray: renumbered(@contents[at], numbers) })
  prove every rank, position in order { use_count(recipes, rank + 1) == @use_count(position) } by {
    use_count_is_kept(self, by_name, position, recipes, rank + 1)
  }

  proof ordering_has_each_once(order)
  proof ordering_has_each_once(by_name)
  instruments = order.map(position => @instruments.names[position])
  prove every id, at in by_name { @is_kept_as(at, recipes[id], instruments) }
  known = known_names(@instruments, numbers)
  prove every position, number in numbers {
    number <= instruments.size and instruments[number - 1] == @instruments.names[position]
  }

  prove are_names_for(known, instruments)
  Catalog { instruments, known, recipes }
}

fn read_rows(text: Str, take instruments: Register) -> Draft {
  claim if succeeds { sheets.has_one_line_cells(csv.without_bom(text, true)) }

  var draft = Draft { instruments }
  sheets.each_row(text, ["recipe", "instrument", "quantity"], ([recipe, instrument, quantity]) => {
    draft.add_row(recipe, instrument, quantity)
  })

  draft
}

// `instruments` has those of the names file.
pub fn parse(input: [u8], take instruments: Register = Register()) -> Catalog fails BadLine {
  read_rows(fields.decode_text(input), instruments).catalog()
}
