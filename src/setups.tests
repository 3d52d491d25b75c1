// Takes a test from the text that people type to an open pack and a parsed bench.
import ./aliases
import ./benches { Bench }
import ./catalogs
import ./packs { Pack }

pub const names_header = "name,instrument\n"

// `recipes` and `names` are CSV files. A pack borrows its bytes, so it's passed on, not returned.
pub fn with_bench<T: Owned, E>(
  recipes: Str,
  names: Str,
  packed_for: Size,
  typed: [u8],
  use: fn(Pack, Bench) -> T fails E,
) -> T {
  file = packs.encode(catalogs.parse(recipes, aliases.parse(names)), packed_for)
  pack = packs.open(file)
  use(pack, benches.parse(pack, typed))
}
