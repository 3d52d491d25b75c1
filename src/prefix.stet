// The prefix filter, which picks out the recipes that could be close to the bench.
//
// Take the rarest instrument that two trays share. Every piece that's rarer than it, in either
// tray, is a difference. So if the trays are within `limit` differences, neither has more than
// `limit` pieces ahead of that instrument, and it's enough to index and search that far.
import ./trays { Tray }

// What recipes are indexed by: an instrument's number, or `bare_tray`.
pub type Key = Size

// Two small trays can be close and have no instrument in common. So the bare tray counts as a last
// item, commoner than any instrument, which they all share.
const bare_tray: Key = 0

pub type RecipeId = Size
pub type PieceCount = Int where it >= 0

// Where an item stands in its tray: how many pieces are ahead of it, and how many aren't.
pub data Place { ahead: Size, rest: PieceCount }

data Entry { key: Key, place: Place }

// Says that a recipe has some key in its prefix.
pub data Posting { recipe: RecipeId, place: Place }

// Returns the tray's rarest items: those with no more than `limit` pieces ahead of them.
fn prefix(tray: Tray, limit: Size) -> List<Entry> {
  total = tray.piece_count()
  var entries = List<Entry>(), ahead = 0
  for item in tray.items {
    entries.push(Entry { key: item.instrument, place: Place { ahead, rest: total - ahead } })
    ahead += item.quantity
    if ahead > limit { return entries }
  }

  entries.push(Entry { key: bare_tray, place: Place { ahead, rest: 0 } })
  entries
}

// Returns the postings for each key. They serve any search for up to `limit` differences.
pub fn build_index(recipes: [Tray], instrument_count: Size, limit: Size) -> List<List<Posting>> {
  var index = List.filled(instrument_count + 1, List<Posting>())
  for recipe, tray in recipes {
    for entry in prefix(tray, limit) {
      index[entry.key].push(Posting { recipe, place: entry.place })
    }
  }

  index
}

// Whether two trays can be within the limit if the rarest item that they share is at these places.
// All the pieces ahead of it are differences, and so is any gap between the sizes of the rest.
fn can_be_close(a: Place, b: Place, limit: Size) -> Bool {
  (a.rest - b.rest).abs() <= limit - a.ahead - b.ahead
}

// Returns the recipes that are worth comparing with the bench, in order and once each.
pub fn candidates<E>(
  bench: Tray,
  limit: Size,
  postings: fn(Key) -> List<Posting> fails E,
) -> List<RecipeId> {
  var found = List<RecipeId>()
  for entry in prefix(bench, limit) {
    for posting in postings(entry.key) {
      if can_be_close(entry.place, posting.place, limit) { found.push(posting.recipe) }
    }
  }

  found.sort()
  found.dedup()
  found
}
