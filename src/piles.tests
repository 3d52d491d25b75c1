// The tests' plain model of a tray: a pile that lists each piece by itself, in any order.
import ./trays { Item, Tray }

// With so few instruments, generated piles often overlap and have duplicates.
pub type Piece = Int where 1 <= it <= 6
pub type Pile = List<Piece>
pub type Limit = Int where 0 <= it <= 8

pub fn tray_of(pile: [Piece]) -> Tray {
  Tray(Set.of(pile).map(piece => Item { instrument: piece, quantity: pile.count(p => p == piece) }))
}

// Pairs off equal pieces one at a time, and counts those that are left on both sides.
pub fn plain_differences(bench: [Piece], recipe: [Piece]) -> Int {
  var spare = copy bench, missing = 0
  for piece in recipe {
    if spare.find(piece) is some(at) { _ = spare.remove(at) } else { missing += 1 }
  }

  spare.size + missing
}

pub fn recipe_name(at: Int) -> Text { "Set {at.zero_pad(4)}" }

// Writes a row for each piece, so an empty pile makes no recipe.
pub fn csv_of(recipes: [Pile]) -> Text {
  var text = "recipe,instrument,quantity\n"
  for at, pile in recipes {
    for piece in pile { text.add("{recipe_name(at)},Tool {piece},1\n") }
  }

  text
}

pub fn bench_of(pile: [Piece]) -> Text { pile.map(piece => "Tool {piece}").join("\n") }
