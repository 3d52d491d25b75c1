// How many edits turn one name into another. An edit adds, drops or changes one character.
import unicode

// A number for what a person sees as one character, such as a letter with all its accents. Numbers
// compare several times faster than pieces of text.
pub type Character = u32

// Numbers each character when it's first seen, so two names have to share one to be compared.
pub type Alphabet { numbers: Map<Text, Character> = Map() }

pub fn Alphabet.new() -> Alphabet { Alphabet {} }

pub fn Alphabet.spell(edit self, key: Str) -> List<Character> {
  unicode.graphemes(key).map(seen => @numbers.get_or_insert(seen, Character(@numbers.size)))
}

// The fewest edits that turn a into b.
pub spec fn distance(a: [Character], b: [Character]) -> Int {
  decreases a.size + b.size
  claim result >= (a.size - b.size).abs()

  if a.size == 0 or b.size == 0 { return a.size + b.size }
  added = 1 + distance(a, b[1..])
  dropped = 1 + distance(a[1..], b)
  kept_or_changed = Int(a[0] != b[0]) + distance(a[1..], b[1..])
  min(min(added, dropped), kept_or_changed)
}

// A character more or less at the start makes a difference of at most one edit.
proof fn first_costs_one(a: [Character], b: [Character]) {
  decreases a.size + b.size
  claim if a.size > 0 { distance(a[1..], b) <= distance(a, b) + 1 }
  claim if b.size > 0 { distance(a, b[1..]) <= distance(a, b) + 1 }

  if a.size > 0 and b.size > 0 {
    first_costs_one(a[1..], b)
    first_costs_one(a, b[1..])
  }
}

// It never helps to edit a first character that both names share.
proof fn equal_start_is_kept(a: [Character], b: [Character]) {
  require a.size > 0, b.size > 0, a[0] == b[0]
  claim distance(a, b) == distance(a[1..], b[1..])

  first_costs_one(a[1..], b)
  first_costs_one(a, b[1..])
}

// For a small limit, this takes time in proportion to the names' length.
fn is_within(a: [Character], b: [Character], limit: Size) -> Bool {
  claim result == (distance(a, b) <= limit)

  if (a.size - b.size).abs() > limit { return false }
  var at: Size = 0
  while at < a.size and at < b.size and a[at] == b[at] {
    invariant distance(a[at..], b[at..]) == distance(a, b)

    proof equal_start_is_kept(a[at..], b[at..])
    at += 1
  }

  if at == a.size or at == b.size { return true }
  limit > 0
    and (is_within(a[at + 1..], b[at + 1..], limit - 1)
      or is_within(a[at..], b[at + 1..], limit - 1)
      or is_within(a[at + 1..], b[at..], limit - 1))
}

// Returns the fewest edits that turn a into b, or none if that's more than the limit.
pub fn count(a: [Character], b: [Character], limit: Size) -> Size? {
  claim match result {
    some(needed) => needed == distance(a, b) and needed <= limit
    none => distance(a, b) > limit
  }

  if not is_within(a, b, limit) { return none }
  var needed = limit
  while needed > 0 and is_within(a, b, needed - 1) { needed -= 1 }

  needed
}
