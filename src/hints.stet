// Finds the instruments that an unknown name may have been meant for.
import ./benches { Line }
import ./catalogs { KnownName }
import ./edits { Alphabet, Character, distance }
import ./fields { Name, Problem }
import ./packs { Pack }
import ./trays { Instrument, Item, Quantity }

// Only this many of a bench's unknown names get hints, since each is compared with every known one.
const max_unknown_names_hinted = 100

// What one unknown name may have been meant for. The lists are in order of name.
pub data Hints {
  spellings: List<Instrument>,  // the closest to the name
  counted: Item?,               // the name read as a quantity with no x
  one_piece: List<Instrument>,  // the closest to the name's whole line, quantity and all
}

// Whether every instrument is among the first `count`.
pub spec fn Hints.is_within(self, count: Int) -> Bool {
  (every instrument in @spellings { instrument <= count })
    and (if @counted is some(item) { item.instrument <= count })
    and every instrument in @one_piece { instrument <= count }
}

// A known name, and the instrument that it stands for.
data Word { characters: List<Character>, instrument: Instrument }

fn words_of(known: [KnownName], edit alphabet: Alphabet) -> List<Word> {
  claim result.size == known.size
  claim every at, word in result { word.instrument == known[at].instrument }

  var words = List<Word>()
  for name in known {
    words.push(Word { characters: alphabet.spell(name.key), instrument: name.instrument })
  }

  words
}

// Whether the word is close enough to give a hint, and no other is closer.
spec fn is_closest(word: Word, words: [Word], typed: [Character]) -> Bool {
  needed = distance(typed, word.characters)
  (needed <= 1 or (needed == 2 and typed.size >= 5))
    and every other in words { needed <= distance(typed, other.characters) }
}

fn closest(words: [Word], typed: [Character]) -> Set<Instrument> {
  claim every instrument in result {
    any word in words {
      word.instrument == instrument and is_closest(word, words, typed)
    }
  }

  claim every word in words {
    if is_closest(word, words, typed) { result.has(word.instrument) }
  }

  var limit: Size = if typed.size < 5 { 1 } else { 2 }, found = Set<Instrument>()
  spec allowed = limit
  for done, word in words {
    invariant limit <= allowed and (limit == allowed or not found.is_empty())
    invariant every seen in words[..done] {
      needed = distance(typed, seen.characters)
      needed > limit or (needed == limit and found.has(seen.instrument))
    }

    invariant every instrument in found {
      any seen in words[..done] {
        seen.instrument == instrument and distance(typed, seen.characters) == limit
      }
    }

    needed = edits.count(typed, word.characters, limit) else continue
    if needed < limit { found.clear() }
    limit = needed
    found.add(word.instrument)
  }

  found
}

// Returns the instruments that are in any of the sets. Working out a name's key is slow, so the
// sets are sorted together, and not one by one.
fn in_order_of_name(pack: Pack, sets: [Set<Instrument>]) -> List<Instrument> {
  claim if succeeds {
    every instrument in result {
      any set in sets { set.has(instrument) }
    }
  }

  claim if every set in sets {
    every instrument in set { pack.instrument_name(instrument) succeeds }
  } {
    succeeds
  }

  claim if succeeds {
    every set in sets {
      every instrument in set { result.has(instrument) }
    }
  }

  var all = Set<Instrument>()
  for set in sets { all.add_all(set) }

  var keyed = all.map(instrument => (Name(pack.instrument_name(instrument)).key, instrument))
  keyed.sort()
  keyed.map(((_, instrument)) => instrument)
}

// Returns the closest instruments to each of the unknown names, by its key.
fn closest_to_each(pack: Pack, unknown: [Name]) -> Map<Text, List<Instrument>> {
  // Each is compared with every known name. A name and its whole line are two.
  proved require unknown.size <= 2 * max_unknown_names_hinted
  claim if succeeds {
    every name in unknown { result.has(name.key) }
  }

  claim every names: List<Name> {
    if pack.has_instruments(names) {
      succeeds and every _, meant in result {
        every instrument in meant { instrument <= names.size }
      }
    }
  }

  var hints = Map<Text, List<Instrument>>(), alphabet = Alphabet()

  // Most benches have none, and their searches shouldn't have to decode every name.
  if unknown.is_empty() { return hints }
  words = words_of(pack.known_names(), edit alphabet)
  typed = unknown.map(name => alphabet.spell(name.key))
  sets = typed.map(characters => closest(words, characters))
  ordered = in_order_of_name(pack, sets)
  for at, name in unknown {
    invariant every _, meant in hints {
      every instrument in meant { ordered.has(instrument) }
    }

    hints[name.key] = ordered.filter(instrument => sets[at].has(instrument))
  }

  hints
}

fn item_of(pack: Pack, number: Str, typed: Str) -> Item? {
  quantity = fields.parse_quantity(number) catch Problem(_) { return none }
  name = fields.parse_name(typed) catch Problem(_) { return none }
  Item { instrument: try pack.find_instrument(name), quantity }
}

// Reads a name such as "4 Snap", or failing that "Snap 4", as some pieces of a known instrument.
fn as_quantity(pack: Pack, unknown: Name) -> Item? {
  claim every quantity: Quantity, rest: Text {
    if unknown.text == "{quantity} {rest}"
        and fields.parse_name(rest) returns known
        and pack.find_instrument(known) returns some(instrument) {
      succeeds and result == Item { instrument, quantity }
    }
  }

  (first, after_first) = unknown.text.cut(' ')
  (before_last, last) = unknown.text.cut_last(' ')
  item_of(pack, first, try after_first) else item_of(pack, try last, before_last)
}

// Returns the hints for each of the first unknown names, by its key. Each of those has an entry
// even if nothing is close, and the names after them have none.
pub fn find(pack: Pack, first_lines: [Line]) -> Map<Text, Hints> {
  claim every names: List<Name> {
    if pack.has_instruments(names) {
      succeeds and every _, each in result { each.is_within(names.size) }
    }
  }

  // Just the first lines' names get hints.
  claim if succeeds {
    every key: Text {
      result.has(key) == any line in first_lines.first_items(100) { line.name.key == key }
    }
  }

  lines = first_lines.first_items(max_unknown_names_hinted)
  meant = closest_to_each(pack, lines.map(line => line.name) + lines.filter_map(line => line.whole))
  var found = Map<Text, Hints>()
  for line in lines {
    invariant every names: List<Name> {
      if pack.has_instruments(names) {
        every _, each in found { each.is_within(names.size) }
      }
    }

    found[line.name.key] = Hints {
      spellings: meant[line.name.key],
      counted: as_quantity(pack, line.name),
      one_piece: if line.whole is some(whole) { meant[whole.key] } else { [] },
    }
  }

  found
}
