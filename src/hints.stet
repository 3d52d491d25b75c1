// Finds the instruments that an unknown name may have been meant for.
import ./edits { Alphabet, Character, distance }
import ./fields { Name }
import ./packs { Pack }
import ./trays { Instrument }

// A known name, and the instrument that it stands for.
data Word { characters: List<Character>, instrument: Instrument }

// Whether the word is close enough to give a hint, and no other is closer.
spec fn is_closest(word: Word, words: [Word], typed: [Character]) -> Bool {
  needed = distance(typed, word.characters)
  (needed <= 1 or (needed == 2 and typed.size >= 5))
    and every other in words { needed <= distance(typed, other.characters) }
}

fn closest(words: [Word], typed: [Character]) -> Set<Instrument> {
  claim every instrument in result {
    any word in words {
      word.instrument == instrument and is_closest(word, words, typed)
    }
  }

  claim every word in words {
    if is_closest(word, words, typed) { result.has(word.instrument) }
  }

  var limit: Size = if typed.size < 5 { 1 } else { 2 }, found = Set<Instrument>()
  for word in words {
    if not edits.is_within(typed, word.characters, limit) { continue }
    while limit > 0 and edits.is_within(typed, word.characters, limit - 1) {
      limit -= 1
      found.clear()
    }

    found.add(word.instrument)
  }

  found
}

// Returns the instruments that are in any of the sets. Working out a name's key is slow, so the
// sets are sorted together, and not one by one.
fn in_order_of_name(pack: Pack, sets: [Set<Instrument>]) -> List<Instrument> {
  var all = Set<Instrument>()
  for set in sets { all.add_all(set) }

  var keyed = all.map(instrument => (Name(pack.instrument_name(instrument)).key, instrument))
  keyed.sort()
  keyed.map(((_, instrument)) => instrument)
}

// Returns the instruments to suggest for each of the unknown names, by its key.
pub fn find(pack: Pack, unknown: [Name]) -> Map<Text, List<Instrument>> {
  claim every names: List<Name> {
    if pack.has_instruments(names) {
      succeeds and every _, meant in result {
        every instrument in meant { instrument <= names.size }
      }
    }
  }

  var hints = Map<Text, List<Instrument>>(), alphabet = Alphabet()

  // Most benches have none, and their searches shouldn't have to decode every name.
  if unknown.is_empty() { return hints }
  words = pack.known_names().map(known => {
    Word { characters: alphabet.spell(known.key), instrument: known.instrument }
  })

  sets = unknown.map(name => closest(words, alphabet.spell(name.key)))
  ordered = in_order_of_name(pack, sets)
  for at, name in unknown {
    hints[name.key] = ordered.filter(instrument => sets[at].has(instrument))
  }

  hints
}
