fn count_between(a: Str, b: Str, limit: Size) -> Size? {
  var alphabet = Alphabet()
  count(alphabet.spell(a), alphabet.spell(b), limit)
}

test "an edit adds, drops or changes a whole character, and a swap takes two" {
  for (a, b, needed) in [
    ("clamp", "clmp", 1),
    ("clamp", "clamps", 1),
    ("clamp", "calmp", 2),
    ("p\u{e9}an", "pean", 1),
    ("\u{9397}\u{5b50}", "\u{5b50}", 1),
    // These accents have no form that's joined to their letters.
    ("i\u{307}\u{11f}ne", "\u{11f}ne", 1),
    ("q\u{307}", "q\u{308}", 1),
  ] {
    expect count_between(a, b, 2) == needed and count_between(a, b, needed - 1) is none
  }
}

// Makes every possible edit to each of the words, and keeps the words themselves too.
fn edited(words: Set<List<Character>>) -> Set<List<Character>> {
  var reached = copy words
  for word in words {
    for at in 0..=word.size {
      after = word[min(at + 1, word.size)..]
      reached.add(word[..at] + after)
      for letter in [Character(0), 1, 2] {
        reached.add(word[..at] + [letter] + word[at..])
        reached.add(word[..at] + [letter] + after)
      }
    }
  }

  reached
}

test "short words are within a limit just if that many edits lead from one to the other" {
  var world = Set.of([List<Character>()])
  for _ in 0..5 { world = edited(world) }

  for a in world {
    var reached = Set.of([a])
    for limit in 0..=2 {
      if limit > 0 { reached = edited(reached) }
      for b in world { expect is_within(a, b, limit) == reached.has(b) }
    }
  }
}
