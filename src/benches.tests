import ./setups { names_header, with_bench }

const recipes = """
  recipe,instrument,quantity
  Minor,Kelly clamp,2
  Minor,1 x 2 forceps,1
  Minor,3 handle,1
  Minor,2 x 3 handle,1
  """

// Returns what the bench was taken to hold, rarest first, with a ? after what's in no recipe.
fn understood(typed: [u8], names: Str = "") -> List<(Int, Text)> {
  with_bench(recipes, names_header + names, 2, typed, (pack, bench) => {
    bench.tray.items.map(item => match bench.stray(pack, item.instrument) {
      some(stray) => (Int(item.quantity), "{stray.name().text}?")
      none => (Int(item.quantity), pack.instrument_name(item.instrument))
    })
  })
}

test "repeated lines and quantities add up" {
  expect understood("kelly clamp\r\n\n 2 x Kelly  Clamp\n3X KELLY CLAMP\n4 × Kelly clamp")
    == [(10, "Kelly clamp")]
}

test "lines that end with only a CR aren't run together" {
  expect understood("2 x Kelly clamp\r3 handle\r") == [(2, "Kelly clamp"), (1, "3 handle")]
}

// Every line break that Unicode makes mandatory.
table Ending          | text: Str {
  lf                  | "\n"
  cr_lf               | "\r\n"
  cr                  | "\r"
  vertical_tab        | "\u{b}"
  form_feed           | "\u{c}"
  next_line           | "\u{85}"
  line_separator      | "\u{2028}"
  paragraph_separator | "\u{2029}"
}

test "any line break ends one line, for counting pieces and for reporting a mistake" (
  endings: List<Ending>,
) {
  typed = endings.map(ending => "Kelly clamp{ending.text}").join("")
  lines = endings.size + 1
  expect understood("{typed}Kelly clamp") == [(lines, "Kelly clamp")]
  expect mistake_in("{typed}0 x Saw") == BadLine { line: lines, problem: :bad_quantity }
  expect mistake_in(concat([typed, [0xe9]])) == BadLine { line: lines, problem: :not_utf8 }
}

fn mistake_in(typed: [u8]) -> BadLine? {
  _ = understood(typed) catch BadLine(mistake) { return mistake }
  none
}

test "a line of zero-width spaces isn't a piece" {
  expect understood("Kelly clamp\n\u{200b}\n\u{feff}\n") == [(1, "Kelly clamp")]
}

test "instruments that are in no recipe are kept, as the rarest" {
  expect understood("Spork\nKelly clamp\n2 x spork\n4x4 gauze")
    == [(1, "4x4 gauze?"), (3, "Spork?"), (1, "Kelly clamp")]
}

test "a number in a name isn't taken for a quantity" {
  expect understood("3 handle") == [(1, "3 handle")]
  expect understood("1 x 2 forceps") == [(1, "1 x 2 forceps")]
  expect understood("5 x 1 x 2 forceps") == [(5, "1 x 2 forceps")]
}

test "a line with two meanings is refused, and each can be written another way" {
  expect understood("2 x 3 handle") fails BadLine { line: 1, problem: :ambiguous(_) }
  expect understood("1 x 2 x 3 handle") == [(1, "2 x 3 handle")]
  expect understood("3 handle\n3 handle") == [(2, "3 handle")]
}

test "an instrument's names add up, within the limit, whether or not it's in a recipe" {
  names = "Snap,Kelly clamp\n40117,Bone saw\n"
  expect understood("Spork\n40117\n2 x snap\nLadle\nKelly clamp\nBONE SAW", names)
    == [(1, "Ladle?"), (2, "Bone saw?"), (1, "Spork?"), (3, "Kelly clamp")]
  expect understood(
    each("Snap\n4294967295 x Kelly clamp", "40117\n4294967295 x Bone saw"),
    names,
  ) fails BadLine { line: 2, problem: :too_many }
}

test "a name in the names file is known, for telling a name from a quantity" {
  names = "4 x 4,Gauze\n2 x Snap,Pair\nSnap,Kelly clamp\n"
  expect understood("4 x 4", names) == [(1, "Gauze?")]
  expect understood("2 x Snap", names) fails BadLine { line: 1, problem: :ambiguous(_) }
}

test "two readings as the same instrument are refused only if their quantities differ" {
  names = "Adson,Kelly clamp\n1 x Adson,Kelly clamp\n2 x Adson,Kelly clamp\n2 forceps,Saw\n"
  expect understood("1 x Adson", names) == [(1, "Kelly clamp")]
  expect understood(each("2 x Adson", "1 x 2 forceps"), names) fails BadLine {
    line: 1,
    problem: :ambiguous(_),
  }
}

test "a mistake is reported by its line" {
  expect understood("Saw\n\n0 x Saw") fails BadLine { line: 3, problem: :bad_quantity }
  expect understood("4294967295 x Saw\nSaw") fails BadLine { line: 2, problem: :too_many }
}
