test "a name's case, spacing and way of writing accents don't matter" {
  expect parse_name("  Kelly \t CLAMP\u{a0}").key == parse_name("kelly clamp").key
  expect parse_name("  Kelly \t CLAMP\u{a0}").text == "Kelly CLAMP"
  expect parse_name("P\u{c9}AN").key == parse_name("Pe\u{301}an").key
  expect parse_name("Mayo 14 cm").key != parse_name("Mayo 1 4 cm").key
}

test "blank and unprintable names are refused" {
  expect parse_name(each(" \t", "\u{200b}")) fails :blank_name
  expect parse_name("Clamp\u{1b}[2J") fails :control_character
}

test "no invisible character makes a new name, or a name by itself" {
  for code in 0..=0x10_ffff {
    c = Char.of(u32(code)) else continue
    if not unicode.is_default_ignorable(c) { continue }
    typed = "{c} Kel{c}ly {c} clamp{c}"
    if c.is_unsafe_to_print() {
      expect parse_name(typed) fails :control_character
    } else {
      expect parse_name(typed) == Name { text: "Kel{c}ly clamp{c}", key: "kelly clamp" }
      expect parse_name("{c}") fails :blank_name
    }
  }
}

test "a quantity is a positive whole number" {
  expect parse_quantity(" 12 ") == 12
  expect parse_quantity("4294967295") == max_quantity
  expect parse_quantity(
    each("", "0", "-1", "1.5", "4294967296", "99999999999999999999")
  ) fails :bad_quantity
}

test "a byte-order mark is dropped, and a bad byte is reported by its line" {
  expect decode_text("\u{feff}Clamp") == "Clamp"
  expect decode_text(['a', '\n', 0xe9, '\n']) fails BadLine { line: 2, problem: :not_utf8 }
}
