// The names and quantities that people type, in recipes and on the bench, and their mistakes.
import csv
import unicode
import ./trays { Quantity, max_quantity }

// A name as it's printed, which can't be mistaken for a blank line or spill onto another.
pub type Spelling = Text where is_printable(it)

pub fn is_printable(text: Str) -> Bool {
  not text.is_blank() and not text.chars.any(c => c.is_unsafe_to_print())
}

// Two names mean the same thing if their keys are equal. `text` is the spelling to print.
pub type Name { pub readonly text: Spelling, pub readonly key: Text }
  claim key_of(@text) returns _ and key_of(@text) == @key

pub type Problem =
  | not_utf8
  | bad_csv(csv.ErrorKind)
  | spans_lines
  | missing_column(Text)
  | blank_name
  | control_character
  | bad_quantity
  | too_many
  | ambiguous(Text)
  | two_meanings(Text)

pub data BadLine { line: Int, problem: Problem }

pub fn BadLine.message(self) -> Text {
  advice = "Look for a stray quote, or put the cell on one line"
  reason: Text = match @problem {
    :not_utf8 => "the text isn't UTF-8"
    :bad_csv(kind) if kind is :unclosed_quote | :bare_cr => "{kind.message()}. {advice}"
    :bad_csv(kind) => "{kind.message()}"
    :spans_lines => "a cell spans lines. {advice}"
    :missing_column(column) => "the header has no \"{column}\" column"
    :blank_name => "a name is blank"
    :control_character => "a name has a control character"
    :bad_quantity => "a quantity must be a whole number from 1 to {max_quantity.with_commas()}"
    :too_many => "one instrument adds up to more than {max_quantity.with_commas()}"
    :ambiguous(line) => "this is one instrument's name, and a quantity of another. Write "
      + "\"1 x {line}\" for the first, or a line for each piece of the second"
    :two_meanings(name) => "\"{name}\" would stand for two instruments"
  }

  "line {@line}: {reason}"
}

// Decodes a whole file, and drops any byte-order mark.
pub fn decode_text(input: [u8]) -> Str {
  text = input.utf8() else {
    at = input.find_invalid_utf8() else panic("what isn't UTF-8 has an invalid byte")
    fail BadLine { line: 1 + input[..at].count(byte => byte == '\n'), problem: :not_utf8 }
  }

  text.trim_prefix("\u{feff}")
}

// Drops what doesn't show, such as a zero-width space or a soft hyphen. A mark that changes the
// direction of text is kept, so that its name is refused.
pub fn visible(text: Str) -> Text {
  var kept = ""
  for c in text.chars {
    if c.is_unsafe_to_print() or not unicode.is_default_ignorable(c) { kept.push_char(c) }
  }

  kept
}

// Packs store the keys, so a change to them needs a new `packs.version`.
fn key_of(text: Str) -> Text { unicode.name_key(visible(text)) }

// The spelling has to be another name's, so that its spaces are already tidy.
pub fn Name.new(take text: Spelling) -> Name {
  claim every name: Name {
    if name.text == old text { result == name }
  }

  Name { key: key_of(text), text }
}

// Case, extra spaces and invisible characters make no difference. A name that couldn't be printed
// as it is, is refused.
pub fn parse_name(typed: Str) -> Name {
  text = unicode.words(typed).filter(word => not visible(word).is_empty()).join(" ")
  if text.is_empty() { fail Problem.blank_name }
  Name(Spelling.of(text) else fail Problem.control_character)
}

pub fn parse_quantity(typed: Str) -> Quantity {
  claim every quantity: Quantity {
    if typed == "{quantity}" { succeeds and result == quantity }
  }

  number = typed.trim().parse_digits(10) else fail Problem.bad_quantity
  Quantity.of(number) else fail Problem.bad_quantity
}
