// Reads what the technician has on the bench: a line such as "Probe" or "2 x Kelly clamp" for each
// instrument.
import ./fields { BadLine, Name, Problem, Register, total_of }
import ./packs { Pack, Unreadable }
import ./trays { Instrument, Item, Quantity, Tray, quantity_of }

const digits = ascii_set("0123456789")

// Unicode's line breaks, apart from LF. CR LF comes before CR, so that it counts as one.
const line_breaks = ["\r\n", "\r", "\u{b}", "\u{c}", "\u{85}", "\u{2028}", "\u{2029}"]

// Instruments that are in no recipe are the rarest of all, so they're numbered after the pack's.
// `unknown` has their names, in that order. One that's only in the names file goes there too, by
// its main name. `first_lines` has the first line of each of the others, for its hints.
pub data Bench { tray: Tray, unknown: List<Name>, first_lines: List<Line> }

// `whole` is all of the line, if it gave the name a quantity.
pub data Line { quantity: Quantity, name: Name, whole: Name? = none }

spec fn starts_with_digit(text: Str) -> Bool { text.size > 0 and '0' <= text[0] <= '9' }

// Splits "2 x Probe" or "2x Probe" into "2" and "Probe".
fn split_quantity(text: Str) -> (Str, Str)? {
  claim if not starts_with_digit(text) { result is none }
  claim every quantity: Quantity, name: Text {
    if text == "{quantity} x {name}" {
      result is some((number, rest)) and number == "{quantity}" and rest == name
    }
  }

  end = text.skip(0, digits)
  (times, rest) = text[end..].trim_start().cut(' ')
  if end == 0 or times is not "x" | "X" | "×" { return none }
  (text[..end], try rest)
}

fn parse_line(pack: Pack, typed: Str) -> Line {
  claim every names: List<Name> {
    if pack.has_instruments(names) { never fails Unreadable }
  }

  // A name by itself is one piece.
  claim if fields.parse_name(typed) returns tidy and not starts_with_digit(tidy.text) {
    succeeds and result == Line { quantity: 1, name: tidy }
  }

  // "2 x Probe" is two pieces, unless all of it is a known name.
  claim every count: Quantity, after_x: Text {
    if fields.parse_name(typed) returns tidy
        and tidy.text == "{count} x {after_x}"
        and pack.find_instrument(tidy) returns none
        and fields.parse_name(after_x) returns counted {
      succeeds and result == Line { quantity: count, name: counted, whole: tidy }
    }
  }

  whole = fields.parse_name(typed)
  single = Line { quantity: 1, name: whole }
  (quantity, rest) = split_quantity(whole.text) else return single
  name = fields.parse_name(rest)

  // Some names look as if they had a quantity, such as "1 x 2 toothed forceps".
  instrument = pack.find_instrument(whole)
    else return Line { quantity: fields.parse_quantity(quantity), name, whole }

  // If "1 x 2 Adson" and "2 Adson" are names for one instrument, the two readings agree.
  if pack.find_instrument(name) is some(counted)
      and (counted != instrument or quantity.parse_digits(10) != 1) {
    fail Problem.ambiguous(whole.text)
  }

  single
}

spec fn filled(lines: [Str]) -> [Str] { lines.filter(line => not line.is_blank()) }

// Whether this is the pack's number for an instrument that's in a recipe, or else the one that it
// has in `unknown`. A known name only matters for which instrument it finds.
spec fn is_number_for(instrument: Int, name: Name, pack: Pack, unknown: [Name]) -> Bool {
  listed = unknown.get(instrument - pack.instrument_count() - 1)
  pack.find_instrument(name) returns found and match found {
    some(known) if known <= pack.used_count => instrument == known
    some(known) => pack.instrument_name(known) returns text
      and listed is some(other)
      and other.key == Name(text).key
    none => listed is some(other) and other.key == name.key
  }
}

// Another name is counted together with a known one just if it stands for the same instrument.
pub proof fn any_name_will_do(
  pack: Pack,
  names: [Name],
  unknown: [Name],
  a: (Name, Instrument),
  b: (Name, Instrument),
) {
  require pack.has_instruments(names),
    names.all_distinct(name => name.key),
    unknown.all_distinct(name => name.key)
  require is_number_for(a.1, a.0, pack, unknown), is_number_for(b.1, b.0, pack, unknown)
  claim if pack.find_instrument(a.0) returns some(first)
      and pack.find_instrument(b.0) returns second {
    (a.1 == b.1) == (second == first)
  }
}

spec fn is_item_for(item: Item, typed: Str, pack: Pack, unknown: [Name]) -> Bool {
  parse_line(pack, typed) returns line
    and item.quantity == line.quantity
    and is_number_for(item.instrument, line.name, pack, unknown)
}

spec fn are_items_for(items: [Item], lines: [Str], pack: Pack, unknown: [Name]) -> Bool {
  items.size == lines.size
    and every at, item in items { is_item_for(item, lines[at], pack, unknown) }
}

// Whether the bench has the pieces on all of these lines, and no others.
pub spec fn Bench.is_total_of(self, lines: [Str], pack: Pack) -> Bool {
  any items: List<Item> {
    are_items_for(items, lines, pack, @unknown) and every instrument: Size {
      quantity_of(@tray.items, instrument) == quantity_of(items, instrument)
    }
  }
}

fn parse_item(
  pack: Pack,
  typed: Str,
  edit unknown: Register,
  edit first_lines: List<Line>,
) -> Item {
  proved require unknown.has_only_main_names()
  claim unknown.has_only_main_names()
  claim every names: List<Name> {
    if pack.has_instruments(names) { never fails Unreadable }
  }

  claim (old unknown.names).is_prefix_of(unknown.names)
  claim if succeeds { is_item_for(result, typed, pack, unknown.names) }
  claim if succeeds {
    result.instrument <= pack.instrument_count() + unknown.names.size
  }

  line = parse_line(pack, typed)
  first_unknown = pack.instrument_count() + 1
  instrument = match pack.find_instrument(line.name) {
    some(known) if known <= pack.used_count => known
    some(known) => first_unknown + unknown.add(Name(pack.instrument_name(known)))
    none => {
      if not unknown.by_key.has(line.name.key) { first_lines.push(line) }
      first_unknown + unknown.add(line.name)
    }
  }

  Item { instrument, quantity: line.quantity }
}

spec fn quantity_on(typed: Str, pack: Pack) -> Int {
  claim result >= 0

  if parse_line(pack, typed) returns line { line.quantity } else { 0 }
}

// Whether each line can be read by itself, and there are too few pieces for a total to be too
// large.
spec fn are_acceptable(lines: [Str], pack: Pack) -> Bool {
  (every typed in lines { typed.is_blank() or parse_line(pack, typed) succeeds })
    and lines.sum(typed => quantity_on(typed, pack)) <= trays.max_quantity
}

fn parse_lines(pack: Pack, lines: [Str]) -> Bench {
  claim every names: List<Name> {
    if pack.has_instruments(names) { never fails Unreadable }
  }

  // A good bench is never refused.
  claim every names: List<Name> {
    if pack.has_instruments(names) and are_acceptable(lines, pack) { succeeds }
  }

  claim if succeeds { result.is_total_of(filled(lines), pack) }
  claim if succeeds { result.unknown.all_distinct(name => name.key) }
  claim if succeeds {
    every item in result.tray.items {
      item.instrument <= pack.instrument_count() + result.unknown.size
    }
  }

  var totals = Map<Size, Quantity>(), unknown = Register(), first_lines = List<Line>()
  spec var seen = List<Item>()
  for at, typed in lines {
    invariant unknown.has_only_main_names()
    invariant are_items_for(seen, filled(lines[..at]), pack, unknown.names)
    invariant every instrument: Size {
      total_of(totals, instrument) == quantity_of(seen, instrument)
    }

    invariant every instrument: Size {
      total_of(totals, instrument) <= lines[..at].sum(done => quantity_on(done, pack))
    }

    invariant every instrument, _ in totals {
      instrument <= pack.instrument_count() + unknown.names.size
    }

    if typed.is_blank() { continue }
    {
      item = parse_item(pack, typed, edit unknown, edit first_lines)
      fields.tally(edit totals, item.instrument, item.quantity)
      spec seen = seen + [item]
    } catch Problem(problem) {
      fail BadLine { line: at + 1, problem }
    }
  }

  items = totals.map((instrument, quantity) => Item { instrument, quantity })
  prove every instrument: Size {
    quantity_of(items, instrument) == total_of(totals, instrument)
  } by {
    fields.total_is_kept(totals, instrument, items, instrument)
  }

  Bench { tray: Tray(items), unknown: unknown.names, first_lines }
}

// Decodes the input, with an LF for each line break, and no invisible characters.
fn plain_text(input: [u8]) -> Text {
  var bytes = copy input
  for line_break in line_breaks { bytes = bytes.replace(line_break, "\n") }
  fields.visible(fields.decode_text(bytes))
}

pub fn parse(pack: Pack, input: [u8]) -> Bench {
  claim every names: List<Name> {
    if pack.has_instruments(names) { never fails Unreadable }
  }

  claim every names: List<Name> {
    if pack.has_instruments(names)
        and plain_text(input) returns text
        and are_acceptable(text.lines(), pack) {
      succeeds
    }
  }

  claim if succeeds { result.is_total_of(filled(plain_text(input).lines()), pack) }
  claim if succeeds { result.unknown.all_distinct(name => name.key) }

  parse_lines(pack, plain_text(input).lines())
}

// Returns an instrument's name, if it's in no recipe.
pub fn Bench.unknown_name(self, pack: Pack, instrument: Instrument) -> read Name? {
  @unknown.get(instrument - pack.instrument_count() - 1)
}
