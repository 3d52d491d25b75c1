// Reads what the technician has on the bench: a line such as "Probe" or "2 x Kelly clamp" for each
// instrument.
import ./fields { BadLine, Name, Problem }
import ./packs { Pack, Unreadable }
import ./tallies { total_of }
import ./trays { Instrument, Item, Quantity, Tray, quantity_of }

const digits = ascii_set("0123456789")

// Unicode's line breaks, apart from LF. CR LF comes before CR, so that it counts as one.
const line_breaks = ["\r\n", "\r", "\u{b}", "\u{c}", "\u{85}", "\u{2028}", "\u{2029}"]

// Strays are the rarest instruments of all, so they're numbered after the pack's, in the order in
// which they first come on the bench.
pub data Bench { tray: Tray, strays: List<Stray> }

// Something on the bench that's in no recipe.
pub type Stray =
  | unused(main_name: Name)    // It's a known instrument, but only the names file has it.
  | unknown(first_line: Line)  // Neither file has its name, which may be misspelled.

// `whole` is all of the line, if it gave the name a quantity.
pub data Line { quantity: Quantity, name: Name, whole: Name? = none }

pub fn Stray.name(self) -> read Name {
  match self {
    :unused(main_name) => main_name
    :unknown(first_line) => first_line.name
  }
}

// Returns none if the instrument is in a recipe.
pub fn Bench.stray(self, pack: Pack, instrument: Instrument) -> read Stray? {
  @strays.get(instrument - pack.instrument_count() - 1)
}

// Returns the first line of each unknown name.
pub fn Bench.unknown_lines(self) -> List<Line> {
  @strays.filter_map(stray => if stray is :unknown(line) { line } else { none })
}

pub spec fn Bench.stray_names(self) -> [Name] { @strays.map(stray => stray.name()) }

spec fn starts_with_digit(text: Str) -> Bool { text.size > 0 and '0' <= text[0] <= '9' }

// Splits "2 x Probe" or "2x Probe" into "2" and "Probe".
fn split_quantity(text: Str) -> (Str, Str)? {
  claim if not starts_with_digit(text) { result is none }
  claim every quantity: Quantity, name: Text {
    if text == "{quantity} x {name}" {
      result is some((number, rest)) and number == "{quantity}" and rest == name
    }
  }

  end = text.skip(0, digits)
  (times, rest) = text[end..].trim_start().cut(' ')
  if end == 0 or times is not "x" | "X" | "×" { return none }
  (text[..end], try rest)
}

fn parse_line(pack: Pack, typed: Str) -> Line {
  claim every names: List<Name> {
    if pack.has_instruments(names) { never fails Unreadable }
  }

  // A name by itself is one piece.
  claim if fields.parse_name(typed) returns tidy and not starts_with_digit(tidy.text) {
    succeeds and result == Line { quantity: 1, name: tidy }
  }

  // "2 x Probe" is two pieces, unless all of it is a known name.
  claim every count: Quantity, after_x: Text {
    if fields.parse_name(typed) returns tidy
        and tidy.text == "{count} x {after_x}"
        and pack.find_instrument(tidy) returns none
        and fields.parse_name(after_x) returns counted {
      succeeds and result == Line { quantity: count, name: counted, whole: tidy }
    }
  }

  whole = fields.parse_name(typed)
  single = Line { quantity: 1, name: whole }
  (quantity, rest) = split_quantity(whole.text) else return single
  name = fields.parse_name(rest)

  // Some names look as if they had a quantity, such as "1 x 2 toothed forceps".
  instrument = pack.find_instrument(whole)
    else return Line { quantity: fields.parse_quantity(quantity), name, whole }

  // If "1 x 2 Adson" and "2 Adson" are names for one instrument, the two readings agree.
  if pack.find_instrument(name) is some(counted)
      and (counted != instrument or quantity.parse_digits(10) != 1) {
    fail Problem.ambiguous(whole.text)
  }

  single
}

spec fn filled(lines: [Str]) -> [Str] { lines.filter(line => not line.is_blank()) }

// Whether this is the pack's number for an instrument that's in a recipe, or else the one that it
// has in `strays`. A known name only matters for which instrument it finds.
spec fn is_number_for(instrument: Int, name: Name, pack: Pack, strays: [Stray]) -> Bool {
  listed = strays.get(instrument - pack.instrument_count() - 1)
  pack.find_instrument(name) returns found and match found {
    some(known) if known <= pack.used_count => instrument == known
    some(known) => pack.instrument_name(known) returns text
      and listed is some(other)
      and other.name().key == Name(text).key
    none => listed is some(other) and other.name().key == name.key
  }
}

// Another name is counted together with a known one just if it stands for the same instrument.
pub proof fn any_name_will_do(
  pack: Pack,
  names: [Name],
  strays: [Stray],
  a: (Name, Instrument),
  b: (Name, Instrument),
) {
  require pack.has_instruments(names),
    names.all_distinct(name => name.key),
    strays.all_distinct(stray => stray.name().key)
  require is_number_for(a.1, a.0, pack, strays), is_number_for(b.1, b.0, pack, strays)
  claim if pack.find_instrument(a.0) returns some(first)
      and pack.find_instrument(b.0) returns second {
    (a.1 == b.1) == (second == first)
  }
}

spec fn is_item_for(item: Item, typed: Str, pack: Pack, strays: [Stray]) -> Bool {
  parse_line(pack, typed) returns line
    and item.quantity == line.quantity
    and is_number_for(item.instrument, line.name, pack, strays)
}

spec fn are_items_for(items: [Item], lines: [Str], pack: Pack, strays: [Stray]) -> Bool {
  items.size == lines.size
    and every at, item in items { is_item_for(item, lines[at], pack, strays) }
}

// Whether the bench has the pieces on all of these lines, and no others.
pub spec fn Bench.is_total_of(self, lines: [Str], pack: Pack) -> Bool {
  any items: List<Item> {
    are_items_for(items, lines, pack, @strays) and every instrument: Size {
      quantity_of(@tray.items, instrument) == quantity_of(items, instrument)
    }
  }
}

spec fn is_keyed_by_name(strays: Map<Text, Stray>) -> Bool {
  every key, stray in strays { stray.name().key == key }
}

// Whether no known name is taken for an unknown one.
spec fn are_truly_unknown(strays: [Stray], pack: Pack) -> Bool {
  every stray in strays {
    if stray is :unknown(line) { pack.find_instrument(line.name) returns none }
  }
}

fn parse_item(pack: Pack, typed: Str, edit strays: Map<Text, Stray>) -> Item {
  proved require is_keyed_by_name(strays), are_truly_unknown(strays.values(), pack)
  claim is_keyed_by_name(strays) and are_truly_unknown(strays.values(), pack)
  claim every names: List<Name> {
    if pack.has_instruments(names) { never fails Unreadable }
  }

  claim (old strays).values().is_prefix_of(strays.values())
  claim if succeeds { is_item_for(result, typed, pack, strays.values()) }
  claim if succeeds { result.instrument <= pack.instrument_count() + strays.size }

  line = parse_line(pack, typed)
  quantity = line.quantity
  stray: Stray = match pack.find_instrument(line.name) {
    some(known) if known <= pack.used_count => return Item { instrument: known, quantity }
    some(known) => :unused(Name(pack.instrument_name(known)))
    none => :unknown(line)
  }

  // Looking first saves copying a stray that's already there.
  key = stray.name().key
  position = strays.position(key) else strays.position_or_insert(key, stray)
  Item { instrument: pack.instrument_count() + 1 + position, quantity }
}

spec fn quantity_on(typed: Str, pack: Pack) -> Int {
  claim result >= 0

  if parse_line(pack, typed) returns line { line.quantity } else { 0 }
}

// Whether each line can be read by itself, and there are too few pieces for a total to be too
// large.
spec fn are_acceptable(lines: [Str], pack: Pack) -> Bool {
  (every typed in lines { typed.is_blank() or parse_line(pack, typed) succeeds })
    and lines.sum(typed => quantity_on(typed, pack)) <= trays.max_quantity
}

fn parse_lines(pack: Pack, lines: [Str]) -> Bench {
  claim every names: List<Name> {
    if pack.has_instruments(names) { never fails Unreadable }
  }

  // A good bench is never refused.
  claim every names: List<Name> {
    if pack.has_instruments(names) and are_acceptable(lines, pack) { succeeds }
  }

  claim if succeeds { result.is_total_of(filled(lines), pack) }
  claim if succeeds { result.strays.all_distinct(stray => stray.name().key) }
  claim if succeeds { are_truly_unknown(result.strays, pack) }
  claim if succeeds {
    every item in result.tray.items {
      item.instrument <= pack.instrument_count() + result.strays.size
    }
  }

  var totals = Map<Size, Quantity>(), strays = Map<Text, Stray>()
  spec var seen = List<Item>()
  for at, typed in lines {
    invariant is_keyed_by_name(strays) and are_truly_unknown(strays.values(), pack)
    invariant are_items_for(seen, filled(lines[..at]), pack, strays.values())
    invariant every instrument: Size {
      total_of(totals, instrument) == quantity_of(seen, instrument)
    }

    invariant every instrument: Size {
      total_of(totals, instrument) <= lines[..at].sum(done => quantity_on(done, pack))
    }

    invariant every instrument, _ in totals { instrument <= pack.instrument_count() + strays.size }

    if typed.is_blank() { continue }
    {
      item = parse_item(pack, typed, edit strays)
      tallies.tally(edit totals, item.instrument, item.quantity)
      spec seen = seen + [item]
    } catch Problem(problem) {
      fail BadLine { line: at + 1, problem }
    }
  }

  tray = tallies.to_tray(totals, instrument => Instrument(instrument))
  Bench { tray, strays: strays.values() }
}

// Decodes the input, with an LF for each line break, and no invisible characters.
fn plain_text(input: [u8]) -> Text {
  var bytes = copy input
  for line_break in line_breaks { bytes = bytes.replace(line_break, "\n") }
  fields.visible(fields.decode_text(bytes))
}

pub fn parse(pack: Pack, input: [u8]) -> Bench {
  claim every names: List<Name> {
    if pack.has_instruments(names) { never fails Unreadable }
  }

  claim every names: List<Name> {
    if pack.has_instruments(names)
        and plain_text(input) returns text
        and are_acceptable(text.lines(), pack) {
      succeeds
    }
  }

  claim if succeeds { result.is_total_of(filled(plain_text(input).lines()), pack) }
  claim if succeeds { result.strays.all_distinct(stray => stray.name().key) }
  claim if succeeds { are_truly_unknown(result.strays, pack) }

  parse_lines(pack, plain_text(input).lines())
}
