// Reads what the technician has on the bench: a line such as "Probe" or "2 x Kelly clamp" for each
// instrument.
import unicode
import ./fields { BadLine, Name, Problem }
import ./packs { Pack }
import ./trays { Instrument, Item, Quantity, Tray }

const digits = ascii_set("0123456789")

// Instruments that are in no recipe are the rarest of all, so they're numbered after the pack's.
// `unknown` has their names, in that order.
pub data Bench { tray: Tray, unknown: List<Name> }

data Line { quantity: Quantity, name: Name }

// Splits "2 x Probe" or "2x Probe" into "2" and "Probe".
fn split_quantity(text: Str) -> (Str, Str)? {
  end = text.skip(0, digits)
  (times, rest) = text[end..].trim_start().cut(' ')
  if end == 0 or times is not "x" | "X" | "×" { return none }
  (text[..end], try rest)
}

fn parse_line(pack: Pack, typed: Str) -> Line {
  whole = fields.parse_name(typed)
  single = Line { quantity: 1, name: whole }
  (quantity, rest) = split_quantity(whole.text) else return single
  name = fields.parse_name(rest)

  // Some names look as if they had a quantity, such as "1 x 2 toothed forceps".
  if pack.find_instrument(whole) is none {
    return Line { quantity: fields.parse_quantity(quantity), name }
  }

  if pack.find_instrument(name) is not none { fail Problem.ambiguous(whole.text) }
  single
}

pub fn parse(pack: Pack, input: [u8]) -> Bench {
  var totals = Map<Size, Quantity>(), unknown = fields.Register()
  for at, typed in fields.decode_text(input).lines() {
    if unicode.trim(typed).is_empty() { continue }
    {
      line = parse_line(pack, typed)
      instrument = pack.find_instrument(line.name)
        else (pack.instrument_count() + 1 + unknown.position_of(line.name.text))
      fields.tally(edit totals, instrument, line.quantity)
    } catch Problem(problem) {
      fail BadLine { line: at + 1, problem }
    }
  }

  items = totals.map((instrument, quantity) => Item { instrument, quantity })
  Bench { tray: Tray(items), unknown: unknown.names }
}

// Returns the name that was typed for an instrument, if it's in no recipe.
pub fn Bench.unknown_name(self, pack: Pack, instrument: Instrument) -> Text? {
  @unknown.get(instrument - pack.instrument_count() - 1)?.text
}
