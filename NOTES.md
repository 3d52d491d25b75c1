# Notes

## Rules that must always hold
1. No recipe within the allowed number of differences is ever missed, and none beyond it is shown.
2. Duplicate instruments count separately: two clamps short is two differences.
3. A recipe that's listed has all of its changes, and following them produces the recipe exactly.
4. Equally close recipes are shown as a tie, and a closer recipe always comes first.
5. The index holds only each recipe's rarest few items.
6. A damaged pack is refused, and isn't used to name a tray. An undamaged one is never refused.
7. If a CSV file is packed, every line after its header is either a blank row or counted: in its
   recipe, or as a name.
8. `pack` never overwrites a nonempty file that `find` would say isn't a pack.
9. When `pack` refuses, every file is as it was. The one exception is a mistake in the command line.
   That's printed wherever standard error goes, even into the output, which isn't known yet.
10. Which of its names an instrument goes by, on the bench or in a recipe, never changes the report.
11. No name ever stands for two instruments.
12. No hint, given or left out, changes what's counted, the recipes listed or the exit code. No known
    name is closer than the ones behind the hints for a spelling.
13. `--top` lists all of a tie or none of it. Each recipe that's found is either listed or counted as
    not shown, so those two add up to the number found.
14. No file named on the command line is silently ignored.
15. When `pack` exits with 0, the pack that it wrote is undamaged.

## Other rules
These are the ones that neither SPEC.md nor README.md gives.

### Names and quantities
- Names of recipes and instruments match whatever their case, extra spaces and invisible characters,
  such as zero-width spaces and soft hyphens. A tab counts as a space. Case follows Unicode's default
  rules, with nothing special for Turkish, so `KISKAÇ` isn't `Kıskaç`.
- A name with nothing visible, or with a control character or a direction mark, is refused.
- A name is printed as it's first spelled in the recipes. But an instrument in the names file is
  printed and ordered by its main name, as first spelled in that file's `instrument` column.
- One instrument's quantity in one tray is from 1 to 4,294,967,295. Anything else is refused. Its rows
  or lines add up, under any of its names.

### The CSV files
- In both files, the columns may be in any order and case, and other columns and blank rows are
  ignored. A repeat of a column that's used is refused, and so is a row with too many or too few cells.
- A line ends only at LF or CR LF. Any other CR is refused, and Unicode's other line breaks count as
  spaces in a name.
- A recipes file with no recipes is refused. A names file may have just a header, repeated rows, and
  rows whose two names match.
- A name that would stand for two instruments is refused at the first row that clashes with an earlier
  one. That includes a chain, where one instrument's other name is another's main name. If both of the
  row's cells clash, the message names the one under `instrument`.
- If both files have mistakes, the one in the names file is reported.

### The bench
- Any of Unicode's line breaks ends a line, including a CR by itself. Invisible characters are ignored
  anywhere, even in a quantity. An empty bench is refused.
- A line that's a whole known name, such as `1 x 2 forceps`, is refused if it could also be a quantity of
  another known name, unless both readings are one piece of the same instrument.
- An unknown name counts as a piece to remove, and so does an instrument that's only in the names
  file. Both kinds are ordered by where they first come on the bench. The second kind gets no hints,
  and isn't one of the 100 unknown names that do.

### The report
- An instrument is rarer if fewer recipes use it, whatever their quantities and names for it.
- The recipes in a tie are listed by name. Removals come before additions, each rarest first.
- `--top` changes neither the search, the opening lines nor the exit code.

### Hints
- An edit adds, drops or changes one character, so swapping two takes two. A character is what a
  person sees as one, such as a letter with all its accents. They're counted once case, extra spaces
  and invisible characters are set aside, so `ß` is two, like `SS`.
- An unknown name's hints come in this order, and each has the instrument's main name:
  1. `Did you mean` has each of the closest instruments once, in order of name. After five, the rest
     are only counted.
  2. `For a quantity` is for a valid quantity, a space and a known name, or failing that the other way
     round. It has the number with no leading zeros, and is given even if another name is closer.
  3. `For one piece` follows the rule of `Did you mean`, with its own cut after five, and may repeat an
     instrument that's hinted above. The name's later lines aren't compared.
- If there are more than 100 unknown names, the opening lines end with
  `No hints after the first 100 unknown names.`

### Options, packs and streams
- `--top` takes a whole number, 1 or more. One that's too large for a signed 64-bit integer is refused,
  as it is for `-d`.
- An option that's given twice is refused even if its values match. The message has its long name.
- A pack in an older format is refused, with a message that says to make it again.
- An output that's a link, or a name such as /dev/stdout, is judged by the file that it leads to. A
  nonempty one that can't be read might not be a pack, so it's left alone, with exit code 3.
- A pack is never written through standard output or standard error to a nonempty ordinary file, by
  any name for that stream, with `>>` or with `<>`. That's refused with exit code 2. If a stream's file
  holds more than the pack once it's written, `pack` exits with 3.
- `pack` prints its summary to standard error, and a terminal gets it even if the pack goes there too.
  The summary doesn't count an instrument that's only in the names file.
- If standard error goes to the output, and that's a nonempty ordinary file, a `pack` that fails in any
  way gives only its exit code, apart from the exception in rule 9.
