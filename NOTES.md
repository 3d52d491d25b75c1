# Notes

## Rules that must always hold
1. No recipe within the allowed number of differences is ever missed, and none beyond it is shown.
   Each is listed, or with `--top` may be counted as not shown.
2. Duplicate instruments count separately: two clamps short is two differences.
3. Following the printed changes produces the recipe exactly.
4. Equally close recipes are shown as a tie, and a closer recipe always comes first. `--top` lists
   all of a tie or none of it.
5. The index holds only each recipe's rarest few items.
6. A damaged pack is refused, and isn't used to name a tray. An undamaged one is never refused.
7. If a CSV file is packed, every line after its header is either a blank row or counted: in its
   recipe, or as a name.
8. `pack` never overwrites a nonempty file that `find` would say isn't a pack.
9. When `pack` refuses, every file is as it was.
10. Which of its names an instrument goes by, on the bench or in a recipe, never changes the report.
11. No name ever stands for two instruments.
12. No hint, given or left out, changes what's counted, the recipes listed or the exit code. No known
    name is closer than the ones behind the hints for a spelling.
13. A recipe that's listed has all of its changes, with or without `--top`.
14. The recipes listed and the number not shown add up to the number found.
15. No file named on the command line is silently ignored.
16. When `pack` exits with 0, the pack that it wrote is undamaged.

## Other rules
- Names of recipes and instruments match whatever their case, extra spaces and invisible characters,
  such as zero-width spaces and soft hyphens. The first spelling in the recipes is the one that's
  printed. A name with nothing visible, or with a control character or a direction mark, is refused.
- An instrument in the names file is printed and ordered by its main name, as first spelled in that
  file's `instrument` column.
- Case follows Unicode's default rules, with nothing special for Turkish, so `KISKAÇ` isn't `Kıskaç`.
- A tab in a name counts as a space. A line of the CSV file ends only at LF or CR LF. Any other CR is
  refused there, and Unicode's other line breaks count as spaces in a name. On the bench, any of
  Unicode's line breaks ends a line, including a CR by itself.
- Invisible characters are ignored anywhere on the bench, even in a quantity.
- A pack in an older format is refused, with a message that says to make it again.
- Repeated rows of a recipe add up, and so do repeated lines on the bench, under any of an
  instrument's names.
- One instrument's quantity in one tray is from 1 to 4,294,967,295. Anything else is refused.
- The CSV file's columns may be in any order and case. Other columns and blank rows are ignored.
  A repeat of one of the three columns is refused, and so is a row with too many or too few cells.
- The names file follows the recipes' rules for columns, blank rows, cells and names. It may have
  just a header, repeated rows, and rows whose two names match.
- A names file in which a name would stand for two instruments is refused, at the first row that
  clashes with an earlier one. That includes a chain, where one instrument's other name is another's
  main name. If both of the row's cells clash, the message names the one under `instrument`.
- If both files have mistakes, the one in the names file is reported.
- An instrument is rarer if fewer recipes use it, whatever their quantities and names for it.
- Every name in the recipes or the names file is a known name.
- An unknown name on the bench counts as a piece to remove, and is pointed out in case it's
  misspelled. It gets hints, but is never taken for one of them.
- An instrument that's only in the names file is removed and ordered as unknown names are, by where
  it first comes on the bench. Its line is `In no recipe: 2 x Bone saw`, with no hint. The summary of
  `pack` doesn't count it.
- Hints come from the known names that need the fewest edits: at most two, or one if the unknown name
  has under five characters. An edit adds, drops or changes one character, so swapping two takes two.
- A character is what a person sees as one, such as a letter with all its accents. They're counted
  once case, extra spaces and invisible characters are set aside, so `ß` is two, like `SS`.
- Each hinted instrument is printed once, by its main name, in order of name. After five, the rest
  are only counted.
- An unknown name that's a valid quantity, a space and a known name, or failing that the other way
  round, also gets `For a quantity, write: 4 x Mosquito clamp`, after its `Did you mean` lines. That
  has the main name, and the number with no leading zeros. It's given even if another name is closer.
- If an unknown name's first line gave it a quantity, that whole line gets hints too, by the same rule
  as a name. They come last, as `For one piece, write: 1 x 10 x 10 gauze`, with their own cut after
  five, and may repeat an instrument that's hinted above. The name's later lines aren't compared.
- Only the first 100 different unknown names on the bench get hints of any kind. An instrument that's
  only in the names file isn't one of them. If there are more, the opening lines end with
  `No hints after the first 100 unknown names.`
- A bench line that's a whole known name, such as `1 x 2 forceps`, is one of that instrument. If it
  could also be a quantity of another known name, it's refused, unless both readings are one piece of
  the same instrument.
- The recipes in a tie are listed by name. Removals come before additions, each rarest first.
- `--top N` lists the N closest recipes, and any that tie with the last of them. It changes neither
  the search, the opening lines, the `Checked` line nor the exit code. If it leaves any out, a line
  such as `Not shown: 2 recipes.` comes right after the `Checked` line. N is a whole number, 1 or more.
  One that's too large for a signed 64-bit integer is refused, as it is for `-d`.
- An option that's given twice is refused even if its values match. The message has its long name.
- An empty bench, a CSV file with no recipes, and a pack that would overwrite its recipes or its names
  file are refused.
- An output that's a link, or a name such as /dev/stdout, is judged by the file that it leads to. So
  `-o /dev/stdout >> notes.txt` is refused, if that file has notes in it.
- A nonempty output that can't be read might not be a pack, so it's left alone, with exit code 3.
- `pack` prints its summary to standard error, so the pack itself can go to /dev/stdout. If standard
  error goes to the same file or pipe as the pack, the summary is left out. A terminal still gets it.
- A pack is never written through standard output or standard error to a nonempty ordinary file, by
  any name for that stream, with `>>` or with `<>`. That's refused with exit code 2.
- If standard error goes to the output, and that's a nonempty ordinary file, a `pack` that fails gives
  only its exit code, since a message would change the file. A mistake in the command line is still
  printed, since the output isn't known yet.
- If a stream's file holds more than the pack once it's written, `pack` exits with 3.
