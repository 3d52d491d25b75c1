# Reviews

## 2027-01-08, at 77b8a6c
**No bug was found.**

### What was tried, on the built program
- 7,000 random searches of 700 packs, against a plain search written for this review. They had other
  names, odd spellings, hints, ties, `-d` on both commands and `--top`, which hid recipes in 1,804.
  Every exit code and report agreed, apart from how many recipes were checked, which wasn't compared.
- The edges of `--top`, `-d` and quantities. Names that look like quantities or like the report's lines,
  inch marks, stray quotes, invisible characters, files joined twice, and a report or a pack as input.
- A pack cut short, or with a bit flipped, at each of its bytes. All 1,236 were refused.
- Outputs reached by hard, symbolic, dangling and looping links, or by `..`. Pipes, and full or closed
  streams. Two packers and a search on one file at once, 200 times each.
- A recipe of 300,000 instruments, a tie of 200,000, names of 2 MB, 200,000 columns and a bench of a
  million lines. Each took under a second.

### For the owner to decide
These follow README.md and NOTES.md, or neither rules them out, but they could hurt a user.

1. **A slip in a name like `10 x 10 gauze` hides the recipe, and gets no hint.** Dressing has one
   `10 x 10 gauze` and one `Probe`. A bench of `10 × 10 gauze` and `Probe` is 11 pieces, and nothing is
   found. The report says `In no recipe, so check the spelling: 10 x 10 gauze`, which is just how the
   recipe spells it. `10 x 10 gauz` gets no hint either, though it's one edit away. The rule that these
   are ten pieces is older than the hints. Should a whole line that's close to a known name get one?
2. **`--top` can list far more than N.** With 200,000 recipes tied, `--top 1` lists them all. The ticket
   asks for just N, and SPEC.md for ties to be shown. This is the open question in NOTES.md.
3. **A wrong row in the names file gives a false exact match.** With the row
   `Mosquito clamp,Kelly clamp`, a bench of `Mosquito clamp` is an `Exact match` for a recipe of one
   Kelly clamp. README.md warns of this, but the report doesn't show that another name was used.
4. **Rows that are there twice add up, with no warning.** A recipe `A,Probe,1` that's pasted in twice
   tells the technician to add a second probe. `Minor` and `MINOR` likewise become one recipe.
5. **A file that appears at the output while `pack` is saving is lost.** Notes written there after the
   hidden temporary file appeared were replaced by the pack, with exit code 0. It takes close timing.
6. **`pack -o /dev/stdout >> old.pack` exits with 0, and leaves a damaged pack.** So does
   `-o /dev/stdout > new.pack 2>&1`. `find` refuses both, so no tray is misnamed.

Three limits that the owner has already accepted are as described. Notes that begin `TRAYS TO REPAIR`
are replaced by `pack -o`. An edited pack with a corrected checksum names the wrong recipe. And `KISKAÇ`
isn't `Kıskaç`, though it now gets a hint.

## 2027-01-08, at e8358c9
**No bug was found.** This review looked where the one above didn't, and its six cases are still open.

### What was tried, on the built program
- 15,000 pairs of recipes and names files, many with stray quotes, commas or line breaks, or cut short,
  against a reader written for this review. The 10,348 refusals named the right file, and the right line
  where a row was at fault. The other 4,652 packs were decoded separately, and had the right names,
  recipes, order of rarity and index. A search of each gave the right counts in its `Checked` line.
- 144,273 Unicode characters as names, and 200,000 mixes of case and accents, against Python's case
  folding. The same spellings matched, both in recipes and on the bench.
- Typing at a terminal: Ctrl-D in the middle of a line, Ctrl-C, an arrow key, a hangup, a stop and a
  resume, and the pack emptied meanwhile. Also a slow pipe that doesn't block.
- 100 runs of `pack`, with 51 killed while saving, and a save that hit a limit on file size. Each left the
  old pack or the new one, and no stray file outlasted the next run. Also file modes and odd paths.
- 8,000 packs with changed bytes and a corrected checksum. None caused a panic or a hang.
- UTF-16, semicolons, the two CSV files swapped, and other ways to write a quantity, such as
  `4 Mosquito clamp` or `Mosquito clamp x 4`. Each was refused, or pointed out as an unknown name.
- Hints for 20 lines among 100,000 Greek, Korean or Vietnamese names of 100 characters: about 0.5 s.

Refusals for lack of permission weren't tried, since the review ran as root.

### For the owner to decide
These too follow README.md and NOTES.md, or neither rules them out.

7. **The wrong file as the bench can take minutes, if the names file is large.** `find PACK recipes.csv`
   takes each row for an unknown name, and looks for its hints. With 5,000 recipes in 175,000 rows, and
   100,000 known names such as `Maker3 Mayo scissors curved 10 cm`, it was silent for 249 s, and then
   gave no hint and found nothing. With just the 4,000 main names it took 2.5 s. README.md does say that
   each unknown name is compared with every known one. Should hints stop after so many unknown names?
8. **A second `--names` silently replaces the first.** Say a.csv has `Snap,Mosquito clamp`, and b.csv has
   `Needle driver,Needle holder`. `pack demo/recipes.csv -o x --names a.csv --names b.csv` exits with 0,
   and never opens a.csv. A complete Suture (Ward) tray with `4 x Snap` then finds no recipe, and is told
   to check that spelling. Someone with a names file for each maker could do this. Should it be refused?
9. **A CSV file that's cut short can be packed with no warning.** Take the rows `Minor,Probe,1`,
   `Minor,Towel clip,12` and `Minor,Bone saw,1`, cut just after the `1` of `12`. One probe and one towel
   clip are then an `Exact match` for Minor. Only the missing last line break shows the cut, and CSV
   allows that. A cut between rows wouldn't show at all.
10. **`pack -o` refuses a named pipe, and `-o >(command)`.** It exits with 3 and a clear message, and
    nothing is lost. An earlier ticket says that writing to a pipe "works as before", but these failed
    before it too, at c0e0ec6. `-o /dev/stdout | command` works.
