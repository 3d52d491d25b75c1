# Reviews

## 2027-01-08, at 77b8a6c
**No bug was found.**

### What was tried, on the built program
- 7,000 random searches of 700 packs, against a plain search written for this review. They had other
  names, odd spellings, hints, ties, `-d` on both commands and `--top`, which hid recipes in 1,804.
  Every exit code and report agreed, apart from how many recipes were checked, which wasn't compared.
- The edges of `--top`, `-d` and quantities. Names that look like quantities or like the report's lines,
  inch marks, stray quotes, invisible characters, files joined twice, and a report or a pack as input.
- A pack cut short, or with a bit flipped, at each of its bytes. All 1,236 were refused.
- Outputs reached by hard, symbolic, dangling and looping links, or by `..`. Pipes, and full or closed
  streams. Two packers and a search on one file at once, 200 times each.
- A recipe of 300,000 instruments, a tie of 200,000, names of 2 MB, 200,000 columns and a bench of a
  million lines. Each took under a second.

### For the owner to decide
These follow README.md and NOTES.md, or neither rules them out, but they could hurt a user.

1. **A slip in a name like `10 x 10 gauze` hides the recipe, and gets no hint.** Dressing has one
   `10 x 10 gauze` and one `Probe`. A bench of `10 × 10 gauze` and `Probe` is 11 pieces, and nothing is
   found. The report says `In no recipe, so check the spelling: 10 x 10 gauze`, which is just how the
   recipe spells it. `10 x 10 gauz` gets no hint either, though it's one edit away. The rule that these
   are ten pieces is older than the hints. Should a whole line that's close to a known name get one?
2. **`--top` can list far more than N.** With 200,000 recipes tied, `--top 1` lists them all. The ticket
   asks for just N, and SPEC.md for ties to be shown. This is the open question in NOTES.md.
3. **A wrong row in the names file gives a false exact match.** With the row
   `Mosquito clamp,Kelly clamp`, a bench of `Mosquito clamp` is an `Exact match` for a recipe of one
   Kelly clamp. README.md warns of this, but the report doesn't show that another name was used.
4. **Rows that are there twice add up, with no warning.** A recipe `A,Probe,1` that's pasted in twice
   tells the technician to add a second probe. `Minor` and `MINOR` likewise become one recipe.
5. **A file that appears at the output while `pack` is saving is lost.** Notes written there after the
   hidden temporary file appeared were replaced by the pack, with exit code 0. It takes close timing.
6. **`pack -o /dev/stdout >> old.pack` exits with 0, and leaves a damaged pack.** So does
   `-o /dev/stdout > new.pack 2>&1`. `find` refuses both, so no tray is misnamed.

Three limits that the owner has already accepted are as described. Notes that begin `TRAYS TO REPAIR`
are replaced by `pack -o`. An edited pack with a corrected checksum names the wrong recipe. And `KISKAÇ`
isn't `Kıskaç`, though it now gets a hint.
