# Notes

## Open questions
- **Is a swapped piece one difference or two?** Here it's two, one to remove and one to add, so the
  number of differences is the number of pieces that the technician handles.
- **How many differences are allowed?** The spec says only "a few pieces". The default is 6, which
  covers three swaps, and both commands take another number.

## Rules that must always hold
1. No recipe within the allowed number of differences is ever missed, and none beyond it is shown.
2. Duplicate instruments count separately: two clamps short is two differences.
3. Following the printed changes produces the recipe exactly.
4. Equally close recipes are shown as a tie, and a closer recipe always comes first.
5. The index holds only each recipe's rarest few items.
6. A damaged pack is refused, and isn't used to name a tray.
