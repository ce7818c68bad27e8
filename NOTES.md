# Notes

## Open questions about the spec
- **Does a run that's partly in get credit for its new days?** The spec compares an incomplete run
  only on what both runs contain, and that's taken at its word. Until both runs are complete, the
  whole change is revised days. New days and past days are listed, and count for nothing yet.
- **Where does a day go that drops out of the forecast with no observation?** The spec has three
  parts, and none fits. Such a day is listed and left out of both totals, so it never shows as a
  fall in demand.
- **What stands in for a missing city?** Nothing. A day is weighted over the cities that can be
  compared, and the reply gives their population beside the region's. Early in a run, a small town
  can therefore speak for the whole region.
- **Which units?** Temperatures are daily means in degrees Celsius, and so are the bases.
- **Who may call it?** The spec names feeds and analysts, so there are tokens that write and tokens
  that only read.

## Rules that must always hold
1. The parts of a change add up exactly to the whole, and each day is in just one part.
2. A cold member or a cold city is never canceled out by a warm one: degree days are worked out for
   each city and member before any averaging.
3. Data that hasn't arrived never looks like a change in the weather: an incomplete run is compared
   only on the cities, days and members that both runs contain.
4. A city counts in proportion to its population.
5. A piece that was accepted is never lost, and one that was refused leaves nothing behind. Pieces
   may come in any order, or twice, and the answer is the same.
