# Notes

## Open questions about the spec
None.

## Rules that must always hold
1. The parts of a change add up exactly to the whole, and each day is in just one part.
2. A cold member or a cold city is never canceled out by a warm one: degree days are worked out for
   each city and member before any averaging.
3. Data that hasn't arrived never looks like a change in the weather: an incomplete run is compared
   only on the cities, days and members that both runs contain.
4. A city counts in proportion to its population.
5. A piece that was accepted is never lost, and one that was refused leaves nothing behind. Pieces
   that don't contradict each other may come in any order, or twice, and the answer is the same.
6. A server whose memory is full can still delete a run, and so make room.
7. A new run is never stored if it begins more than 300 days after the UTC date of its issue, and is
   never refused as too far ahead otherwise.
8. A refused declaration changes no run and no report.
9. Each step of a period begins exactly where the one before it ended, and its parts add up exactly
   to its change. It's the same whatever `to` and `limit` are.
10. Outside `arriving`, every figure of a period rests on the whole region. A day never loses its
    figure at a later step.
11. An incomplete run affects nothing in a period but `arriving` and `skipped`.
12. With a normal, a period's `total` is never null, and is exactly the sum of its days.
13. A day that has a figure of its own shows that figure, whatever the normal is. Without a normal,
    nothing stands in for a day that has none.
14. When temperatures get 200, their run has a value for each.
15. Once a run before `to` is complete, no incomplete run before `to` affects the default change.
16. An old day's stored observation changes only when the feed asks for that. A day is old if it's
    more than 300 days before today's UTC date.

## Other rules
- A run is complete for a region when each of the region's cities has every declared day and member.
  Other cities are stored, and make no difference to its reports.
- While either run of a change is incomplete, only revised days count. New days and past days are
  listed, and count for nothing yet.
- A change has three parts and no fourth. A day that drops out of the forecast with no observation
  is listed and left out of both totals, also where long and short runs alternate.
- In a change, nothing stands in for a missing city. A day is weighted over the cities that can be
  compared.
- Two complete runs are each averaged over all their own members, even if one has more.
- In a change, a day is replaced by observations if the earlier run covers it and the later run
  begins after it. While the later run covers a day, its observation is ignored, so an old revision
  stays a revision.
- In a change, a past day is compared on the cities that have been observed so far.
- A newly covered day counts in full, from zero. In a period with a normal, it counts from that.
- A half is rounded up. A day's figure is within 0.0001 of the exact one, and sums aren't rounded.
- An incomplete run's demand has no total.
- In a period, as of a complete run, a day's forecast is from the latest complete run up to that one
  that covers it, however long ago that was issued.
- In a period, a day is past if it's before the UTC date of the run's issue. Each observed city then
  uses its observation, and the others keep their forecast. A day with no forecast has a figure only
  if it's past and every city is observed.
- Every complete run makes a step, even one that moves no day of the period. A day is newly covered
  if it gains a figure, or else revised if the run covers it, or else observed if it has just become
  past and uses an observation. Any other day has no part, and doesn't change.
- A normal isn't a figure. It stands in for a whole day, and never for one city of it. That day isn't
  covered or settled, and `arriving` compares nothing with it.
- A normal's places are counted as they're written, so `12.50000` gets 400.
- A period has 1 to 366 days. Its parameters are checked before its region, model and run are looked
  up. An empty `limit` gets 400, as it does in a list of runs.
- Posting another value for a temperature or an observation corrects it, though an old day's
  observation takes `correct_old`. The last to arrive wins, even within one piece, so order matters
  for corrections alone.
- An observation can't be removed, and stays when a run is deleted.
- Redefining a region changes its reports on old runs too. Both runs always use the same definition.
- A report ignores an empty `run`, `from` or `to`.
- Of several parameters that a route doesn't take, the reply names the first.
- The latest run is the last one issued, and not the last to arrive.
- To change a run's days or members, delete it and post it again. Declaring it waits until its old
  temperatures are gone, and gets 409 `being_removed` if someone deletes it at that very moment.
- A run can't begin before the UTC date of its issue, or be issued more than a day from now.
- A declaration gets `too_far_ahead` only if nothing else is wrong with it.
- A run that's already stored stays, however far ahead it begins, and is used like any other. Once
  it's deleted, declaring it makes a new run.
- An observation can't be for a date after today's in UTC. Today may be observed before it's over.
- A run holds at most 100,000 pairs of a city and a day. Cities in no region count toward that.
- Temperatures and bases are in degrees Celsius.
- There are two kinds of token: a writer's, for feeds, and a reader's, for analysts.
