# Notes

## Open questions about the spec
None.

## Rules that must always hold
1. The parts of a change add up exactly to the whole, and each day is in just one part.
2. A cold member or a cold city is never canceled out by a warm one: degree days are worked out for
   each city and member before any averaging, and a city counts in proportion to its population.
3. Data that hasn't arrived never looks like a change in the weather. An incomplete run is compared
   only on the cities, days and members that both runs contain. It affects nothing in a period but
   `arriving` and `skipped`. If it's before `to`, it doesn't affect the default change either, once
   any run before `to` is complete.
4. A piece that was accepted is never lost, so when temperatures get 200, their run has a value for
   each. Pieces that don't contradict each other may come in any order, or twice, and the answer is
   the same.
5. A piece or a declaration that's refused leaves nothing behind, and changes no report.
6. A server whose memory is full can still delete a run, and so make room.
7. A new run is never stored if it begins more than 300 days after the UTC date of its issue, and is
   never refused as too far ahead otherwise.
8. The stored observation of a day that's more than 300 days before today's UTC date changes only
   when the feed asks for that.
9. Each step of a period begins exactly where the one before it ended, and its parts add up exactly
   to its change. It's the same whatever `to` and `limit` are.
10. Outside `arriving`, every figure of a period rests on the whole region. A day never loses its
    figure at a later step.
11. Only a normal stands in for a day that has no figure. It never replaces a day's own figure,
    stands in for one city, or makes a day settled. With one, a period's `total` is never null, and
    is exactly the sum of its days.

## Other rules
- The latest run is the last one issued, and not the last to arrive.
- Two complete runs are each averaged over all their own members, even if one has more.
- In a change, nothing stands in for a missing city, so a past day is compared on the cities that
  have been observed so far.
- A half is rounded up. A day's figure is within 0.0001 of the exact one, and sums aren't rounded.
- In a period, a day with no forecast has a figure only if it's past and every city is observed.
- A complete run makes a step even if it moves no day of the period. A day is newly covered if it
  gains a figure, or else revised if the run covers it, or else observed if it has just become past
  and uses an observation. Any other day has no part, and doesn't change.
- A normal's places are counted as they're written, so `12.50000` gets 400.
- A report ignores an empty `run`, `from` or `to`. An empty `limit` gets 400, in a period and in a
  list of runs.
- Of several parameters that a route doesn't take, the reply names the first.
- To change a run's days or members, delete it and post it again. Declaring it waits until its old
  temperatures are gone, and gets 409 `being_removed` if someone deletes it at that very moment.
