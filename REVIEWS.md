# Reviews

Each review describes the program as it was then. The owner has since decided items 1, 2, 5, 7, 9
and 10, and README.md and NOTES.md say what holds now.

## 2027-01-09, at d6304ca: no bug found

### What was tried, on the built program
- **Answers.** 35,000 replies to `period`, `change` and `demand` matched a model written for this
  review, in every field. Runs came out of order, stayed incomplete, and were corrected or deleted.
  Regions were redefined, normals came and went, and the server was killed 108 times.
- **Input.** About 45 spellings of `normal`, odd and repeated JSON fields, numbers at and past each
  limit, times with offsets, microseconds or a leap second, and the years 0 and 9999.
- **Callers.** No token, a wrong one and a reader's. Repeated pieces. Eight callers deleting,
  declaring, posting and reading one run at once. Ten kills during concurrent posts lost no accepted
  piece, and left none half saved.
- **Storage.** A journal that's cut short, altered or missing stops the server from starting, and so
  does a second server on the same folder. A linked folder works.
- **Size.** Reports on two runs of 10 million temperatures took 0.3 s. A 366-day period over 1,460
  runs of 500 cities, 16 days and one member took 1 s, and 3 s when all but one were incomplete.
- **Full memory.** Reports, deletions and restarts still worked at 64, 128 and 256 MB. At 64 MB, it
  took up to three deleted runs to make room for a new one that came as a single largest piece.

### For the owner to decide
Each of these follows README.md or NOTES.md, but could hurt a user. The region has base 18, and
cities of population 3 and 1.

1. **An observation with the wrong year overwrites last year's.** A period of 2026-01-05 was settled
   at 10.0000. Posting -2 °C for that day, meant for 2027-01-05, got 200 with `corrected` 2. The
   total became 20.0000, still `settled`, and the old values were gone. Should correcting an old
   observation have to be asked for?
2. **A period can be `settled` before its last day is over.** Today may be observed, and a run may
   be issued a day from now. At 02:26 UTC on January 9, observations of that day and a complete run
   issued `2027-01-10T00:00:00Z` made January 9 `settled`. Should it wait for the day to end?
3. **Adding a city takes away a settled period.** No old run is complete any more, so the period got
   404, though all three cities were observed on its one day. It stays so until some run has the new
   city. Should a period that's fully observed need a run?
4. **A normal hides a lost forecast.** January 1 and 2 totaled 20.0000 with `normal=12.5`. Deleting
   the only run that covered January 1 made it 22.5000. Observing the larger city at -2 °C that day
   left the day at 12.5000, though that city alone gives it 15. `covered` and the day's null `run`
   are the only signs. Should a normal stand in for a past day that's partly observed?
5. **With a normal, a newly covered day can lower the period.** A day that's first forecast at 10
   gives `newly_covered` -2.5000 with `normal=12.5`, and 10.0000 without. This is the open question
   in NOTES.md.
6. **A late repeat of a piece undoes a correction.** Posting 8 °C, then 2 °C, and then the first
   piece again left 8 °C. Only the feed's `corrected` count shows it.
7. **A period ignores `run=`,** which is what a demand calls `to=`. It answered for the latest run,
   with no warning. Should an unknown parameter get 400?
8. **A run with last year in both its issue and its days is accepted.** The change went on showing
   the two runs before it, and the run gave a forecast to that day of last year.

## 2027-01-09, at 6d8dca6: no bug found
This review looked where the one above didn't. It didn't check what README.md calls proved.

### What was tried, on the built program
- **Upgrades.** Data saved by the first release (949512c) gave the same replies, after a kill or a
  clean stop. Its runs could be deleted and declared again, and one that began too far ahead stayed.
- **Lists.** Pages of 1 to 200 runs, models whose names begin alike, runs on both sides of 1970, a
  cursor whose run was deleted, and 4,000 damaged cursors.
- **Requests.** Idempotency keys across feeds and a restart, repeated parameters, gzip, two bodies
  in one, the largest piece and region when indented, odd token settings, and README.md's example.
- **Load.** 64 feeds at once lost nothing, and readers never saw half a piece. Eight of the largest
  runs were deleted and declared again at once in under 2 s, and a period that was being read didn't
  change. A period of a model with 50,000 runs took 0.03 s.
- **Memory.** It stayed level while 6,000 runs were posted and all but the last 150 deleted. Filled
  by several feeds at 256 MB, 512 MB and 2 GB, the server restarted with all of its data. A full
  server could delete runs while 24 analysts read long periods.
- **Storage.** 30 kills and stops, many of them while the store compacted, lost no accepted piece.
  Pieces got 507 while a limit on file size made writes fail, and were taken once it was lifted.
  Each of the store's files was cut, altered and removed in turn, and the server either had all of
  its data or didn't start.

### For the owner to decide
These go on from the list above, with the same region.

9. **One abandoned run blanks the next change.** January 1's run gave 8 °C for four days, January
   2's was declared and never posted, and January 3's gave 2 °C for four days. The change was a
   provisional 0.0000 with no days, though with `from=` January 1 it was 44.0000. Should `from`
   default to the last complete run, as a period's steps do?
10. **A piece that's sent again under its `idempotency-key` isn't stored, even in a new run.** A run
    was posted, deleted and declared with other days, as NOTES.md says to. The same piece and key
    got 200 with `added` 2, but `received` stayed 0. That reply's only sign is the header
    `x-already-done`. A key also prevents item 6, for a day. Should README.md describe keys?
11. **A change and a period can disagree on whether a day is observed.** A midnight run gave 8 °C
    for January 1 to 3, that noon's gave 8 °C for January 2 to 4, and January 1 was observed at
    -2 °C. The change was 20.0000, with 10.0000 observed. For January 1 to 4, the period's step
    between the same runs was 10.0000, with none observed. Should README.md warn of that?
12. **An observation for a misspelled city is accepted.** Posting -2 °C for `olso` and 8 °C for
    `bergen` got `added` 2. The day kept Oslo's forecast and showed 10.0000, where 17.5000 was meant.
    Only `observed_population` and `settled` show it. Should a feed be told of cities in no region?
13. **Long reports can hold off the feeds.** With 80 million temperatures in 768 MB, which is under
    half of it, 24 callers kept asking for a 366-day period. Over 70% of the posts to those runs got
    503 for lack of memory. With four callers, none did. Should README.md tell feeds to retry?
14. **`/healthz` says `ok` while nothing can be saved.** Once the data folder was replaced under a
    running server, every post got 503, and `/healthz` still got 200. Should it fail then?
