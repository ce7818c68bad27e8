// What a test has posted, for the plain models to work from. It uses none of the server's code.
// Temperatures are in hundredths of a degree, and a day is its number in January 2027.

pub data Run { issue_day: Int, issue_hour: Int = 0, first_day: Int, last_day: Int, members: Int }

pub fn Run.issued(self) -> Text {
  "2027-01-{@issue_day.zero_pad(2)}T{@issue_hour.zero_pad(2)}:00:00.000Z"
}

pub fn Run.covers(self, day: Int) -> Bool { @first_day <= day <= @last_day }

pub data Region { base: Int = 0, populations: Map<Text, Int> = Map() }

pub fn Region.population(self) -> Int { @populations.values().sum() }

pub data Posted {
  region: Region = Region {},                       // the one that's being reported on
  runs: List<Run> = [],                             // oldest first
  cells: Map<(Text, Text, Int, Int), Int> = Map(),  // by time of issue, city, day and member
  observed: Map<(Text, Int), Int> = Map(),          // by city and day
}

pub fn Posted.add_run(edit self, run: Run) {
  @runs.push(run)
  @runs.sort_by(it => (it.issue_day, it.issue_hour))
}

pub fn Posted.remove_run(edit self, issued: Str) {
  @runs.retain(it => it.issued() != issued)
  @cells.retain((cell, _) => cell.0 != issued)
}

pub fn Posted.cell(self, run: Run, city: Str, day: Int, member: Int) -> Int? {
  @cells.get((run.issued(), city, day, member))
}

pub fn Posted.members(self, run: Run, city: Str, day: Int) -> List<Int?> {
  List.filled_by(run.members, member => @cell(run, city, day, member))
}

pub fn Posted.is_complete(self, run: Run) -> Bool {
  for city, _ in @region.populations {
    for day in run.first_day..=run.last_day {
      if @members(run, city, day).has(none) { return false }
    }
  }

  true
}
