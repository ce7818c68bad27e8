// A slow, plain version of a period's report, written from its tickets. It uses none of the
// server's code, and works out every figure from scratch, for every run. It rounds as README.md
// says, so a reply has to match it exactly. Amounts are in ten-thousandths of a degree day.
import ./posted { Posted, Run }

fn nearest(total: Int, count: Int) -> Int { total / count + Int(2 * (total % count) >= count) }

// Each city is its population and its temperatures.
fn Posted.demand(self, cities: [(Int, List<Int>)]) -> Int {
  var total = 0
  for (people, temperatures) in cities {
    total += people
      * nearest(temperatures.sum(it => max(@region.base - it, 0) * 100), temperatures.size)
  }

  nearest(total, cities.sum(city => city.0))
}

fn Posted.forecast(self, day: Int, as_of: Run) -> Run? {
  @runs
    .filter(run => run.issued() <= as_of.issued() and @is_complete(run) and run.covers(day))
    .last()
}

data Figure { amount: Int, run: Text?, observed_population: Int }

fn Posted.figure(self, day: Int, as_of: Run) -> Figure? {
  var cities = List<(Int, List<Int>)>(), run: Text? = none, observed_population = 0
  for city, people in @region.populations {
    if day < as_of.issue_day and @observed.get((city, day)) is some(actual) {
      cities.push((people, [actual]))
      observed_population += people
    } else {
      forecast = try @forecast(day, as_of)
      cities.push((people, @members(forecast, city, day).filter_map(it => it)))
      run = forecast.issued()
    }
  }

  Figure { amount: @demand(cities), run, observed_population }
}

fn amount(units: Int) -> Text {
  "{if units < 0 { "-" } else { "" }}{units.abs() / 10_000}.{(units.abs() % 10_000).zero_pad(4)}"
}

fn quoted(text: Str?) -> Text {
  if text is some(it) { "\"{it}\"" } else { "null" }
}

fn date(day: Int) -> Text { quoted("2027-01-{day.zero_pad(2)}") }

fn object(fields: [(Text, Text)]) -> Text {
  "\{{fields.map(((name, value)) => "\"{name}\":{value}").join(",")}}"
}

fn Posted.part(self, day: Int, previous: Run?, run: Run) -> Text? {
  now = try @figure(day, run)
  before = previous else return "newly_covered"
  if @figure(day, before) is none { return "newly_covered" }
  if run.covers(day) { return "revised" }
  if before.issue_day <= day < run.issue_day and now.observed_population > 0 {
    "observed"
  } else {
    none
  }
}

fn Posted.amount_of(self, day: Int, as_of: Run?, normal: Int?) -> Int? {
  @figure(day, as_of else return normal)?.amount else normal
}

fn Posted.sum(self, days: [Int], as_of: Run?, normal: Int?) -> Int {
  days.filter_map(day => @amount_of(day, as_of, normal)).sum()
}

fn Posted.moved(self, day: Int, previous: Run?, run: Run, normal: Int?) -> Int {
  if @part(day, previous, run) is none { return 0 }
  @sum([day], run, normal) - @sum([day], previous, normal)
}

fn Posted.step(self, days: [Int], previous: Run?, run: Run, normal: Int?) -> Text {
  parts: List<Text> = ["revised", "newly_covered", "observed"]
  by_part = parts.map(part => {
    in_part = days.filter(day => @part(day, previous, run) == part)
    (part, amount(in_part.sum(day => @moved(day, previous, run, normal))))
  })

  totals = object([
    ("before", amount(@sum(days, previous, normal))),
    ("after", amount(@sum(days, run, normal))),
    ("change", amount(days.sum(day => @moved(day, previous, run, normal)))),
    ("parts", object(by_part)),
  ])

  since = previous?.issued() else ""
  object([
    ("issued", quoted(run.issued())),
    ("totals", totals),
    ("covered", "{days.count(day => @figure(day, run) is not none)}"),
    ("skipped", "{@runs.count(it => since < it.issued() < run.issued())}"),
  ])
}

fn Posted.day(self, day: Int, previous: Run?, run: Run, normal: Int?) -> Text {
  figure = @figure(day, run)
  object([
    ("day", date(day)),
    ("degree_days", if @amount_of(day, run, normal) is some(it) { amount(it) } else { "null" }),
    ("part", quoted(@part(day, previous, run))),
    ("change", amount(@moved(day, previous, run, normal))),
    ("run", quoted(figure?.run)),
    ("observed_population", "{figure?.observed_population else 0}"),
  ])
}

// Returns the JSON of the days that are listed, and of their summed change.
fn Posted.arriving(self, days: [Int], to: Run) -> (Text, Text) {
  var listed = List<Text>(), total = 0
  for day in days {
    forecast = @forecast(day, to) else continue
    var was = List<(Int, List<Int>)>(), now = List<(Int, List<Int>)>()
    for city, people in @region.populations {
      (earlier, later) = (@members(forecast, city, day), @members(to, city, day))
      pairs = List
        .filled_by(min(earlier.size, later.size), it => (earlier[it], later[it]))
        .filter_map(pair => (try pair.0, try pair.1))
      if pairs.is_empty() { continue }
      was.push((people, pairs.map(pair => pair.0)))
      now.push((people, pairs.map(pair => pair.1)))
    }

    if now.is_empty() { continue }
    total += @demand(now) - @demand(was)
    listed.push(object([
      ("day", date(day)),
      ("part", quoted("revised")),
      ("population", "{now.sum(city => city.0)}"),
      ("before", amount(@demand(was))),
      ("after", amount(@demand(now))),
      ("change", amount(@demand(now) - @demand(was))),
    ]))
  }

  ("[{listed.join(",")}]", amount(total))
}

// Returns the JSON of each field of the reply by its path, or none if it has to be a 404.
pub fn report(
  posted: Posted,
  days: [Int],
  to: Run,
  normal: Int?,
  limit: Int,
  today: Int,
) -> List<(Text, Text)>? {
  complete = posted.runs.filter(run => run.issued() <= to.issued() and posted.is_complete(run))
  last = try complete.last()
  steps = List.filled_by(
    complete.size,
    at => posted.step(days, complete.get(at - 1), complete[at], normal),
  )
  listed = days.map(day => posted.day(day, complete.get(complete.size - 2), last, normal))
  figures = days.filter_map(day => posted.figure(day, last))
  is_whole = figures.size == days.size
  is_over = days[days.size - 1] < today
  var fields: List<(Text, Text)> = [
    ("population", "{posted.region.population()}"),
    ("steps", "[{steps.last_items(limit).join(",")}]"),
    ("days", "[{listed.join(",")}]"),
    (
      "total",
      if is_whole or normal is not none { amount(posted.sum(days, last, normal)) } else { "null" },
    ),
    ("settled", "{is_over and is_whole and figures.all(it => it.run is none)}"),
  ]

  if posted.is_complete(to) { return fields + [("arriving", "null")] }
  (compared, change) = posted.arriving(days, to)
  fields.push(("arriving.run.issued", quoted(to.issued())))
  fields + [("arriving.days", compared), ("arriving.change", change)]
}
