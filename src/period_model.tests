// A slow, plain version of a period's report, written from its tickets. It uses none of the
// server's code, and works out every figure from scratch, for every run. Temperatures are in
// hundredths of a degree, amounts are in ten-thousandths, and a day is its number in January 2027.

pub data Issue { day: Int, hour: Int, first_day: Int, last_day: Int, members: Int }

pub fn Issue.name(self) -> Text { "2027-01-{@day.zero_pad(2)}T{@hour.zero_pad(2)}:00:00.000Z" }

fn Issue.covers(self, day: Int) -> Bool { @first_day <= day <= @last_day }

// A cell is a run's name, a city, a day and a member.
pub data Archive {
  base: Int = 0,
  populations: Map<Text, Int> = Map(),
  runs: List<Issue> = [],  // oldest first
  cells: Map<(Text, Text, Int, Int), Int> = Map(),
  observed: Map<(Text, Int), Int> = Map(),
  today: Int = 60,  // A scene begins on March 1.
}

fn Archive.members(self, run: Issue, city: Str, day: Int) -> List<Int?> {
  List.filled_by(run.members, member => @cells.get((run.name(), city, day, member)))
}

pub fn Archive.is_complete(self, run: Issue) -> Bool {
  for city, _ in @populations {
    for day in run.first_day..=run.last_day {
      if @members(run, city, day).has(none) { return false }
    }
  }

  true
}

// The run that a change to `to` is from by default.
pub fn Archive.default_from(self, to: Issue) -> Issue? {
  earlier = @runs.filter(run => run.name() < to.name())
  earlier.filter(run => @is_complete(run)).last() else earlier.last()
}

fn nearest(total: Int, count: Int) -> Int { total / count + Int(2 * (total % count) >= count) }

// Each city is its population and its temperatures.
fn Archive.demand(self, cities: [(Int, List<Int>)]) -> Int {
  var total = 0
  for (people, temperatures) in cities {
    total += people * nearest(temperatures.sum(it => max(@base - it, 0) * 100), temperatures.size)
  }

  nearest(total, cities.sum(city => city.0))
}

fn Archive.forecast(self, day: Int, as_of: Issue) -> Issue? {
  @runs.filter(run => run.name() <= as_of.name() and @is_complete(run) and run.covers(day)).last()
}

data Figure { amount: Int, run: Text?, observed_population: Int }

fn Archive.figure(self, day: Int, as_of: Issue) -> Figure? {
  var cities = List<(Int, List<Int>)>(), run: Text? = none, observed_population = 0
  for city, people in @populations {
    if day < as_of.day and @observed.get((city, day)) is some(actual) {
      cities.push((people, [actual]))
      observed_population += people
    } else {
      forecast = try @forecast(day, as_of)
      cities.push((people, @members(forecast, city, day).filter_map(it => it)))
      run = forecast.name()
    }
  }

  Figure { amount: @demand(cities), run, observed_population }
}

fn amount(units: Int) -> Text {
  "{if units < 0 { "-" } else { "" }}{units.abs() / 10_000}.{(units.abs() % 10_000).zero_pad(4)}"
}

fn quoted(text: Str?) -> Text {
  if text is some(it) { "\"{it}\"" } else { "null" }
}

fn date(day: Int) -> Text { quoted("2027-01-{day.zero_pad(2)}") }

fn object(fields: [(Text, Text)]) -> Text {
  "\{{fields.map(((name, value)) => "\"{name}\":{value}").join(",")}}"
}

fn Archive.part(self, day: Int, previous: Issue?, run: Issue) -> Text? {
  now = try @figure(day, run)
  before = previous else return "newly_covered"
  if @figure(day, before) is none { return "newly_covered" }
  if run.covers(day) { return "revised" }
  if before.day <= day < run.day and now.observed_population > 0 { "observed" } else { none }
}

fn Archive.amount_of(self, day: Int, as_of: Issue?, normal: Int?) -> Int? {
  @figure(day, as_of else return normal)?.amount else normal
}

fn Archive.sum(self, days: [Int], as_of: Issue?, normal: Int?) -> Int {
  days.filter_map(day => @amount_of(day, as_of, normal)).sum()
}

fn Archive.moved(self, day: Int, previous: Issue?, run: Issue, normal: Int?) -> Int {
  if @part(day, previous, run) is none { return 0 }
  @sum([day], run, normal) - @sum([day], previous, normal)
}

fn Archive.step(self, days: [Int], previous: Issue?, run: Issue, normal: Int?) -> Text {
  parts: List<Text> = ["revised", "newly_covered", "observed"]
  by_part = parts.map(part => {
    in_part = days.filter(day => @part(day, previous, run) == part)
    (part, amount(in_part.sum(day => @moved(day, previous, run, normal))))
  })

  totals = object([
    ("before", amount(@sum(days, previous, normal))),
    ("after", amount(@sum(days, run, normal))),
    ("change", amount(days.sum(day => @moved(day, previous, run, normal)))),
    ("parts", object(by_part)),
  ])

  since = previous?.name() else ""
  object([
    ("issued", quoted(run.name())),
    ("totals", totals),
    ("covered", "{days.count(day => @figure(day, run) is not none)}"),
    ("skipped", "{@runs.count(it => since < it.name() < run.name())}"),
  ])
}

fn Archive.day(self, day: Int, previous: Issue?, run: Issue, normal: Int?) -> Text {
  figure = @figure(day, run)
  object([
    ("day", date(day)),
    ("degree_days", if @amount_of(day, run, normal) is some(it) { amount(it) } else { "null" }),
    ("part", quoted(@part(day, previous, run))),
    ("change", amount(@moved(day, previous, run, normal))),
    ("run", quoted(figure?.run)),
    ("observed_population", "{figure?.observed_population else 0}"),
  ])
}

// Returns the JSON of the days that are listed, and of their summed change.
fn Archive.arriving(self, days: [Int], to: Issue) -> (Text, Text) {
  var listed = List<Text>(), total = 0
  for day in days {
    forecast = @forecast(day, to) else continue
    var was = List<(Int, List<Int>)>(), now = List<(Int, List<Int>)>()
    for city, people in @populations {
      (earlier, later) = (@members(forecast, city, day), @members(to, city, day))
      pairs = List
        .filled_by(min(earlier.size, later.size), it => (earlier[it], later[it]))
        .filter_map(pair => (try pair.0, try pair.1))
      if pairs.is_empty() { continue }
      was.push((people, pairs.map(pair => pair.0)))
      now.push((people, pairs.map(pair => pair.1)))
    }

    if now.is_empty() { continue }
    total += @demand(now) - @demand(was)
    listed.push(object([
      ("day", date(day)),
      ("part", quoted("revised")),
      ("population", "{now.sum(city => city.0)}"),
      ("before", amount(@demand(was))),
      ("after", amount(@demand(now))),
      ("change", amount(@demand(now) - @demand(was))),
    ]))
  }

  ("[{listed.join(",")}]", amount(total))
}

// Returns the JSON of each field of the reply by its path, or none if it has to be a 404.
pub fn Archive.report(
  self,
  days: [Int],
  to: Issue,
  normal: Int?,
  limit: Int,
) -> List<(Text, Text)>? {
  complete = @runs.filter(run => run.name() <= to.name() and @is_complete(run))
  last = try complete.last()
  steps =
    List.filled_by(complete.size, at => @step(days, complete.get(at - 1), complete[at], normal))
  listed = days.map(day => @day(day, complete.get(complete.size - 2), last, normal))
  figures = days.filter_map(day => @figure(day, last))
  is_whole = figures.size == days.size
  is_over = days[days.size - 1] < @today
  var fields: List<(Text, Text)> = [
    ("population", "{@populations.values().sum()}"),
    ("steps", "[{steps.last_items(limit).join(",")}]"),
    ("days", "[{listed.join(",")}]"),
    (
      "total",
      if is_whole or normal is not none { amount(@sum(days, last, normal)) } else { "null" },
    ),
    ("settled", "{is_over and is_whole and figures.all(it => it.run is none)}"),
  ]

  if @is_complete(to) { return fields + [("arriving", "null")] }
  (compared, change) = @arriving(days, to)
  fields.push(("arriving.run.issued", quoted(to.name())))
  fields + [("arriving.days", compared), ("arriving.change", change)]
}
