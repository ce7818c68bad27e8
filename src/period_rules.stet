// What a period's report has to be, for the claims in period.stet. None of this runs, and it's kept
// apart from the code so that one slip can't change both.
part of period

// Whether this is the day as the step of the last of `runs` leaves it.
spec fn PeriodDay.is_of(
  self,
  state: State,
  region: Region,
  runs: [Forecast],
  normal: Daily?,
) -> Bool {
  basis = figure.basis_of(state, region, runs, @day)
  is_right_amount = if basis.has_figure(state, region) {
    @degree_days is some(amount) and amount.units == basis.amount(state, region)
  } else {
    @degree_days == normal
  }

  is_right_amount
    and @part == steps.part_on(@day, state, region, runs)
    and @change.units == steps.change_on(@day, state, region, runs, normal else 0)
    and @run == basis.forecast_in_use(state, region)?.issued
    and @observed_population == basis.observed_population(state, region)
}

proof fn settled_is_right(
  days: [PeriodDay],
  state: State,
  region: Region,
  runs: [Forecast],
  normal: Daily?,
) {
  spec people = region.cities.sum(city => city.population)
  claim every day in days {
    if day.is_of(state, region, runs, normal) {
      (day.observed_population == people)
        == figure.basis_of(state, region, runs, day.day).is_settled(state, region)
    }
  } by {
    figure.settled_when_all_are_observed(
      state,
      region,
      figure.basis_of(state, region, runs, day.day),
    )
  }
}

// Whether an analyst can tell if the day has a figure of its own, even one that equals the normal.
spec fn PeriodDay.shows_its_source(self, state: State, region: Region, runs: [Forecast]) -> Bool {
  if figure.basis_of(state, region, runs, @day).has_figure(state, region) {
    @run is not none or @observed_population > 0
  } else {
    @run is none and @observed_population == 0 and @part is none and @change == 0
  }
}

proof fn sources_are_shown(
  days: [PeriodDay],
  state: State,
  region: Region,
  runs: [Forecast],
  normal: Daily?,
) {
  claim every day in days {
    if figure.ends_complete(state, region, runs)
        and not runs.is_empty()
        and day.is_of(state, region, runs, normal) {
      day.shows_its_source(state, region, runs)
    }
  } by {
    if forecast.is_history(state, runs) and not runs.is_empty() {
      figure.no_figure_is_lost(state, region, runs, day.day)
    }
  }
}

spec fn sum_of(days: [PeriodDay]) -> Int {
  days.sum(day => if day.degree_days is some(amount) { amount.units } else { 0 })
}

spec fn in_use_on(date: Date, state: State, region: Region, runs: [Forecast]) -> Forecast? {
  figure.basis_of(state, region, runs, date).forecast_in_use(state, region)
}

spec fn is_listed(
  date: Date,
  state: State,
  region: Region,
  runs: [Forecast],
  to: Forecast,
) -> Bool {
  in_use_on(date, state, region, runs) is some(earlier)
    and change.have_in_common(date, state, region, earlier, to)
}

// Whether each day that's listed compares `to` with the day's forecast as of `runs`, and no day
// that has something in common with it is missing.
spec fn Arriving.is_of(
  self,
  state: State,
  region: Region,
  runs: [Forecast],
  dates: [Date],
  to: Forecast,
) -> Bool {
  (every it in @days {
    in_use_on(it.day, state, region, runs) is some(earlier)
      and it.is_on_shared(state, region, earlier, to)
  })
    and @days.map(it => it.day) == dates.filter(date => is_listed(date, state, region, runs, to))
    and @change.units == @days.sum(it => it.change.units)
}

// Says the same as `is_of`, of the forecasts that these days have in use.
spec fn Arriving.compares(self, state: State, region: Region, moves: [Move], to: Forecast) -> Bool {
  (every it in @days {
    any move in moves {
      move.day.date == it.day
        and move.day.figure?.forecast is some(earlier)
        and it.is_on_shared(state, region, earlier, to)
    }
  })
    and @days.map(it => it.day)
      == moves.filter(move => is_compared(move, state, region, to)).map(move => move.day.date)
    and @change.units == @days.sum(it => it.change.units)
}

spec fn is_compared(move: Move, state: State, region: Region, to: Forecast) -> Bool {
  move.day.figure?.forecast is some(earlier)
    and change.have_in_common(move.day.date, state, region, earlier, to)
}

proof fn arriving_is_right(
  arriving: Arriving,
  state: State,
  region: Region,
  runs: [Forecast],
  dates: [Date],
  moves: [Move],
  to: Forecast,
) {
  require arriving.compares(state, region, moves, to)
  require moves.map(move => move.day.date) == dates
  require every move in moves { move.day.is_as_of(state, region, runs) }

  claim arriving.is_of(state, region, runs, dates, to)

  prove every move in moves {
    move.day.figure?.forecast == in_use_on(move.day.date, state, region, runs)
  }

  prove every move in moves {
    is_compared(move, state, region, to) == is_listed(move.day.date, state, region, runs, to)
  }

  prove moves
      .filter(move => is_listed(move.day.date, state, region, runs, to))
      .map(move => move.day.date)
    == moves.map(move => move.day.date).filter(date => is_listed(date, state, region, runs, to))
}
