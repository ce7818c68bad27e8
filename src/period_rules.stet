// What a period's report has to be, for the claims in period.stet. None of this runs, and it's kept
// apart from the code so that one slip can't change both.
part of period

// Whether this is the day as the step of the inputs' last run leaves it.
spec fn PeriodDay.is_of(self, inputs: Inputs) -> Bool {
  basis = inputs.basis_on(@day)
  is_right_amount = if basis.has_figure(inputs.state, inputs.region) {
    @degree_days is some(amount) and amount.units == basis.amount(inputs.state, inputs.region)
  } else {
    @degree_days == inputs.normal
  }

  is_right_amount
    and @part == inputs.part_on(@day)
    and @change.units == inputs.change_on(@day)
    and @run == basis.forecast_in_use(inputs.state, inputs.region)?.issued
    and @observed_population == basis.observed_population(inputs.state, inputs.region)
}

proof fn settled_is_right(days: [PeriodDay], inputs: Inputs) {
  spec people = inputs.region.cities.sum(city => city.population)
  claim every day in days {
    if day.is_of(inputs) {
      (day.observed_population == people)
        == inputs.basis_on(day.day).is_settled(inputs.state, inputs.region)
    }
  } by {
    figure.settled_when_all_are_observed(inputs.state, inputs.region, inputs.basis_on(day.day))
  }
}

// Whether an analyst can tell if the day has a figure of its own, even one that equals the normal.
spec fn PeriodDay.shows_its_source(self, inputs: Inputs) -> Bool {
  if inputs.has_figure_on(@day) {
    @run is not none or @observed_population > 0
  } else {
    @run is none and @observed_population == 0 and @part is none and @change == 0
  }
}

proof fn sources_are_shown(days: [PeriodDay], inputs: Inputs) {
  claim every day in days {
    if inputs.ends_complete() and not inputs.forecasts.is_empty() and day.is_of(inputs) {
      day.shows_its_source(inputs)
    }
  } by {
    if inputs.are_stored() and not inputs.forecasts.is_empty() {
      figure.no_figure_is_lost(inputs.state, inputs.region, inputs.forecasts, day.day)
    }
  }
}

spec fn sum_of(days: [PeriodDay]) -> Int {
  days.sum(day => if day.degree_days is some(amount) { amount.units } else { 0 })
}

spec fn in_use_on(inputs: Inputs, date: Date) -> Forecast? {
  inputs.basis_on(date).forecast_in_use(inputs.state, inputs.region)
}

spec fn is_listed(inputs: Inputs, date: Date, to: Forecast) -> Bool {
  in_use_on(inputs, date) is some(earlier)
    and change.have_in_common(date, inputs.state, inputs.region, earlier, to)
}

// Whether each day that's listed compares `to` with the day's forecast as of the inputs, and no
// day that has something in common with it is missing.
spec fn Arriving.is_of(self, inputs: Inputs, to: Forecast) -> Bool {
  (every it in @days {
    in_use_on(inputs, it.day) is some(earlier)
      and it.is_on_shared(inputs.state, inputs.region, earlier, to)
  })
    and @days.map(it => it.day) == inputs.dates.filter(date => is_listed(inputs, date, to))
    and @change.units == @days.sum(it => it.change.units)
}

// Says the same as `is_of`, of the forecasts that these days have in use.
spec fn Arriving.compares(self, inputs: Inputs, moves: [Move], to: Forecast) -> Bool {
  (every it in @days {
    any move in moves {
      move.day.date == it.day
        and move.day.figure?.forecast is some(earlier)
        and it.is_on_shared(inputs.state, inputs.region, earlier, to)
    }
  })
    and @days.map(it => it.day)
      == moves.filter(move => is_compared(inputs, move, to)).map(move => move.day.date)
    and @change.units == @days.sum(it => it.change.units)
}

spec fn is_compared(inputs: Inputs, move: Move, to: Forecast) -> Bool {
  move.day.figure?.forecast is some(earlier)
    and change.have_in_common(move.day.date, inputs.state, inputs.region, earlier, to)
}

proof fn arriving_is_right(arriving: Arriving, inputs: Inputs, moves: [Move], to: Forecast) {
  require arriving.compares(inputs, moves, to)
  require moves.map(move => move.day.date) == inputs.dates
  require every move in moves { inputs.lead_to(move.day) }

  claim arriving.is_of(inputs, to)

  prove every move in moves {
    move.day.figure?.forecast == in_use_on(inputs, move.day.date)
  }

  prove every move in moves {
    is_compared(inputs, move, to) == is_listed(inputs, move.day.date, to)
  }

  prove moves.filter(move => is_listed(inputs, move.day.date, to)).map(move => move.day.date)
    == moves.map(move => move.day.date).filter(date => is_listed(inputs, date, to))
}
