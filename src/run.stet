// A model run, as its feed declares it before posting any temperatures. Knowing what to expect is
// how the service tells a run that's partly in from one that's just short.
import json { Json }
import time { Date }
import ./degree_days { max_members }

pub const max_days = 100

pub type MemberCount = Int where 1 <= it <= max_members

// Members are numbered from 0.
pub data Run is Json { first_day: Date, last_day: Date, members: MemberCount }
  where 0 <= time.days_between(first_day, last_day) < max_days, "must cover 1 to 100 days"

pub fn Run.covers(self, day: Date) -> Bool { @first_day <= day <= @last_day }

pub fn Run.days(self) -> List<Date> {
  claim every day: Date { result.has(day) == (@first_day <= day <= @last_day) }
  claim every day: Date { result.count(it => it == day) <= 1 }
  claim every at in 1..result.size { result[at - 1] < result[at] }

  @first_day.through(@last_day)
}

// The number of days from the UTC date of the run's issue to its first day. This doesn't use
// `time.date`, which is a day out for a time whose offset takes it back before the year 0.
pub fn Run.days_ahead(self, issued: Moment) -> Int {
  // Going back that many days from the first leads to the day on which the run was issued.
  claim 0s <= issued - (@first_day.start_of_day() - result * 24h) < 24h

  @first_day.day_number() - issued.ms().floor_div(86_400_000)
}

// A model's name, and the time at which it issued the run.
pub type RunKey = (Text, Moment)
