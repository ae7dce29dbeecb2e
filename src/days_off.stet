// The days on which a student isn't asked to study.
import time { Date }

// The numbers are those of `Date.weekday`.
pub table Weekday | number: Int {
  monday          | 1
  tuesday         | 2
  wednesday       | 3
  thursday        | 4
  friday          | 5
  saturday        | 6
  sunday          | 7
}

// Both ends are part of it.
pub data Period { from: Date, to: Date } where from <= to, "can't end before it begins"

pub data DaysOff { rest_days: List<Weekday> = [], away: List<Period> = [] }

pub fn DaysOff.has(self, day: Date) -> Bool {
  claim result
    == (@rest_days.has(weekday_of(day)) or any period in @away {
      period.from.day_number() <= day.day_number() <= period.to.day_number()
    })

  weekday = day.weekday()
  @rest_days.any(rest => rest.number == weekday)
    or @away.any(period => period.from <= day <= period.to)
}

// Days are numbered from 1970-01-01, which was a Thursday.
pub spec fn weekday_of(day: Date) -> Weekday {
  match day.day_number().floor_mod(7) {
    0 => :thursday
    1 => :friday
    2 => :saturday
    3 => :sunday
    4 => :monday
    5 => :tuesday
    else => :wednesday
  }
}
