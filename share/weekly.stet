// The dates that a run is repeated on.
import time
import ./plan { RunDay }

pub type Weeks = Int where 1 <= it <= 12, "Enter a whole number of weeks from 1 to 12."

// `first_day` isn't a RunDay, since a form starts with a week after the run's, even in late 2099.
pub data Weekly { first_day: time.Date, weeks: Weeks }

pub const out_of_range = "Every date has to be in 2000 to 2099."

pub spec fn Weekly.is_in_range(self) -> Bool {
  every week in 0..@weeks {
    @first_day.plus_days(7 * week) is some(day) and 2000 <= day.year <= 2099
  }
}

// Returns none if any is outside 2000 to 2099.
pub fn Weekly.days(self) -> List<RunDay>? {
  claim (result is not none) == @is_in_range()
  claim if result is some(days) {
    days.size == @weeks and every week in 0..@weeks { @first_day.plus_days(7 * week) == days[week] }
  }

  var days = List<RunDay>()
  for week in 0..@weeks { days.push(try RunDay.of(try @first_day.plus_days(7 * week))) }
  days
}
