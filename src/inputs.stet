// What several routes read from a request.
import error
import sql
import time { Date }
import server/http
import server/owned

pub type Name = Text where 1 <= it.char_count() <= 200

// A list's `after` and `limit`, from the query string.
pub type Paging = owned.Wanted<500>

const last_period = 30
pub type PeriodNumber = Int where 0 <= it <= last_period
pub type Periods = List<PeriodNumber> where not it.is_empty(), "can't be empty"
pub const all_periods: Periods = List.filled_by(last_period + 1, number => number)

pub type Day = Date where it.year >= 2000, "must be in 2000 or later"

pub fn check_span(first_day: Date, last_day: Date) {
  if not (0 <= time.days_between(first_day, last_day) < 366) {
    fail error.bad_request("first_day to last_day must be from 1 to 366 days.")
  }
}

// Without a limit, one teacher could store millions of rows. This allows a year's leave with a
// year's notice.
const max_days_ahead = 731

// The limits on the dates of an absence or an excuse.
pub fn check_time_away(what: Literal, first_day: Date, last_day: Date) {
  check_span(first_day, last_day)
  if time.days_between(time.date(Clock.now()), last_day) > max_days_ahead {
    fail error.conflict("An {what} has to end within two years.", code: "too_far_ahead")
  }
}

// By the end of a school day, the date in UTC has caught up with the local one everywhere.
pub fn check_not_future(day: Date) {
  if day > time.date(Clock.now()) {
    fail error.conflict("That day hasn't come.", code: "future_day")
  }
}

pub data DayFilter { first_day: Day? = none, last_day: Day? = none }
pub DayFilter is http.Query

pub fn DayFilter.narrow<T: sql.Named>(self, take all: sql.Rows<T>) -> sql.Rows<T> {
  var rows = all
  if @first_day is some(first_day) { rows = rows.where("day >= {first_day}") }
  if @last_day is some(last_day) { rows = rows.where("day <= {last_day}") }
  rows
}
