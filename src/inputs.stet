// What several routes read from a request.
import error
import time { Date }
import server/owned

pub type Name = Text where 1 <= it.char_count() <= 200

// A list's `after` and `limit`, from the query string.
pub type Paging = owned.Wanted<500>

pub type PeriodNumber = Int where 0 <= it <= 30
pub type Day = Date where it.year >= 2000, "must be in 2000 or later"

pub fn check_span(first_day: Date, last_day: Date) {
  if not (0 <= time.days_between(first_day, last_day) < 366) {
    fail error.bad_request("first_day to last_day must be from 1 to 366 days.")
  }
}
