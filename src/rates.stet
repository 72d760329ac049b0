// What a day pays, and what it takes to earn more.
import json { Json }
import sql { Row }
import time { Date }

pub type DailyCents = Int where 1 <= it <= 100_000_000
pub type DayMinutes = Int where 1 <= it <= 24 * 60
pub type RunLength = Int where 1 <= it <= 1_000
pub type ExcusedDays = Int where 0 <= it <= 1_000

pub data Rates {
  daily_cents: DailyCents,
  long_term_daily_cents: DailyCents,
  full_day_minutes: DayMinutes,       // Any less is a half day.
  long_term_days: RunLength,          // A run becomes long-term on reaching this many days.
  max_excused_days: ExcusedDays = 5,  // A run outlasts this many excused school days in a row.
} where daily_cents <= long_term_daily_cents, "must have a long-term rate of at least the daily one"

pub Rates is Json
pub Rates is Row

// These are in force from their first day until the next ones'.
pub data Dated { first_day: Date, rates: Rates }
pub Dated is Json
pub Dated is Row

pub fn in_force(history: [Dated], day: Date) -> Dated? {
  claim (result is none) == every each in history { day < each.first_day }
  claim if result is some(found) {
    history.has(found)
      and found.first_day <= day
      and every each in history { each.first_day <= found.first_day or day < each.first_day }
  }

  history.filter(each => each.first_day <= day).max_by(each => each.first_day)
}
