// Which periods a school holds on a day, by the schedule then in force. Holidays aren't considered.
//
// There are two lookups, for speed. A request about a few days asks the database for each, and so
// never loads every schedule. One that goes through years of days loads a `PeriodIndex` instead.
import error
import sql { Row }
import time { Date }
import server/db { Tx }
import ./access
import ./inputs { PeriodNumber, Periods }

// ## A few days
// This is for reports, timesheets, confirmations and showing a schedule.

pub type Minute = Int where 0 <= it < 24 * 60  // Since midnight.

// A period includes the minute when it starts, and not the one when it ends.
pub data Bell is Row { period: PeriodNumber, starts: Minute, ends: Minute }

// Returns the periods in force at the school that day, in order of time.
pub fn bells_on(edit tx: Tx, school_id: Int, day: Date) -> List<Bell> {
  tx.all<Bell>("""
    select period, starts, ends from {access.bells()}
    where school_id = {school_id} and first_day = (
      select max(first_day) from {access.bells()}
      where school_id = {school_id} and first_day <= {day})
    order by starts
    """)
}

// Returns each day's wanted periods, or all of them if none are named. One that's named has to be
// held on at least one of the days.
pub fn find_periods(
  edit tx: Tx,
  school_id: Int,
  days: [Date],
  wanted: Periods?,
) -> List<List<Bell>> {
  held = days.map(day => bells_on(edit tx, school_id, day))
  if held.any(bells => bells.is_empty()) {
    fail error.conflict("The school has no schedule then.", code: "no_schedule")
  }

  numbers = Set.of(wanted else return held)
  if not numbers.all(number => held.any(bells => bells.any(bell => bell.period == number))) {
    fail error.conflict("The school has no such period then.", code: "no_such_period")
  }

  held.map(bells => bells.filter(bell => numbers.has(bell.period)))
}

pub fn has_period(edit tx: Tx, school_id: Int, day: Date, period: Int) -> Bool {
  bells_on(edit tx, school_id, day).any(bell => bell.period == period)
}

// ## Years of days
// This is for a close's lists and for growing leaves, which only need the periods' numbers.
// Postgres can take many minutes to join the schedules to a district's absences.

data Numbered is Row { school_id: Int, first_day: Date, periods: List<Int> }

// Each school's schedules, oldest first.
pub type PeriodIndex { by_school: Map<Int, List<Numbered>> }

// If a school is named, this loads only its schedules.
pub fn load_index(edit tx: Tx, school_id: Int? = none) -> PeriodIndex {
  var bells = access.bells()
  if school_id is some(id) { bells = bells.where("school_id = {id}") }
  all = tx.all<Numbered>("""
    select school_id, first_day, array_agg(period order by starts) as periods from {bells}
    group by school_id, first_day order by first_day
    """)
  PeriodIndex { by_school: all.group_by(each => each.school_id) }
}

// Returns the numbers of that day's periods, in order of time.
pub fn PeriodIndex.periods_on(self, school_id: Int, day: Date) -> List<Int> {
  schedules = @by_school.get(school_id) else return []
  in_force = schedules.last_where(each => each.first_day <= day) else return []
  in_force.periods
}
