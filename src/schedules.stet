// Each school's bell schedule, which says when its periods are. One is in force from its first day
// until the next one's.
import error
import json { Json }
import sql { Row }
import time { Date, TimeOfDay }
import server/db { Db, Tx }
import server/http
import server/verbs { Verbs }
import ./access { PayOffice, User }
import ./inputs { Day, PeriodNumber, Periods }
import ./leaves
import ./schools
import ./turns

pub fn add_routes(edit router: http.Router<Text>, long_changes: db.Database) {
  from long_changes

  turns.add_long_change(edit router, "PUT /schools/:school_id/schedules/:first_day", call => {
    with Db = long_changes { turns.run_long_change(call, set_schedule) }
  })

  router.query("GET /schools/:school_id/schedules/:day", show_schedule)
}

pub type Minute = Int where 0 <= it < 24 * 60  // Since midnight.

// A period includes the minute when it starts, and not the one when it ends.
pub data Bell is Row { period: PeriodNumber, starts: Minute, ends: Minute }

// Returns the periods in force at the school that day, in order of time.
fn bells_on(edit tx: Tx, school_id: Int, day: Date) -> List<Bell> {
  tx.all<Bell>("""
    select period, starts, ends from {access.bells()}
    where school_id = {school_id} and first_day = (
      select max(first_day) from {access.bells()}
      where school_id = {school_id} and first_day <= {day})
    order by starts
    """)
}

// Returns each day's wanted periods, or all of them if none are named. One that's named has to be
// held on at least one of the days.
pub fn find_periods(
  edit tx: Tx,
  school_id: Int,
  days: [Date],
  wanted: Periods?,
) -> List<List<Bell>> {
  held = days.map(day => bells_on(edit tx, school_id, day))
  if held.any(bells => bells.is_empty()) {
    fail error.conflict("The school has no schedule then.", code: "no_schedule")
  }

  numbers = Set.of(wanted else return held)
  if not numbers.all(number => held.any(bells => bells.any(bell => bell.period == number))) {
    fail error.conflict("The school has no such period then.", code: "no_such_period")
  }

  held.map(bells => bells.filter(bell => numbers.has(bell.period)))
}

pub fn has_period(edit tx: Tx, school_id: Int, day: Date, period: Int) -> Bool {
  bells_on(edit tx, school_id, day).any(bell => bell.period == period)
}

data Numbered is Row { school_id: Int, first_day: Date, periods: List<Int> }

// Every school's schedules, oldest first. A close looks periods up here, since Postgres can take
// many minutes to join the schedules to a district's absences.
pub type History { by_school: Map<Int, List<Numbered>> }

// If a school is named, this loads only its schedules.
pub fn load_history(edit tx: Tx, school_id: Int? = none) -> History {
  var bells = access.bells()
  if school_id is some(id) { bells = bells.where("school_id = {id}") }
  all = tx.all<Numbered>("""
    select school_id, first_day, array_agg(period order by starts) as periods from {bells}
    group by school_id, first_day order by first_day
    """)
  History { by_school: all.group_by(each => each.school_id) }
}

// Returns the numbers of that day's periods, in order of time.
pub fn History.periods_on(self, school_id: Int, day: Date) -> List<Int> {
  schedules = @by_school.get(school_id) else return []
  in_force = schedules.last_where(each => each.first_day <= day) else return []
  in_force.periods
}

pub fn History.has_period(self, school_id: Int, day: Date, period: Int) -> Bool {
  @periods_on(school_id, day).has(period)
}

type BellTime = TimeOfDay where it.second == 0 and it.ms == 0, "must be a whole minute"
data Period is Json { period: PeriodNumber, starts: BellTime, ends: BellTime }
data Schedule is Json { periods: List<Period> }

fn minute_of(at: TimeOfDay) -> Minute { at.hour * 60 + at.minute }
fn time_of(minute: Minute) -> BellTime { TimeOfDay.from_ms_since_midnight(minute * 60_000) }

// This goes by the times alone, since a school may rotate its periods.
fn Schedule.is_in_order(self) -> Bool {
  @periods.all(each => each.starts < each.ends)
    and every i in 1..@periods.size { @periods[i - 1].ends <= @periods[i].starts }
}

fn set_schedule(office: PayOffice, edit tx: Tx, school_id: Int, first_day: Day, new: Schedule) {
  schools.check_exists(edit tx, school_id)
  if new.periods.is_empty() or not new.is_in_order() {
    fail error.bad_request("List one or more periods, in order and with no overlap.")
  }

  if Set.of(new.periods.map(each => each.period)).size < new.periods.size {
    fail error.bad_request("Give each period a different number.")
  }

  turns.take_school(office, edit tx, school_id)
  bells = access.bells_for_office(office)
  tx.execute("delete from {bells} where school_id = {school_id} and first_day = {first_day}")
  for each in new.periods {
    tx.execute("""
      insert into {bells} (school_id, first_day, period, starts, ends)
      values ({school_id}, {first_day}, {each.period}, {minute_of(each.starts)}, {minute_of(each.ends)})
      """)
  }

  // It's in force until the next schedule, if there is one.
  last_day = tx.one<Date>("""
    select first_day - 1 from {access.bells()} where school_id = {school_id} and first_day > {first_day}
    order by first_day limit 1
    """)
  retime_entries(office, edit tx, school_id, first_day, last_day)
  leaves.grow(office, edit tx, school_id, first_day, last_day)
}

// Entries have a copy of their period's times, for the constraint that keeps a substitute in one
// place.
fn retime_entries(
  office: PayOffice,
  edit tx: Tx,
  school_id: Int,
  first_day: Date,
  last_day: Date?,
) {
  bells = access.bells().where("school_id = {school_id} and first_day = {first_day}")
  entries = access.entries_to_retime(office).where("""
    school_id = {school_id} and day between {first_day} and coalesce({last_day}::date, 'infinity')
    """)

  stranded = tx.one<Int>("""
    select id from {entries}
    where status = 'confirmed' and period not in (select bell.period from {bells}) limit 1
    """)
  if stranded is some(id) {
    fail error.conflict(
      "Entry {id} is confirmed for a period that this leaves out.",
      code: "period_in_use",
    )
  }

  // Any other entry that's left out keeps its old times. It can't be confirmed unless a schedule
  // puts its period back, which gives it new ones.
  _ = tx.execute_and_count("""
    update {entries}
    set (starts, ends) = (select bell.starts, bell.ends from {bells} where bell.period = entry.period)
    where period in (select bell.period from {bells})
    """) catch e {
    if e.cause is not :duplicate("one_place_at_a_time") { fail e }
    fail error.conflict("This would put a confirmed substitute in two places.", code: "two_places")
  }
}

fn show_schedule(_: User, edit tx: Tx, school_id: Int, day: Day) -> Schedule {
  bells = bells_on(edit tx, school_id, day)
  if bells.is_empty() {
    fail error.not_found("There's no schedule for that school and day.")
  }

  Schedule {
    periods: bells.map(bell => {
      Period { period: bell.period, starts: time_of(bell.starts), ends: time_of(bell.ends) }
    }),
  }
}
