// The pay office sets each school's bell schedule, which says when its periods are. One is in force
// from its first day until the next one's. held_periods.stet looks them up.
import error
import json { Json }
import time { Date, TimeOfDay }
import server/db { Db, Tx }
import server/http
import server/verbs { Verbs }
import ./access { PayOffice, User }
import ./held_periods { Minute }
import ./inputs { Day, PeriodNumber }
import ./leaves
import ./retiming
import ./schools
import ./turns

pub fn add_routes(edit router: http.Router<Text>, long_changes: db.Database) {
  from long_changes

  turns.add_long_change(edit router, "PUT /schools/:school_id/schedules/:first_day", call => {
    with Db = long_changes { turns.run_long_change(call, set_schedule) }
  })

  router.query("GET /schools/:school_id/schedules/:day", show_schedule)
}

type BellTime = TimeOfDay where it.second == 0 and it.ms == 0, "must be a whole minute"
data Period is Json { period: PeriodNumber, starts: BellTime, ends: BellTime }
data Schedule is Json { periods: List<Period> }

fn minute_of(at: TimeOfDay) -> Minute { at.hour * 60 + at.minute }
fn time_of(minute: Minute) -> BellTime { TimeOfDay.from_ms_since_midnight(minute * 60_000) }

// This goes by the times alone, since a school may rotate its periods.
fn Schedule.is_in_order(self) -> Bool {
  @periods.all(each => each.starts < each.ends)
    and every i in 1..@periods.size { @periods[i - 1].ends <= @periods[i].starts }
}

fn set_schedule(office: PayOffice, edit tx: Tx, school_id: Int, first_day: Day, new: Schedule) {
  schools.check_exists(edit tx, school_id)
  if new.periods.is_empty() or not new.is_in_order() {
    fail error.bad_request("List one or more periods, in order and with no overlap.")
  }

  if Set.of(new.periods.map(each => each.period)).size < new.periods.size {
    fail error.bad_request("Give each period a different number.")
  }

  turns.take_school(office, edit tx, school_id)
  bells = access.bells_for_office(office)
  tx.execute("delete from {bells} where school_id = {school_id} and first_day = {first_day}")
  for each in new.periods {
    tx.execute("""
      insert into {bells} (school_id, first_day, period, starts, ends)
      values ({school_id}, {first_day}, {each.period}, {minute_of(each.starts)}, {minute_of(each.ends)})
      """)
  }

  // It's in force until the next schedule, if there is one.
  last_day = tx.one<Date>("""
    select first_day - 1 from {access.bells()} where school_id = {school_id} and first_day > {first_day}
    order by first_day limit 1
    """)
  retiming.retime_entries(office, edit tx, school_id, first_day, last_day)
  leaves.grow(office, edit tx, school_id, first_day, last_day)
}

fn show_schedule(_: User, edit tx: Tx, school_id: Int, day: Day) -> Schedule {
  bells = held_periods.bells_on(edit tx, school_id, day)
  if bells.is_empty() {
    fail error.not_found("There's no schedule for that school and day.")
  }

  Schedule {
    periods: bells.map(bell => {
      Period { period: bell.period, starts: time_of(bell.starts), ends: time_of(bell.ends) }
    }),
  }
}
