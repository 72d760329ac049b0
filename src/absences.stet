// Teachers report the periods that they're away. Each period is a row.
import error
import json { Json }
import sql { Row }
import time { Date }
import server/db { Page, Tx }
import server/http { Created }
import server/verbs { Verbs }
import ./access { Reporter, User }
import ./held_periods
import ./holidays
import ./inputs { Day, DayFilter, Paging, Periods }
import ./leaves
import ./turns

pub fn add_routes(edit router: http.Router<Text>) {
  turns.add_change(edit router, "POST /absences", report)
  router.read("GET /absences", list_absences)
  turns.add_change(edit router, "DELETE /absences/:id", withdraw)
}

data Absence is Json, Row { id: Int, teacher_id: Int, school_id: Int, day: Date, period: Int }

data Report {
  teacher_id: Int? = none,  // Only needed when the pay office reports for a teacher.
  first_day: Day,
  last_day: Day? = none,
  periods: Periods? = none,  // If it's left out, it's every period.
}

Report is Json { null_is_none = false }
data Reported is Json { absences: List<Absence> }

// Skips the days with no school, and the periods that a day lacks or that have been reported
// already. The whole leave is recorded, in case a day or a period is added inside it.
fn report(reporter: Reporter, edit tx: Tx, new: Report) -> Created<Reported> {
  teacher_id = reporter.teacher_for(new.teacher_id)
  school_id = access.school_of_teacher(edit tx, teacher_id)
  last_day = new.last_day else new.first_day
  inputs.check_time_away("absence", new.first_day, last_day)

  turns.share_leaves(edit tx)
  calendar = holidays.load_calendar(edit tx)
  dates = new.first_day.through(last_day)
  days = dates.filter(day => { calendar.is_school_day(school_id, day.day_number()) })
  if days.is_empty() {
    fail error.conflict("There's no school then.", code: "no_school")
  }

  var absences = List<Absence>()
  for at, bells in held_periods.find_periods(edit tx, school_id, days, new.periods) {
    (day, periods) = (days[at], bells.map(bell => bell.period))
    absences.append(tx.execute_all<Absence>("""
      insert into {access.absences_to_report(reporter)} (teacher_id, school_id, day, period, reported_by)
      select {teacher_id}, {school_id}, {day}::date, unnest({periods}::integer[]), {reporter.id}
      on conflict (teacher_id, day, period) do nothing returning *
      """))
  }

  leaves.record(reporter, edit tx, teacher_id, school_id, dates, new.periods)
  Created(Reported { absences })
}

pub fn list_absences(user: User, filter: DayFilter, paging: Paging) -> Page<Absence> {
  db.page<Absence>(filter.narrow(access.visible_absences(user)), "day, id", paging.page())
}

// A teacher can't take away a substitute's pay. The secretary has to reject the entry first.
fn withdraw(reporter: Reporter, edit tx: Tx, id: Int) {
  absence = error.found(tx.find<Absence>(access.absences_to_report(reporter), id))
  if access.is_confirmed(edit tx, absence.teacher_id, absence.day, absence.period) {
    fail error.conflict("A substitute is confirmed for that period.", code: "work_confirmed")
  }

  turns.share_leaves(edit tx)
  leaves.forget(reporter, edit tx, absence.teacher_id, absence.day)
  delete(reporter, edit tx, absence)
}

fn delete(reporter: Reporter, edit tx: Tx, absence: Absence) {
  tx.delete(access.absences_to_report(reporter), absence)
}
