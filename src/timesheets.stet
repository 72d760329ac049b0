// Substitutes claim the periods that they covered. Each period is an entry.
import error
import json { Json }
import sql { Row }
import time { Date }
import server/db { Page, Tx }
import server/http { Created }
import server/row
import server/verbs { Verbs }
import ./access { Substitute, User }
import ./conflicts { Status }
import ./held_periods
import ./holidays
import ./inputs { Day, DayFilter, Paging, Periods }
import ./turns

pub fn add_routes(edit router: http.Router<Text>) {
  turns.add_change(edit router, "POST /timesheets", submit)
  router.read("GET /entries", list_entries)
  router.change("DELETE /entries/:id", withdraw)
}

data Listed is Json, Row {
  id: Int,
  substitute_id: Int,
  teacher_id: Int,
  school_id: Int,
  day: Date,
  period: Int,
  status: Status,
}

data Timesheet is Json { teacher_id: Int, day: Day, periods: Periods }
data Submitted is Json { entries: List<Listed> }

// The absence needn't have been reported yet, and the day may be in a closed payroll. This skips
// the periods that the substitute has claimed already.
fn submit(substitute: Substitute, edit tx: Tx, new: Timesheet) -> Created<Submitted> {
  school_id = access.school_of_teacher(edit tx, new.teacher_id)
  inputs.check_not_future(new.day)
  if not holidays.load_calendar(edit tx).is_school_day(school_id, new.day.day_number()) {
    fail error.conflict("There's no school then.", code: "no_school")
  }

  turns.share_school(edit tx, school_id)
  var entries = List<Listed>()
  for bell in held_periods.find_periods(edit tx, school_id, [new.day], new.periods)[0] {
    entries.append(tx.execute_all<Listed>("""
      insert into {access.own_entries(substitute)}
        (substitute_id, teacher_id, school_id, day, period, starts, ends)
      values ({substitute.id}, {new.teacher_id}, {school_id}, {new.day}, {bell.period},
        {bell.starts}, {bell.ends})
      on conflict (teacher_id, day, period, substitute_id) do nothing returning *
      """))
  }

  check_quota(substitute, edit tx)
  Created(Submitted { entries })
}

// Every close lists every pending entry, so one substitute mustn't be able to pile them up. This is
// a few years of full-time work.
const max_pending = 5_000

fn check_quota(substitute: Substitute, edit tx: Tx) {
  pending = row.required(
    tx.one<Int>("select count(*) from {access.own_entries(substitute)} where status = 'pending'")
  )
  if pending > max_pending {
    fail error.conflict("At most {max_pending} of your entries can be pending.", code: "over_quota")
  }
}

pub data StatusFilter is http.Query { status: Status? = none }

pub fn list_entries(
  user: User,
  days: DayFilter,
  filter: StatusFilter,
  paging: Paging,
) -> Page<Listed> {
  var rows = days.narrow(access.visible_entries(user))
  if filter.status is some(status) { rows = rows.where("status = {status}") }
  db.page<Listed>(rows, "day, id", paging.page())
}

fn withdraw(substitute: Substitute, edit tx: Tx, id: Int) {
  entry = error.found(tx.find<Listed>(access.own_entries(substitute), id))
  if entry.status != :pending {
    fail error.conflict("A secretary has already decided on that entry.", code: "decided")
  }

  tx.delete(access.own_entries(substitute), entry)
}
