// The pay office lists the holidays, of the district or of one school.
import error
import json { Json }
import sql { Row }
import time { Date }
import server/db { Db, Page, Tx }
import server/http { Created }
import server/row
import server/verbs { Verbs }
import ./access { PayOffice, User }
import ./calendar { Calendar }
import ./inputs { Day, Paging }
import ./leaves
import ./schools
import ./turns

pub fn add_routes(edit router: http.Router<Text>, long_changes: db.Database) {
  from long_changes

  router.change("POST /holidays", add_holiday)
  router.read("GET /holidays", list_holidays)
  turns.add_long_change(edit router, "DELETE /holidays/:id", call => {
    with Db = long_changes { turns.run_long_change(call, remove_holiday) }
  })
}

data NewHoliday is Json { first_day: Day, last_day: Day, school_id: Int? = none }
data Holiday is Json, Row { id: Int, first_day: Date, last_day: Date, school_id: Int? }

fn add_holiday(office: PayOffice, edit tx: Tx, new: NewHoliday) -> Created<Holiday> {
  inputs.check_span(new.first_day, new.last_day)
  if new.school_id is some(school_id) { schools.check_exists(edit tx, school_id) }

  // A holiday on a day that was worked would cost someone their pay, or a day of their run.
  if confirmed_during(office, edit tx, new) is some(id) {
    fail error.conflict("Entry {id} is confirmed for one of those days.", code: "work_confirmed")
  }

  Created(insert(office, edit tx, new))
}

fn confirmed_during(office: PayOffice, edit tx: Tx, new: NewHoliday) -> Int? {
  tx.one<Int>("""
    select id from {access.entries_for_office(office)}
    where status = 'confirmed' and day between {new.first_day} and {new.last_day}
      and school_id = coalesce({new.school_id}, school_id)
    limit 1
    """)
}

fn insert(office: PayOffice, edit tx: Tx, new: NewHoliday) -> Holiday {
  row.required(tx.execute_one<Holiday>("""
    insert into {access.holidays_for_office(office)} (first_day, last_day, school_id)
    values ({new.first_day}, {new.last_day}, {new.school_id}) returning *
    """))
}

pub fn list_holidays(_: User, paging: Paging) -> Page<Holiday> {
  db.page<Holiday>(access.holidays(), "first_day, id", paging.page())
}

fn remove_holiday(office: PayOffice, edit tx: Tx, id: Int) {
  removed = error.found(
    tx.execute_one<Holiday>(
      "delete from {access.holidays_for_office(office)} where id = {id} returning *"
    )
  )
  leaves.grow(office, edit tx, removed.school_id, removed.first_day, removed.last_day)
}

pub fn load_calendar(edit tx: Tx) -> Calendar {
  Calendar(tx.all<Holiday>("select * from {access.holidays()}").map(holiday => calendar.Holiday {
    school_id: holiday.school_id,
    first_day: holiday.first_day.day_number(),
    last_day: holiday.last_day.day_number(),
  }))
}
