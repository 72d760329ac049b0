// The pay office excuses a substitute's missed days, even closed ones. The next payroll has any
// difference as back pay.
import error
import json { Json }
import sql { Row }
import time { Date }
import server/db { Page, Tx }
import server/http { Created }
import server/row
import server/verbs { Verbs }
import ./access { PayOffice, User, Work }
import ./excused_days { Excused, Span }
import ./inputs { Day, Paging }
import ./rates { Dated }

pub fn add_routes(edit router: http.Router<Text>) {
  router.change("POST /excuses", add_excuse)
  router.read("GET /excuses", list_excuses)
  router.change("DELETE /excuses/:id", remove_excuse)
}

data NewExcuse { substitute_id: Int, first_day: Day, last_day: Day? = none }
NewExcuse is Json { null_is_none = false }

data Excuse is Json, Row { id: Int, substitute_id: Int, first_day: Date, last_day: Date }

fn add_excuse(office: PayOffice, edit tx: Tx, new: NewExcuse) -> Created<Excuse> {
  NewExcuse { substitute_id, first_day, .. } = new
  last_day = new.last_day else first_day
  access.check_is_substitute(edit tx, substitute_id)
  inputs.check_time_away("excuse", first_day, last_day)
  if confirmed_during(office, edit tx, substitute_id, first_day, last_day) is some(id) {
    fail error.conflict("Entry {id} is confirmed for one of those days.", code: "work_confirmed")
  }

  Created(insert(office, edit tx, substitute_id, first_day, last_day))
}

fn confirmed_during(
  office: PayOffice,
  edit tx: Tx,
  substitute_id: Int,
  first_day: Date,
  last_day: Date,
) -> Int? {
  tx.one<Int>("""
    select id from {access.entries_for_office(office)}
    where substitute_id = {substitute_id} and day between {first_day} and {last_day}
      and status = 'confirmed'
    order by day, id limit 1
    """)
}

fn insert(
  office: PayOffice,
  edit tx: Tx,
  substitute_id: Int,
  first_day: Date,
  last_day: Date,
) -> Excuse {
  row.required(tx.execute_one<Excuse>("""
    insert into {access.excuses_to_grant(office)} (substitute_id, first_day, last_day)
    values ({substitute_id}, {first_day}, {last_day}) returning *
    """))
}

pub data Filter is http.Query { substitute_id: Int? = none }

pub fn list_excuses(user: User, filter: Filter, paging: Paging) -> Page<Excuse> {
  var rows = access.visible_excuses(user)
  if filter.substitute_id is some(id) { rows = rows.where("substitute_id = {id}") }
  db.page<Excuse>(rows, "id", paging.page())
}

fn remove_excuse(office: PayOffice, edit tx: Tx, id: Int) {
  tx.must_change("delete from {access.excuses_to_grant(office)} where id = {id}")
}

pub fn load(work: Work, edit tx: Tx, history: [Dated]) -> Excused {
  Excused(tx.all<Span>("select first_day, last_day from {work.excuses()}"), history)
}
