// Closed payrolls: how one is saved, and read back. closing.stet decides what goes in it.
import error
import json { Json }
import sql { Row }
import time { Date }
import server/db { Page, Tx }
import server/http
import server/row
import server/verbs { Verbs }
import ./access { PayOffice }
import ./inputs { Paging }
import ./names { Names }
import ./pay_lines { PayLine }
import ./payroll_report { Report }
import ./unmatched { Uncovered, Unsupported }

// A report may have all of the district's history in it.
pub const report_options = http.Options { time_limit: 10m, cpu: 10s, memory: 1 << 30 }

pub fn add_routes(edit router: http.Router<Text>) {
  router.with(report_options, group => group.query("GET /payrolls/:id", show_payroll))
  router.read("GET /payrolls", list_payrolls)
}

pub data Payroll { id: Int, last_day: Date, closed_at: Moment, closed_by: Int }
pub Payroll is Json
Payroll is Row

pub data Closed { payroll: Payroll, report: Report }
pub Closed is Json

// What a payroll has in it. `people` has the name of everyone in the lists, and may have others.
pub data Contents {
  lines: List<PayLine>,
  uncovered: List<Uncovered>,
  unsupported: List<Unsupported>,
  people: Names,
}

pub fn Contents.report(self) -> Report { Report(@lines, @uncovered, @unsupported, @people) }

fn Contents.listed_ids(self) -> Set<Int> {
  var ids = Set<Int>()
  for line in @lines { ids.add(line.substitute_id) }
  for each in @uncovered { ids.add(each.teacher_id) }
  for each in @unsupported { ids.extend([each.substitute_id, each.teacher_id]) }
  ids
}

pub fn last_closed_day(office: PayOffice, edit tx: Tx) -> Date? {
  tx.one<Date>("select last_day from {access.payrolls(office)} order by last_day desc limit 1")
}

data InPayroll<T> { payroll_id: Int, item: T }
InPayroll<T: Row> is Row

fn Payroll.holding<T: Copy>(self, items: [T]) -> List<InPayroll<T>> {
  items.map(item => InPayroll { payroll_id: @id, item })
}

pub fn insert(office: PayOffice, edit tx: Tx, last_day: Date, contents: Contents) -> Payroll {
  payroll = row.required(tx.execute_one<Payroll>("""
    insert into {access.payrolls(office)} (last_day, closed_by)
    values ({last_day}, {access.id_of(office.id)}) returning *
    """))

  _ = tx.insert_all(access.pay_lines_for_office(office), payroll.holding(contents.lines))
  _ = tx.insert_all(access.uncovered_periods(office), payroll.holding(contents.uncovered))
  _ = tx.insert_all(access.unsupported_periods(office), payroll.holding(contents.unsupported))
  names.save(office, edit tx, payroll.id, contents.listed_ids(), contents.people)
  payroll
}

fn show_payroll(office: PayOffice, edit tx: Tx, id: Int) -> Closed {
  payroll = error.found(tx.find<Payroll>(access.payrolls(office), id))
  lines = tx.all<PayLine>("""
    select * from {access.pay_lines_for_office(office)} where payroll_id = {id}
    order by substitute_id, day
    """)
  uncovered = tx.all<Uncovered>("""
    select * from {access.uncovered_periods(office)} where payroll_id = {id}
    order by day, teacher_id, period
    """)
  unsupported = tx.all<Unsupported>("""
    select * from {access.unsupported_periods(office)} where payroll_id = {id}
    order by day, teacher_id, substitute_id, period
    """)
  people = names.of_payroll(office, edit tx, id)
  Closed { payroll, report: Report(lines, uncovered, unsupported, people) }
}

pub fn list_payrolls(office: PayOffice, paging: Paging) -> Page<Payroll> {
  db.page<Payroll>(access.payrolls(office), "id", paging.page())
}
