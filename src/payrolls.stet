// The pay office closes payrolls. Each takes the days after the last one, and has back pay for any
// earlier day whose pay has changed.
import error
import json { Json }
import sql { Row }
import time { Date }
import server/db { Db, Page, Tx }
import server/http { Created }
import server/row
import server/row_ids
import server/verbs { Verbs }
import ./access { PayOffice }
import ./inputs { Day, Paging }
import ./names { NamedUncovered, NamedUnsupported, Names }
import ./pay_lines { PayLine }
import ./turns
import ./unmatched { Uncovered, Unsupported }

pub fn add_routes(edit router: http.Router<Text>, long_changes: db.Database) {
  from long_changes

  // A close reads the whole district's history.
  router.with(http.Options { time_limit: 10m, cpu: 10s, memory: 1 << 30 }, group => {
    turns.add_long_change(edit group, "POST /payrolls", call => {
      with Db = long_changes { turns.run_drafted_change(call, draft_close, save) }
    })

    group.query("GET /payrolls/preview", preview)
    group.query("GET /payrolls/:id", show_payroll)
  })

  router.read("GET /payrolls", list_payrolls)
}

data Payroll is Json, Row { id: Int, last_day: Date, closed_at: Moment, closed_by: Int }

data Total is Json { substitute_id: Int, substitute_name: Text, cents: Int }
Total is row_ids.Searchable { skip substitute_name }

fn totals_of(lines: [PayLine], people: Names) -> List<Total> {
  claim result.sum(total => total.cents) == lines.sum(line => line.cents)

  by_substitute = lines.chunks_by(line => line.substitute_id)
  proof sum_by_pieces(lines, by_substitute, line => line.cents)
  by_substitute.map(theirs => {
    substitute_id = theirs[0].substitute_id
    Total {
      substitute_id,
      substitute_name: names.name_of(people, substitute_id),
      cents: theirs.sum(line => line.cents),
    }
  })
}

data Report is Json {
  total_cents: Int,
  totals: List<Total>,
  pay_lines: List<PayLine>,
  back_pay: List<PayLine>,
  uncovered: List<NamedUncovered>,
  unsupported: List<NamedUnsupported>,
}

// The lines are in order of substitute.
fn Report.new(
  lines: [PayLine],
  uncovered: [Uncovered],
  unsupported: [Unsupported],
  people: Names,
) -> Report {
  // A close saves the two lists, so they have to hold every line.
  claim is_permutation(result.pay_lines + result.back_pay, lines)

  // The pay office pays out the same, whichever part of the report it goes by.
  claim result.total_cents == result.totals.sum(total => total.cents)
  claim result.total_cents
    == result.pay_lines.sum(line => line.cents) + result.back_pay.sum(line => line.cents)

  // What's paid goes by the lines alone, whatever people are called, and even if they share a name.
  claim result.pay_lines == lines.filter(line => not line.is_back_pay)
  claim result.back_pay == lines.filter(line => line.is_back_pay)
  claim result.totals.map(total => (total.substitute_id, total.cents))
    == lines
      .chunks_by(line => line.substitute_id)
      .map(theirs => (theirs[0].substitute_id, theirs.sum(line => line.cents)))

  // Each name belongs to the person whose id is beside it.
  claim every total in result.totals {
    people.get(total.substitute_id) == some(total.substitute_name)
  }

  claim every each in result.uncovered {
    people.get(each.listed.value.teacher_id) == some(each.teacher_name)
  }

  claim every each in result.unsupported {
    people.get(each.listed.value.substitute_id) == some(each.substitute_name)
      and people.get(each.listed.value.teacher_id) == some(each.teacher_name)
  }

  // Naming the periods loses none, and keeps their order.
  claim result.uncovered.map(each => each.listed.value) == uncovered
  claim result.unsupported.map(each => each.listed.value) == unsupported

  Report {
    total_cents: lines.sum(line => line.cents),
    totals: totals_of(lines, people),
    pay_lines: lines.filter(line => not line.is_back_pay),
    back_pay: lines.filter(line => line.is_back_pay),
    uncovered: uncovered.map(each => NamedUncovered(each, people)),
    unsupported: unsupported.map(each => NamedUnsupported(each, people)),
  }
}

fn Report.shown_names(self) -> Names {
  var shown = Names()
  for total in @totals { shown[total.substitute_id] = total.substitute_name }
  for each in @uncovered { shown[each.listed.value.teacher_id] = each.teacher_name }
  for each in @unsupported {
    shown[each.listed.value.substitute_id] = each.substitute_name
    shown[each.listed.value.teacher_id] = each.teacher_name
  }

  shown
}

data Closed is Json { payroll: Payroll, report: Report }
data Closing is Json { last_day: Day }
data InPayroll<T> { payroll_id: Int, item: T }
InPayroll<T: Row> is Row

fn Payroll.holding<T: Copy>(self, items: [T]) -> List<InPayroll<T>> {
  items.map(item => InPayroll { payroll_id: @id, item })
}

fn last_closed_day(office: PayOffice, edit tx: Tx) -> Date? {
  tx.one<Date>("select last_day from {access.payrolls(office)} order by last_day desc limit 1")
}

fn check_is_open(last_day: Date, closed_through: Date?) {
  if closed_through is some(closed) and last_day <= closed {
    fail error.conflict("That day is in a closed payroll.", code: "already_closed")
  }
}

// What a close would pay. It has to be read from one snapshot, or a period that's moved from one
// substitute to another meanwhile could be paid to both.
data Draft {
  closed_through: Date?,
  lines: List<PayLine>,
  uncovered: List<Uncovered>,
  unsupported: List<Unsupported>,
  people: Names,
}

fn Draft.new(office: PayOffice, edit tx: Tx, last_day: Date) -> Draft {
  closed_through = last_closed_day(office, edit tx)
  Draft {
    closed_through,
    lines: pay_lines.due(office, edit tx, closed_through, last_day),
    uncovered: unmatched.uncovered(office, edit tx, last_day),
    unsupported: unmatched.unsupported(office, edit tx, last_day),
    people: names.current(office, edit tx),
  }
}

fn Draft.report(self) -> Report { Report(@lines, @uncovered, @unsupported, @people) }

data Previewed is http.Query { last_day: Day }

fn preview(office: PayOffice, edit tx: Tx, wanted: Previewed) -> Report {
  check_is_open(wanted.last_day, last_closed_day(office, edit tx))
  Draft(office, edit tx, wanted.last_day).report()
}

// A close pays what was owed when it was drafted, and leaves later changes to the next one.
fn draft_close(office: PayOffice, edit tx: Tx, closing: Closing) -> Draft {
  Draft(office, edit tx, closing.last_day)
}

fn save(office: PayOffice, edit tx: Tx, drafted: Draft?, closing: Closing) -> Created<Closed> {
  inputs.check_not_future(closing.last_day)
  turns.take_payrolls(office, edit tx)
  closed_through = last_closed_day(office, edit tx)
  check_is_open(closing.last_day, closed_through)

  // A draft from before the latest payroll would pay that one's lines again.
  report = match drafted {
    some(draft) if draft.closed_through == closed_through => draft.report()
    else => fail turns.NeedsDraft {}
  }

  payroll = row.required(tx.execute_one<Payroll>("""
    insert into {access.payrolls(office)} (last_day, closed_by)
    values ({closing.last_day}, {access.id_of(office.id)}) returning *
    """))

  lines = report.pay_lines + report.back_pay
  uncovered = report.uncovered.map(each => each.listed.value)
  unsupported = report.unsupported.map(each => each.listed.value)
  _ = tx.insert_all(access.pay_lines_for_office(office), payroll.holding(lines))
  _ = tx.insert_all(access.uncovered_periods(office), payroll.holding(uncovered))
  _ = tx.insert_all(access.unsupported_periods(office), payroll.holding(unsupported))
  names.save(office, edit tx, payroll.id, report.shown_names())
  Created(Closed { payroll, report })
}

fn show_payroll(office: PayOffice, edit tx: Tx, id: Int) -> Closed {
  payroll = error.found(tx.find<Payroll>(access.payrolls(office), id))
  lines = tx.all<PayLine>("""
    select * from {access.pay_lines_for_office(office)} where payroll_id = {id}
    order by substitute_id, day
    """)
  uncovered = tx.all<Uncovered>("""
    select * from {access.uncovered_periods(office)} where payroll_id = {id}
    order by day, teacher_id, period
    """)
  unsupported = tx.all<Unsupported>("""
    select * from {access.unsupported_periods(office)} where payroll_id = {id}
    order by day, teacher_id, substitute_id, period
    """)
  people = names.of_payroll(office, edit tx, id)
  Closed { payroll, report: Report(lines, uncovered, unsupported, people) }
}

fn list_payrolls(office: PayOffice, paging: Paging) -> Page<Payroll> {
  db.page<Payroll>(access.payrolls(office), "id", paging.page())
}
