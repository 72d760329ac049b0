// What each substitute is paid for each date: the lines that a close owes, and the list of those
// that have been paid.
import json { Json }
import sql { Row }
import time { Date }
import server/db { Page, Tx }
import server/http
import server/verbs { Verbs }
import ./access { PayOffice, User }
import ./excuses
import ./holidays
import ./inputs { DayFilter, Paging }
import ./matching
import ./rate_history
import ./settlement

pub fn add_routes(edit router: http.Router<Text>) { router.read("GET /pay-lines", list_pay_lines) }

// One substitute's pay for one date. `cents` is what to pay now, and is negative to take some back.
pub data PayLine {
  substitute_id: Int,
  day: Date,
  is_back_pay: Bool,
  minutes: Int,
  half_days: Int,
  long_term_half_days: Int,
  earned_cents: Int,
  paid_before_cents: Int,
  cents: Int,
}

pub PayLine is Json
pub PayLine is Row

// Returns the lines that settle every date up to `last_day`, by substitute and then by date. It
// loads one substitute's history at a time, so its memory doesn't grow with the district's.
pub fn due(office: PayOffice, edit tx: Tx, closed_through: Date?, last_day: Date) -> List<PayLine> {
  calendar = holidays.load_calendar(edit tx)
  history = rate_history.load(edit tx)
  substitute_ids = tx.all<Int>(
    "select id from {access.accounts_for_office(office)} where role = 'substitute' order by id"
  )

  var lines = List<PayLine>()
  for substitute_id in substitute_ids {
    work = access.work_for_office(office, substitute_id)
    covers = matching.load_covers(work, edit tx, history, last_day)
    excused = excuses.load(work, edit tx, history)
    paid = paid_so_far(office, edit tx, substitute_id)
    for day_number, line in settlement.lines_due(calendar, excused, covers, paid) {
      day = Date.from_day_number(day_number)
      lines.push(PayLine {
        substitute_id,
        day,
        is_back_pay: closed_through is some(closed) and day <= closed,
        minutes: line.workday.minutes,
        half_days: line.workday.halves,
        long_term_half_days: line.workday.long_term_halves,
        earned_cents: line.workday.cents,
        paid_before_cents: line.paid_before_cents,
        cents: line.cents,
      })
    }
  }

  lines.sorted_by(line => (line.substitute_id, line.day))
}

data Paid is Row { day: Date, cents: Int }

fn paid_so_far(office: PayOffice, edit tx: Tx, substitute_id: Int) -> Map<Int, Int> {
  paid = tx.all<Paid>("""
    select day, sum(cents)::bigint as cents from {access.pay_lines_for_office(office)}
    where substitute_id = {substitute_id} group by day
    """)
  Map.of(paid, each => (Int(each.day.day_number()), each.cents))
}

data ListedLine is Json, Row { payroll_id: Int, line: PayLine }
pub data LineFilter is http.Query { substitute_id: Int? = none }

pub fn list_pay_lines(
  user: User,
  days: DayFilter,
  filter: LineFilter,
  paging: Paging,
) -> Page<ListedLine> {
  var rows = days.narrow(access.visible_pay_lines(user))
  if filter.substitute_id is some(id) { rows = rows.where("substitute_id = {id}") }
  db.page<ListedLine>(rows, "substitute_id, day, payroll_id", paging.page())
}
