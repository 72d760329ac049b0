// The pay office closes payrolls. Each takes the days after the last one, and has back pay for any
// earlier day whose pay has changed.
import error
import json { Json }
import time { Date }
import server/db { Db, Tx }
import server/http { Created }
import server/verbs { Verbs }
import ./access { PayOffice }
import ./inputs { Day }
import ./names
import ./pay_lines
import ./payroll_report { Report }
import ./payrolls { Closed, Contents }
import ./turns
import ./unmatched

pub fn add_routes(edit router: http.Router<Text>, long_changes: db.Database) {
  from long_changes

  router.with(payrolls.report_options, group => {
    turns.add_long_change(edit group, "POST /payrolls", call => {
      with Db = long_changes { turns.run_drafted_change(call, draft_close, save_close) }
    })

    group.query("GET /payrolls/preview", preview)
  })
}

fn check_is_open(last_day: Date, closed_through: Date?) {
  if closed_through is some(closed) and last_day <= closed {
    fail error.conflict("That day is in a closed payroll.", code: "already_closed")
  }
}

// What a close would pay. It has to be read from one snapshot, or a period that's moved from one
// substitute to another meanwhile could be paid to both.
data Draft { closed_through: Date?, contents: Contents }

fn Draft.new(office: PayOffice, edit tx: Tx, last_day: Date) -> Draft {
  closed_through = payrolls.last_closed_day(office, edit tx)
  contents = Contents {
    lines: pay_lines.due(office, edit tx, closed_through, last_day),
    uncovered: unmatched.uncovered(office, edit tx, last_day),
    unsupported: unmatched.unsupported(office, edit tx, last_day),
    people: names.current(office, edit tx),
  }

  Draft { closed_through, contents }
}

pub data Previewed is http.Query { last_day: Day }

pub fn preview(office: PayOffice, edit tx: Tx, wanted: Previewed) -> Report {
  check_is_open(wanted.last_day, payrolls.last_closed_day(office, edit tx))
  Draft(office, edit tx, wanted.last_day).contents.report()
}

data Closing is Json { last_day: Day }

// A close pays what was owed when it was drafted, and leaves later changes to the next one.
fn draft_close(office: PayOffice, edit tx: Tx, closing: Closing) -> Draft {
  Draft(office, edit tx, closing.last_day)
}

fn save_close(
  office: PayOffice,
  edit tx: Tx,
  drafted: Draft?,
  closing: Closing,
) -> Created<Closed> {
  inputs.check_not_future(closing.last_day)
  turns.take_payrolls(office, edit tx)
  closed_through = payrolls.last_closed_day(office, edit tx)
  check_is_open(closing.last_day, closed_through)
  draft = drafted else fail turns.NeedsDraft {}

  // A draft from before the latest payroll would pay that one's lines again.
  if draft.closed_through != closed_through { fail turns.NeedsDraft {} }

  report = draft.contents.report()
  payroll = payrolls.insert(office, edit tx, closing.last_day, draft.contents)
  Created(Closed { payroll, report })
}
