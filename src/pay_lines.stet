// Matches confirmed entries to absences, and works out everyone's lines for a close.
import error
import json { Json }
import sql { Row }
import time { Date }
import server/db { Tx }
import ./access { PayOffice, Work }
import ./excuses
import ./holidays
import ./rate_history
import ./rates { Dated, DayMinutes }
import ./runs { Cover }
import ./settlement

// One substitute's pay for one date. `cents` is what to pay now, and is negative to take some back.
pub data PayLine {
  substitute_id: Int,
  day: Date,
  is_back_pay: Bool,
  minutes: Int,
  half_days: Int,
  long_term_half_days: Int,
  earned_cents: Int,
  paid_before_cents: Int,
  cents: Int,
}

pub PayLine is Json
pub PayLine is Row

// Returns the lines that settle every date up to `last_day`, by substitute and then by date. It
// loads one substitute's history at a time, so its memory doesn't grow with the district's.
pub fn due(office: PayOffice, edit tx: Tx, closed_through: Date?, last_day: Date) -> List<PayLine> {
  calendar = holidays.load_calendar(edit tx)
  history = rate_history.load(edit tx)
  substitute_ids = tx.all<Int>(
    "select id from {access.accounts_for_office(office)} where role = 'substitute' order by id"
  )

  var lines = List<PayLine>()
  for substitute_id in substitute_ids {
    work = access.work_for_office(office, substitute_id)
    covers = load_covers(work, edit tx, history, last_day)
    excused = excuses.load(work, edit tx, history)
    paid = paid_so_far(office, edit tx, substitute_id)
    for day_number, line in settlement.lines_due(calendar, excused, covers, paid) {
      day = Date.from_day_number(day_number)
      lines.push(PayLine {
        substitute_id,
        day,
        is_back_pay: closed_through is some(closed) and day <= closed,
        minutes: line.workday.minutes,
        half_days: line.workday.halves,
        long_term_half_days: line.workday.long_term_halves,
        earned_cents: line.workday.cents,
        paid_before_cents: line.paid_before_cents,
        cents: line.cents,
      })
    }
  }

  lines.sorted_by(line => (line.substitute_id, line.day))
}

// Returns the work that's to be paid up to `last_day`, by teacher and then by date.
pub fn load_covers(work: Work, edit tx: Tx, history: [Dated], last_day: Date) -> List<Cover> {
  covers_of(matched(work, edit tx, last_day), history)
}

data Matched is Row { teacher_id: Int, school_id: Int, day: Date, minutes: DayMinutes }

// A period is paid only if the teacher, the substitute and the secretary all agree on it.
fn matched(work: Work, edit tx: Tx, last_day: Date) -> List<Matched> {
  tx.all<Matched>("""
    select teacher_id, entry.school_id, day, sum(ends - starts) as minutes
    from {work.entries()} join {access.absences_to_match(work)} using (teacher_id, day, period)
    where status = 'confirmed' and day <= {last_day}
    group by teacher_id, entry.school_id, day
    order by teacher_id, day
    """)
}

fn covers_of(rows: [Matched], history: [Dated]) -> List<Cover> {
  // Each day is priced at its own rates.
  claim if succeeds {
    result.size == rows.size and every at, cover in result {
      cover.day == rows[at].day.day_number()
        and rates.in_force(history, rows[at].day)?.rates == some(cover.rates)
    }
  }

  // The calculation is given the work as it was matched.
  claim if succeeds {
    every at, cover in result {
      cover.teacher_id == rows[at].teacher_id
        and cover.school_id == rows[at].school_id
        and cover.minutes == rows[at].minutes
    }
  }

  claim if succeeds { settlement.has_one_rate_a_day(result) }

  rows.map(each => each.cover(history))
}

fn Matched.cover(self, history: [Dated]) -> Cover {
  dated = rates.in_force(history, @day)
    else fail error.conflict("There's work to pay from before the first rates.", code: "no_rates")
  Cover {
    teacher_id: @teacher_id,
    school_id: @school_id,
    day: @day.day_number(),
    minutes: @minutes,
    rates: dated.rates,
  }
}

data Paid is Row { day: Date, cents: Int }

fn paid_so_far(office: PayOffice, edit tx: Tx, substitute_id: Int) -> Map<Int, Int> {
  paid = tx.all<Paid>("""
    select day, sum(cents)::bigint as cents from {access.pay_lines_for_office(office)}
    where substitute_id = {substitute_id} group by day
    """)
  Map.of(paid, each => (Int(each.day.day_number()), each.cents))
}
