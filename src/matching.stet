// Matches a substitute's confirmed entries to absences, for a close and for their list of runs.
// unmatched.stet finds the periods that are left over.
import error
import sql { Row }
import time { Date }
import server/db { Tx }
import ./access { Work }
import ./rates { Dated, DayMinutes }
import ./runs { Cover }
import ./settlement

// Returns the work that's to be paid up to `last_day`, by teacher and then by date.
pub fn load_covers(work: Work, edit tx: Tx, history: [Dated], last_day: Date) -> List<Cover> {
  covers_of(matched(work, edit tx, last_day), history)
}

data Matched is Row { teacher_id: Int, school_id: Int, day: Date, minutes: DayMinutes }

// A period is paid only if the teacher, the substitute and the secretary all agree on it.
fn matched(work: Work, edit tx: Tx, last_day: Date) -> List<Matched> {
  tx.all<Matched>("""
    select teacher_id, entry.school_id, day, sum(ends - starts) as minutes
    from {work.entries()} join {access.absences_to_match(work)} using (teacher_id, day, period)
    where status = 'confirmed' and day <= {last_day}
    group by teacher_id, entry.school_id, day
    order by teacher_id, day
    """)
}

fn covers_of(rows: [Matched], history: [Dated]) -> List<Cover> {
  // Each day is priced at its own rates.
  claim if succeeds {
    result.size == rows.size and every at, cover in result {
      cover.day == rows[at].day.day_number()
        and rates.in_force(history, rows[at].day)?.rates == some(cover.rates)
    }
  }

  // The calculation is given the work as it was matched.
  claim if succeeds {
    every at, cover in result {
      cover.teacher_id == rows[at].teacher_id
        and cover.school_id == rows[at].school_id
        and cover.minutes == rows[at].minutes
    }
  }

  claim if succeeds { settlement.has_one_rate_a_day(result) }

  rows.map(each => each.cover(history))
}

fn Matched.cover(self, history: [Dated]) -> Cover {
  dated = rates.in_force(history, @day)
    else fail error.conflict("There's work to pay from before the first rates.", code: "no_rates")
  Cover {
    teacher_id: @teacher_id,
    school_id: @school_id,
    day: @day.day_number(),
    minutes: @minutes,
    rates: dated.rates,
  }
}
