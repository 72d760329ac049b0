// Where each of a substitute's runs stands, and why it ended.
import json { Json }
import time { Date, DayNumber }
import ./calendar { Calendar }
import ./excused_days { Excused }
import ./runs { Cover }

pub data Run {
  teacher_id: Int,
  school_id: Int,
  first_day: Date,
  last_day: Date,
  worked_days: Int,
  excused_days: Int,  // The school days that were missed between the first day and the last.
  long_term_on: Date?,
  broken_on: Date?,  // None until that day has passed.
}

pub Run is Json { writes_null = true }

spec fn Run.has(self, cover: Cover) -> Bool {
  cover.teacher_id == @teacher_id and @first_day.day_number() <= cover.day <= @last_day.day_number()
}

// Whether the run has work in it, and is shown as long-term just if a close pays each of its days
// so.
spec fn Run.matches_pay(self, calendar: Calendar, excused: Excused, covers: [Cover]) -> Bool {
  (any cover in covers { @has(cover) }) and every at, cover in covers {
    if @has(cover) {
      (@long_term_on is not none) == runs.is_long_term(calendar, excused, covers, at)
    }
  }
}

// Returns every run, in order of first day and then of teacher.
pub fn list(calendar: Calendar, excused: Excused, covers: [Cover], today: DayNumber) -> List<Run> {
  require runs.is_in_order(covers)

  // The higher rate goes to exactly the runs that are shown as long-term.
  claim every cover in covers {
    any run in result { run.has(cover) }
  }

  claim every run in result { run.matches_pay(calendar, excused, covers) }

  var found = List<Run>(), start = 0
  for at, cover in covers {
    invariant 0 <= start and start == runs.run_start(calendar, excused, covers, at)
    invariant every i in 0..start {
      any run in found { run.has(covers[i]) }
    }

    invariant every run in found { run.matches_pay(calendar, excused, covers) }

    if covers.get(at + 1) is some(next) and runs.continues(calendar, excused, cover, next) {
      continue
    }

    summary = summarize(calendar, excused, covers[start..at + 1], today)
    proof runs.whole_run_decides(calendar, excused, covers, start, at)
    prove every i, other in covers { summary.has(other) == (start <= i <= at) }
    found.push(summary)
    start = at + 1
  }

  found.sorted_by(run => (run.first_day, run.teacher_id))
}

// `worked` is one whole run.
fn summarize(calendar: Calendar, excused: Excused, worked: [Cover], today: DayNumber) -> Run {
  require not worked.is_empty()
  claim result.teacher_id == worked[worked.size - 1].teacher_id
  claim result.first_day.day_number() == worked[0].day
  claim result.last_day.day_number() == worked[worked.size - 1].day
  claim (result.long_term_on is not none)
    == any at, cover in worked { at + 1 >= cover.rates.long_term_days }

  (first, last) = (worked[0], worked[worked.size - 1])
  var excused_days = 0
  for at in 1..worked.size {
    excused_days += calendar.count_between(last.school_id, worked[at - 1].day, worked[at].day)
  }

  broken_on = runs.first_break(calendar, excused, last.school_id, last.day, today)
  Run {
    teacher_id: last.teacher_id,
    school_id: last.school_id,
    first_day: Date.from_day_number(first.day),
    last_day: Date.from_day_number(last.day),
    worked_days: worked.size,
    excused_days,
    long_term_on: first_long_enough(worked),
    broken_on: broken_on.map(day => Date.from_day_number(day)),
  }
}

fn first_long_enough(worked: [Cover]) -> Date? {
  for at, cover in worked {
    if at + 1 >= cover.rates.long_term_days { return Date.from_day_number(cover.day) }
  }

  none
}
