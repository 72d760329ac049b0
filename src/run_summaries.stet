// Where each of a substitute's runs stands, and why it ended.
import json { Json }
import time { Date, DayNumber }
import ./calendar { Calendar }
import ./excused_days { Excused }
import ./runs { Cover }

pub data Run {
  teacher_id: Int,
  school_id: Int,
  first_day: Date,
  last_day: Date,
  worked_days: Int,
  excused_days: Int,  // The school days that were missed between the first day and the last.
  long_term_on: Date?,
  broken_on: Date?,  // None until that day has passed.
}

pub Run is Json { writes_null = true }

// Returns every run, in order of first day and then of teacher.
pub fn list(calendar: Calendar, excused: Excused, covers: [Cover], today: DayNumber) -> List<Run> {
  require runs.is_in_order(covers)

  var found = List<Run>(), start = 0
  for at, cover in covers {
    if covers.get(at + 1) is some(next) and runs.continues(calendar, excused, cover, next) {
      continue
    }

    found.push(summarize(calendar, excused, covers[start..at + 1], today))
    start = at + 1
  }

  found.sorted_by(run => (run.first_day, run.teacher_id))
}

// `worked` is one whole run.
fn summarize(calendar: Calendar, excused: Excused, worked: [Cover], today: DayNumber) -> Run {
  require not worked.is_empty()

  (first, last) = (worked[0], worked[worked.size - 1])
  var excused_days = 0
  for at in 1..worked.size {
    excused_days += calendar.count_between(last.school_id, worked[at - 1].day, worked[at].day)
  }

  broken_on = runs.first_break(calendar, excused, last.school_id, last.day, today)
  Run {
    teacher_id: last.teacher_id,
    school_id: last.school_id,
    first_day: Date.from_day_number(first.day),
    last_day: Date.from_day_number(last.day),
    worked_days: worked.size,
    excused_days,
    long_term_on: first_long_enough(worked),
    broken_on: broken_on.map(day => Date.from_day_number(day)),
  }
}

fn first_long_enough(worked: [Cover]) -> Date? {
  for at, cover in worked {
    if at + 1 >= cover.rates.long_term_days { return Date.from_day_number(cover.day) }
  }

  none
}
