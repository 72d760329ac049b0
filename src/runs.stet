// Finds a substitute's long-term runs. A run is consecutive school days of covering one teacher.
import time { DayNumber }
import ./calendar { Calendar }
import ./rates { DayMinutes, Rates }

// All that a substitute is to be paid for, for one teacher on one day.
pub data Cover {
  teacher_id: Int,
  school_id: Int,
  day: DayNumber,
  minutes: DayMinutes,
  rates: Rates,  // Those in force that day.
}

pub fn is_in_order(covers: [Cover]) -> Bool {
  every at in 1..covers.size {
    (covers[at - 1].teacher_id, covers[at - 1].day) < (covers[at].teacher_id, covers[at].day)
  }
}

fn continues(calendar: Calendar, earlier: Cover, later: Cover) -> Bool {
  // Only a missed school day breaks a run, and a holiday isn't one.
  claim result
    == (earlier.teacher_id == later.teacher_id and every day in earlier.day + 1..later.day {
      not calendar.is_school_day(later.school_id, day)
    })

  earlier.teacher_id == later.teacher_id
    and not calendar.is_open_between(later.school_id, earlier.day, later.day)
}

// The position of the first cover of the run that has the cover at `at`.
spec fn run_start(calendar: Calendar, covers: [Cover], at: Int) -> Int {
  claim result <= at

  if 0 < at < covers.size and continues(calendar, covers[at - 1], covers[at]) {
    run_start(calendar, covers, at - 1)
  } else {
    at
  }
}

// Whether the run that begins at `start` gets long enough, on one of the first `count` covers.
spec fn reaches_length(calendar: Calendar, covers: [Cover], start: Int, count: Int) -> Bool {
  any at in 0..min(count, covers.size) {
    run_start(calendar, covers, at) == start and at - start + 1 >= covers[at].rates.long_term_days
  }
}

pub spec fn is_long_term(calendar: Calendar, covers: [Cover], at: Int) -> Bool {
  reaches_length(calendar, covers, run_start(calendar, covers, at), covers.size)
}

pub data Shift { cover: Cover, is_long_term: Bool }

// A run is long-term from its first day, once it's as long as the rates of one of its days ask.
pub fn mark_long_term(calendar: Calendar, covers: [Cover]) -> List<Shift> {
  require is_in_order(covers)
  claim result.size == covers.size
  claim every at, shift in result {
    shift.cover == covers[at] and shift.is_long_term == is_long_term(calendar, covers, at)
  }

  var starts = List<Size>(), long_term_starts = Set<Int>()
  for at, cover in covers {
    invariant starts.size == at
    invariant every i in 0..at { starts[i] == run_start(calendar, covers, i) }
    invariant every i: Int {
      long_term_starts.has(i) == reaches_length(calendar, covers, i, at)
    }

    start = if at > 0 and continues(calendar, covers[at - 1], cover) { starts[at - 1] } else { at }
    starts.push(start)
    if at - start + 1 >= cover.rates.long_term_days { long_term_starts.add(start) }
  }

  List.filled_by(covers.size, at => {
    Shift { cover: covers[at], is_long_term: long_term_starts.has(starts[at]) }
  })
}

// Whether each cover from `first` to `last` is for one teacher, with no school day missed.
spec fn is_unbroken(calendar: Calendar, covers: [Cover], first: Int, last: Int) -> Bool {
  0 <= first <= last < covers.size and every at in first + 1..last + 1 {
    covers[at].teacher_id == covers[at - 1].teacher_id
      and every day in covers[at - 1].day + 1..covers[at].day {
        not calendar.is_school_day(covers[at].school_id, day)
      }
  }
}

// Whoever works enough days with no school day missed has the higher rate for each of them.
pub proof fn no_day_of_a_run_is_left_out(
  calendar: Calendar,
  covers: [Cover],
  first: Int,
  last: Int,
) {
  require is_unbroken(calendar, covers, first, last)
  require last - first + 1 >= covers[last].rates.long_term_days
  claim every at in first..last + 1 { is_long_term(calendar, covers, at) }

  shares_start(calendar, covers, first, last)
}

proof fn shares_start(calendar: Calendar, covers: [Cover], first: Int, last: Int) {
  require is_unbroken(calendar, covers, first, last)
  claim every at in first..last + 1 {
    run_start(calendar, covers, at) == run_start(calendar, covers, first)
  }

  if first < last { shares_start(calendar, covers, first, last - 1) }
}

// Nobody has the higher rate for a day unless it's among `length` days with no school day missed,
// where all of the rates ask for at least that many.
pub proof fn no_higher_rate_without_a_run(
  calendar: Calendar,
  covers: [Cover],
  at: Int,
  length: Int,
) {
  require 0 <= at < covers.size, is_long_term(calendar, covers, at)
  require every cover in covers { cover.rates.long_term_days >= length }
  claim any first: Int, last: Int {
    first <= at <= last
      and last - first + 1 >= length
      and is_unbroken(calendar, covers, first, last)
  }

  prove every last in 0..covers.size {
    is_unbroken(calendar, covers, run_start(calendar, covers, last), last)
  }
}
