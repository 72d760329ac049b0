// Finds a substitute's long-term runs. A run is days of covering one teacher, with no school day
// missed between them unless it's excused and within the limit.
import time { DayNumber }
import ./calendar { Calendar }
import ./excused_days { Excused }
import ./rates { DayMinutes, Rates }

// All that a substitute is to be paid for, for one teacher on one day.
pub data Cover {
  teacher_id: Int,
  school_id: Int,
  day: DayNumber,
  minutes: DayMinutes,
  rates: Rates,  // Those in force that day.
}

pub fn is_in_order(covers: [Cover]) -> Bool {
  every at in 1..covers.size {
    (covers[at - 1].teacher_id, covers[at - 1].day) < (covers[at].teacher_id, covers[at].day)
  }
}

// Whether missing `day` ends a run, if all of the days since `worked` were missed too.
spec fn ends_run(
  calendar: Calendar,
  excused: Excused,
  school_id: Int,
  worked: DayNumber,
  day: DayNumber,
) -> Bool {
  calendar.is_school_day(school_id, day)
    and not excused.allows(day, calendar.school_days(school_id, worked, day) + 1)
}

// Returns the first day that ends a run, of those after `worked` and before `before`.
pub fn first_break(
  calendar: Calendar,
  excused: Excused,
  school_id: Int,
  worked: DayNumber,
  before: DayNumber,
) -> DayNumber? {
  claim if result is some(day) {
    worked < day < before and ends_run(calendar, excused, school_id, worked, day)
  }

  claim every day in worked + 1..(result else before) {
    not ends_run(calendar, excused, school_id, worked, day)
  }

  var missed = 0
  for day in worked + 1..before {
    invariant missed == calendar.school_days(school_id, worked, day)

    if not calendar.is_school_day(school_id, day) { continue }
    missed += 1
    if not excused.allows(day, missed) { return day }
  }

  none
}

pub fn continues(calendar: Calendar, excused: Excused, earlier: Cover, later: Cover) -> Bool {
  // Only a missed school day breaks a run, and a holiday isn't one.
  claim result
    == (earlier.teacher_id == later.teacher_id and every day in earlier.day + 1..later.day {
      not ends_run(calendar, excused, later.school_id, earlier.day, day)
    })

  // Whatever the limit, no run crosses a school day that has no excuse.
  claim if result {
    every day in earlier.day + 1..later.day {
      excused.limits.has(day) or not calendar.is_school_day(later.school_id, day)
    }
  }

  earlier.teacher_id == later.teacher_id
    and first_break(calendar, excused, later.school_id, earlier.day, later.day) is none
}

// The position of the first cover of the run that has the cover at `at`.
pub spec fn run_start(calendar: Calendar, excused: Excused, covers: [Cover], at: Int) -> Int {
  claim result <= at

  if 0 < at < covers.size and continues(calendar, excused, covers[at - 1], covers[at]) {
    run_start(calendar, excused, covers, at - 1)
  } else {
    at
  }
}

// Whether the run that begins at `start` gets long enough, on one of the first `count` covers.
spec fn reaches_length(
  calendar: Calendar,
  excused: Excused,
  covers: [Cover],
  start: Int,
  count: Int,
) -> Bool {
  any at in 0..min(count, covers.size) {
    run_start(calendar, excused, covers, at) == start
      and at - start + 1 >= covers[at].rates.long_term_days
  }
}

pub spec fn is_long_term(calendar: Calendar, excused: Excused, covers: [Cover], at: Int) -> Bool {
  reaches_length(calendar, excused, covers, run_start(calendar, excused, covers, at), covers.size)
}

pub data Shift { cover: Cover, is_long_term: Bool }

// A run is long-term from its first day, once it's as long as the rates of one of its days ask.
pub fn mark_long_term(calendar: Calendar, excused: Excused, covers: [Cover]) -> List<Shift> {
  require is_in_order(covers)
  claim result.size == covers.size
  claim every at, shift in result {
    shift.cover == covers[at] and shift.is_long_term == is_long_term(calendar, excused, covers, at)
  }

  var starts = List<Size>(), long_term_starts = Set<Int>()
  for at, cover in covers {
    invariant starts.size == at
    invariant every i in 0..at { starts[i] == run_start(calendar, excused, covers, i) }
    invariant every i: Int {
      long_term_starts.has(i) == reaches_length(calendar, excused, covers, i, at)
    }

    start = if at > 0 and continues(calendar, excused, covers[at - 1], cover) {
      starts[at - 1]
    } else {
      at
    }

    starts.push(start)
    if at - start + 1 >= cover.rates.long_term_days { long_term_starts.add(start) }
  }

  List.filled_by(covers.size, at => {
    Shift { cover: covers[at], is_long_term: long_term_starts.has(starts[at]) }
  })
}

// Whether each cover from `first` to `last` is for one teacher, with no day between that ends a
// run.
spec fn is_unbroken(
  calendar: Calendar,
  excused: Excused,
  covers: [Cover],
  first: Int,
  last: Int,
) -> Bool {
  0 <= first <= last < covers.size and every at in first + 1..last + 1 {
    covers[at].teacher_id == covers[at - 1].teacher_id
      and every day in covers[at - 1].day + 1..covers[at].day {
        not ends_run(calendar, excused, covers[at].school_id, covers[at - 1].day, day)
      }
  }
}

// Whoever works enough days without a break has the higher rate for each of them.
pub proof fn no_day_of_a_run_is_left_out(
  calendar: Calendar,
  excused: Excused,
  covers: [Cover],
  first: Int,
  last: Int,
) {
  require is_unbroken(calendar, excused, covers, first, last)
  require last - first + 1 >= covers[last].rates.long_term_days
  claim every at in first..last + 1 { is_long_term(calendar, excused, covers, at) }

  shares_start(calendar, excused, covers, first, last)
}

proof fn shares_start(
  calendar: Calendar,
  excused: Excused,
  covers: [Cover],
  first: Int,
  last: Int,
) {
  require is_unbroken(calendar, excused, covers, first, last)
  claim every at in first..last + 1 {
    run_start(calendar, excused, covers, at) == run_start(calendar, excused, covers, first)
  }

  if first < last { shares_start(calendar, excused, covers, first, last - 1) }
}

// Nobody has the higher rate for a day unless it's among `length` days without a break, where all
// of the rates ask for at least that many.
pub proof fn no_higher_rate_without_a_run(
  calendar: Calendar,
  excused: Excused,
  covers: [Cover],
  at: Int,
  length: Int,
) {
  require 0 <= at < covers.size, is_long_term(calendar, excused, covers, at)
  require every cover in covers { cover.rates.long_term_days >= length }
  claim any first: Int, last: Int {
    first <= at <= last
      and last - first + 1 >= length
      and is_unbroken(calendar, excused, covers, first, last)
  }

  prove every last in 0..covers.size {
    is_unbroken(calendar, excused, covers, run_start(calendar, excused, covers, last), last)
  }
}

// A day that has the higher rate keeps it when more dates are excused.
pub proof fn stays_long_term(
  calendar: Calendar,
  excused: Excused,
  more: Excused,
  covers: [Cover],
  at: Int,
) {
  require more.includes(excused)
  claim if is_long_term(calendar, excused, covers, at) { is_long_term(calendar, more, covers, at) }

  prove every i: Int {
    run_start(calendar, more, covers, i)
      == run_start(calendar, more, covers, run_start(calendar, excused, covers, i))
  } by {
    is_never_split(calendar, excused, more, covers, i)
  }
}

proof fn is_never_split(
  calendar: Calendar,
  excused: Excused,
  more: Excused,
  covers: [Cover],
  at: Int,
) {
  require more.includes(excused)
  claim run_start(calendar, more, covers, at)
    == run_start(calendar, more, covers, run_start(calendar, excused, covers, at))

  if at > 0 { is_never_split(calendar, excused, more, covers, at - 1) }
}

// If `first` to `last` is a whole run, its own days decide whether it's long-term.
pub proof fn whole_run_decides(
  calendar: Calendar,
  excused: Excused,
  covers: [Cover],
  first: Int,
  last: Int,
) {
  require 0 <= first <= last < covers.size
  require run_start(calendar, excused, covers, last) == first
  require run_start(calendar, excused, covers, last + 1) == last + 1
  claim every at in first..last + 1 {
    covers[at].teacher_id == covers[last].teacher_id
      and is_long_term(calendar, excused, covers, at)
        == any i, cover in covers[first..last + 1] { i + 1 >= cover.rates.long_term_days }
  }

  shares_start(calendar, excused, covers, first, last)
  prove every at in last + 1..covers.size { run_start(calendar, excused, covers, at) > last }
}
