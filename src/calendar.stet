// Which days each school is open.
import time { Date, DayNumber }

// A holiday with no school is the whole district's. It includes both of its ends.
pub data Holiday { school_id: Int?, first_day: DayNumber, last_day: DayNumber }

pub data Calendar { closed: Set<(Int?, Int)> }

spec fn is_listed(holidays: [Holiday], school_id: Int?, day: Int) -> Bool {
  any holiday in holidays {
    holiday.school_id == school_id and holiday.first_day <= day <= holiday.last_day
  }
}

pub fn Calendar.new(holidays: [Holiday]) -> Calendar {
  claim every id: Int?, day: Int { result.closed.has((id, day)) == is_listed(holidays, id, day) }

  var closed = Set<(Int?, Int)>()
  for at, holiday in holidays {
    for next in holiday.first_day..holiday.last_day + 1 {
      invariant every id: Int?, day: Int {
        closed.has((id, day))
          == (is_listed(holidays[..at], id, day)
            or (id == holiday.school_id and holiday.first_day <= day < next))
      }

      closed.add((holiday.school_id, next))
    }
  }

  Calendar { closed }
}

// Day 0 was a Thursday.
fn is_weekend(day: Int) -> Bool { day.floor_mod(7) is 2 | 3 }

pub fn Calendar.is_school_day(self, school_id: Int, day: Int) -> Bool {
  claim if @closed.has((none, day)) or @closed.has((some(school_id), day)) { not result }

  not (is_weekend(day) or @closed.has((none, day)) or @closed.has((some(school_id), day)))
}

// A school is open on every weekday, apart from its own holidays and the district's.
pub proof fn only_holidays_close_a_weekday(holidays: [Holiday], school_id: Int, date: Date) {
  claim Calendar(holidays).is_school_day(school_id, date.day_number())
    == (date.weekday() <= 5
      and not is_listed(holidays, none, date.day_number())
      and not is_listed(holidays, school_id, date.day_number()))
}

// The number of school days after one day and before another.
pub spec fn Calendar.school_days(self, school_id: Int, after: Int, before: Int) -> Int {
  decreases max(before - after, 0)
  claim 0 <= result <= max(before - after - 1, 0)

  if before <= after + 1 { return 0 }
  @school_days(school_id, after, before - 1)
    + if @is_school_day(school_id, before - 1) { 1 } else { 0 }
}

pub fn Calendar.count_between(self, school_id: Int, after: DayNumber, before: DayNumber) -> Int {
  claim result == @school_days(school_id, after, before)
  claim (result > 0) == any day in after + 1..before { @is_school_day(school_id, day) }

  var count = 0
  for day in after + 1..before {
    if @is_school_day(school_id, day) { count += 1 }
  }

  count
}
