// Which dates one substitute is excused for, and how many missed days in a row each of them allows.
import sql { Row }
import time { Date, DayNumber }
import ./rates { Dated }

// An excuse's dates, including both of its ends.
pub data Span { first_day: Date, last_day: Date }
pub Span is Row

// Each excused date has the `max_excused_days` that's in force on it, by its day number.
pub data Excused { limits: Map<Int, Int> }

spec fn is_listed(excuses: [Span], day: Int) -> Bool {
  any excuse in excuses {
    excuse.first_day.day_number() <= day <= excuse.last_day.day_number()
  }
}

// No run has begun before the first rates, so a date from then has nothing to allow.
fn limit_on(history: [Dated], day: DayNumber) -> Int {
  dated = rates.in_force(history, Date.from_day_number(day)) else return 0
  dated.rates.max_excused_days
}

pub fn Excused.new(excuses: [Span], history: [Dated]) -> Excused {
  claim every day: Int { result.limits.has(day) == is_listed(excuses, day) }
  claim every day: DayNumber {
    if result.limits.get(day) is some(limit) { limit == limit_on(history, day) }
  }

  var limits = Map<Int, Int>()
  for at, excuse in excuses {
    for next in excuse.first_day.day_number()..excuse.last_day.day_number() + 1 {
      invariant every day: Int {
        limits.has(day)
          == (is_listed(excuses[..at], day) or excuse.first_day.day_number() <= day < next)
      }

      if not limits.has(next) { limits[next] = limit_on(history, next) }
    }
  }

  Excused { limits }
}

// Whether a run outlasts this day, if it's the `nth` school day missed in a row.
pub fn Excused.allows(self, day: Int, nth: Int) -> Bool {
  @limits.get(day) is some(limit) and nth <= limit
}

// A missed day is allowed just if an excuse has it, and its own date's rates allow that many.
pub proof fn allows_by_its_own_rates(excuses: [Span], history: [Dated], date: Date, nth: Int) {
  require nth >= 1
  claim Excused(excuses, history).allows(date.day_number(), nth)
    == (is_listed(excuses, date.day_number())
      and rates.in_force(history, date) is some(dated)
      and dated.rates.max_excused_days >= nth)
}

// Whether this has each of `other`'s dates, with the same limit.
pub spec fn Excused.includes(self, other: Excused) -> Bool {
  every day: Int {
    if other.limits.has(day) { @limits.get(day) == other.limits.get(day) }
  }
}
