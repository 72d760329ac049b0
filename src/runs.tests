import ./calendar { Holiday }
import ./excused_days { Span }
import ./rates { Dated }

const monday = 20_850  // 2027-02-01

fn cover(day: Int, teacher_id: Int = 1, long_term_days: rates.RunLength = 3) -> Cover {
  Cover {
    teacher_id,
    school_id: 1,
    day: monday + day,
    minutes: 60,
    rates: Rates {
      daily_cents: 1,
      long_term_daily_cents: 2,
      full_day_minutes: 240,
      long_term_days,
    },
  }
}

// Returns an L for each long-term cover, and a dot for each other.
fn marks(covers: [Cover], holidays: [Holiday] = [], excused: Excused = Excused([], [])) -> Text {
  mark_long_term(Calendar(holidays), excused, covers)
    .map(shift => if shift.is_long_term { "L" } else { "." })
    .join("")
}

expect time.Date.from_day_number(monday).weekday() == 1
expect marks([]) == ""

test "a run is long-term from its first day, once it's long enough" {
  expect marks([cover(0), cover(1)]) == ".."
  expect marks([cover(0), cover(1), cover(2), cover(3)]) == "LLLL"
}

test "a missed school day or another teacher breaks a run, and a weekend doesn't" {
  expect marks([cover(0), cover(1), cover(3), cover(4), cover(7), cover(9)]) == "..LLL."
  expect marks([cover(0), cover(1), cover(2, teacher_id: 2)]) == "..."
}

test "a holiday of any length joins a run, without counting toward it" {
  summer = Holiday { school_id: none, first_day: monday + 2, last_day: monday + 69 }
  expect marks([cover(0), cover(1), cover(70)], [summer]) == "LLL"
  expect marks([cover(1), cover(70)], [summer]) == ".."
  expect marks([cover(0), cover(1), cover(70)], [Holiday { ..summer, school_id: 2 }]) == "..."
}

test "a run that has become long-term stays so when the length is raised" {
  expect marks([cover(0), cover(1), cover(2), cover(3, long_term_days: 10)]) == "LLLL"
  expect marks([cover(0), cover(1), cover(2, long_term_days: 10)]) == "..."
}

// ## Excuses

fn date(day: Int) -> time.Date { time.Date.from_day_number(monday + day) }

// Each limit comes after the day when it starts.
fn excusing(days: [Int], limits: [(Int, Int)]) -> Excused {
  Excused(
    days.map(day => Span { first_day: date(day), last_day: date(day) }),
    limits.map(((day, limit)) => {
      Dated { first_day: date(day), rates: Rates { ..cover(day).rates, max_excused_days: limit } }
    }),
  )
}

test "an excused day joins a run without counting toward it, if the limit isn't 0" {
  expect marks([cover(0), cover(1), cover(3)], [], excusing([2], [(0, 1)])) == "LLL"
  expect marks([cover(1), cover(3)], [], excusing([2], [(0, 1)])) == ".."
  expect marks([cover(0), cover(1), cover(3)], [], excusing([2], [(0, 0)])) == "..."
  expect marks([cover(0), cover(1), cover(4)], [], excusing([each(2, 3)], [(0, 5)])) == "..."
}

test "the count of missed days starts afresh after each day worked" {
  expect marks([cover(0), cover(2), cover(4)], [], excusing([1, 3], [(0, 1)])) == "LLL"
  expect marks([cover(0), cover(3), cover(4)], [], excusing([1, 2], [(0, 1)])) == "..."
}

test "each missed day goes by its own date's limit, and not by a worked day's" {
  covers = [cover(0), cover(1), cover(4)]
  expect marks(covers, [], excusing([2, 3], [(0, 0), (2, 1), (3, 2), (4, 0)])) == "LLL"
  expect marks(covers, [], excusing([2, 3], [(0, 9), (3, 1), (4, 9)])) == "..."
  expect marks(covers, [], excusing([2, 3], [(0, 9), (2, 0), (3, 9)])) == "..."
}
