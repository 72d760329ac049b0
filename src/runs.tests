import ./calendar { Holiday }

const monday = 20_850  // 2027-02-01

fn cover(day: Int, teacher_id: Int = 1, long_term_days: rates.RunLength = 3) -> Cover {
  Cover {
    teacher_id,
    school_id: 1,
    day: monday + day,
    minutes: 60,
    rates: Rates {
      daily_cents: 1,
      long_term_daily_cents: 2,
      full_day_minutes: 240,
      long_term_days,
    },
  }
}

// Returns an L for each long-term cover, and a dot for each other.
fn marks(covers: [Cover], holidays: [Holiday] = []) -> Text {
  mark_long_term(Calendar(holidays), covers)
    .map(shift => if shift.is_long_term { "L" } else { "." })
    .join("")
}

expect time.Date.from_day_number(monday).weekday() == 1
expect marks([]) == ""

test "a run is long-term from its first day, once it's long enough" {
  expect marks([cover(0), cover(1)]) == ".."
  expect marks([cover(0), cover(1), cover(2), cover(3)]) == "LLLL"
}

test "a missed school day or another teacher breaks a run, and a weekend doesn't" {
  expect marks([cover(0), cover(1), cover(3), cover(4), cover(7), cover(9)]) == "..LLL."
  expect marks([cover(0), cover(1), cover(2, teacher_id: 2)]) == "..."
}

test "a holiday of any length joins a run, without counting toward it" {
  summer = Holiday { school_id: none, first_day: monday + 2, last_day: monday + 69 }
  expect marks([cover(0), cover(1), cover(70)], [summer]) == "LLL"
  expect marks([cover(1), cover(70)], [summer]) == ".."
  expect marks([cover(0), cover(1), cover(70)], [Holiday { ..summer, school_id: 2 }]) == "..."
}

test "a run that has become long-term stays so when the length is raised" {
  expect marks([cover(0), cover(1), cover(2), cover(3, long_term_days: 10)]) == "LLLL"
  expect marks([cover(0), cover(1), cover(2, long_term_days: 10)]) == "..."
}
