import time { Date }

fn day(text: Str) -> DayNumber { (Date.parse(text) else panic("that's a date")).day_number() }

test "with no holidays, school is open from Monday to Friday" (date: Date) {
  expect Calendar([]).is_school_day(1, date.day_number()) == (date.weekday() <= 5)
}

test "a school's own holiday closes only that school" {
  calendar = Calendar([
    Holiday { school_id: none, first_day: day("2027-02-15"), last_day: day("2027-02-18") },
    Holiday { school_id: 1, first_day: day("2027-02-19"), last_day: day("2027-02-19") },
  ])

  expect calendar.count_between(1, day("2027-02-12"), day("2027-02-22")) == 0
  expect calendar.count_between(2, day("2027-02-12"), day("2027-02-22")) == 1
  expect calendar.count_between(1, day("2027-02-11"), day("2027-02-22")) == 1
  expect calendar.count_between(1, day("2027-02-12"), day("2027-02-23")) == 1
}
