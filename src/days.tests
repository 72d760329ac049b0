import time
import ./runs { Cover }

const usual = Rates {
  daily_cents: 100_01,
  long_term_daily_cents: 150_00,
  full_day_minutes: 240,
  long_term_days: 10,
}

test "a half day becomes a full one at the threshold" {
  expect price(0, 0, usual) == day_off
  expect price(1, 0, usual).cents == 50_01 and price(239, 0, usual).cents == 50_01
  expect price(240, 0, usual).cents == 100_01 and price(600, 0, usual).cents == 100_01
}

test "the long-term part of a day is sized by itself" {
  expect price(200, 60, usual).cents == 75_00
  expect price(300, 239, usual).cents == 125_01
  expect price(300, 240, usual).cents == 150_00
}

fn shift(day: time.DayNumber, school_id: Int, is_long_term: Bool = false) -> Shift {
  cover = Cover { teacher_id: school_id, school_id, day, minutes: 120, rates: usual }
  Shift { cover, is_long_term }
}

test "two schools' mornings and afternoons make a full day" {
  expect build([shift(1, 1, true), shift(2, 1), shift(1, 2)]) == Map.of_pairs([
    (1, Workday { minutes: 240, halves: 2, long_term_halves: 1, cents: 125_01 }),
    (2, Workday { minutes: 120, halves: 1, long_term_halves: 0, cents: 50_01 }),
  ])
}
