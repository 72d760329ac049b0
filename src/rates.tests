fn date(text: Str) -> Date { Date.parse(text) else panic("that's a date") }

fn dated(first_day: Str, cents: DailyCents) -> Dated {
  Dated {
    first_day: date(first_day),
    rates: Rates {
      daily_cents: cents,
      long_term_daily_cents: cents,
      full_day_minutes: 240,
      long_term_days: 10,
    },
  }
}

test "rates are in force from their first day, in whatever order they're listed" {
  history = [dated("2027-02-01", 200), dated("2026-08-01", 100)]
  expect in_force(history, date("2026-07-31")) is none
  expect in_force(history, date("2027-01-31")) == history[1]
  expect in_force(history, date("2027-02-01")) == history[0]
}
