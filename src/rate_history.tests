import keys
import server/scenarios
import ./district { add_person, office, put_rates, with_server }

with scenarios
with Keys, keys.KeyChecks = district.fake_keys()

test "the pay office sets, replaces and removes rates, and everyone sees them" {
  with_server(() => {
    ann = add_person("ann", :substitute)
    expect put_rates("2027-02-01", 100_00, 150_00).status() == 204
    expect put_rates("2027-02-01", 110_00, 150_00).status() == 204
    expect put_rates("2026-08-01", 90_00, 150_00).status() == 204
    expect ann.client.get("/rates").int_at("items.1.rates.daily_cents") == 110_00
    expect ann.client.delete("/rates/2026-08-01").status() == 403
    expect office().delete("/rates/2026-08-01").status() == 204
    expect ann.client.get("/rates").int_at("items.size") == 1
  })
}

test "a day pays something, and no less when it's long-term" {
  with_server(() => {
    expect put_rates("2027-02-01", 0, 150_00).status() == 400
    expect put_rates("2027-02-01", 100_00, 99_99).status() == 400
  })
}

test "rates allow from 0 to 1,000 excused days, and 5 if they don't say" {
  with_server(() => {
    for days in [-1, 1_001] { expect put_rates("2027-02-01", 1, 1, days).status() == 400 }
    for days in [some(0), some(1_000), none] {
      expect put_rates("2027-02-01", 1, 1, days).status() == 204
      expect office().get("/rates").int_at("items.0.rates.max_excused_days") == (days else 5)
    }
  })
}
