// Plays a scene twice, paying Ann differently, and compares what every route sends to the others.
import keys
import server/scenarios { Reply }
import server/two_worlds
import ./district {
  add_oak, add_person, claim_periods, close_payroll, office, put_rates, with_rates, work,
}

with scenarios
with Keys, keys.KeyChecks = district.fake_keys()

// Only Ann works on these days.
const tuesday: Str = "2027-02-02"
const wednesday: Str = "2027-02-03"

// Everyone may see the rates, so they're put back afterward.
fn pay_both_days_at_other_rates() -> Reply {
  _ = put_rates(tuesday, 777_00, 777_00)
  closed = close_payroll(wednesday)
  _ = office().delete("/rates/{tuesday}")
  closed
}

test "nobody else can tell which days Ann has been paid for, or how much" {
  set_time_limit(10m)
  two_worlds.run(with_rates, worlds => {
    (oak, bo, ann) = (add_oak(), add_person("bo", :substitute), add_person("ann", :substitute))
    _ = work(bo, oak, "2027-02-01", [1])
    pending = claim_periods(bo, oak.teacher, tuesday, [1])[0]
    for day in [tuesday, wednesday] { _ = work(ann, oak, day, [1]) }
    _ = worlds.secretly_either(
      owner: ann.client,
      outsiders: [bo.client, oak.teacher.client, oak.secretary.client],
      () => close_payroll(tuesday),
      pay_both_days_at_other_rates,
    )

    _ = bo.client.delete("/entries/{pending}")
    worlds.also_get([
      "/pay-lines?limit=1",
      "/pay-lines?substitute_id={ann.id}&limit=1",
      "/pay-lines?substitute_id={ann.id}&first_day={wednesday}&last_day={wednesday}",
      "/accounts/{bo.id}/runs",
      "/accounts/{ann.id}/runs",
      "/payrolls/preview?last_day={wednesday}",
    ])
  })
}

test "the pay office's cursor doesn't lead a substitute into another's lines" {
  with_rates(() => {
    (oak, ann, bo) = (add_oak(), add_person("ann", :substitute), add_person("bo", :substitute))
    for day in [tuesday, wednesday] { _ = work(ann, oak, day, [1]) }
    _ = work(bo, oak, "2027-02-01", [1])
    _ = close_payroll(wednesday)
    path = "/pay-lines?after={office().get("/pay-lines?limit=1").text_at("next")}"
    expect office().get(path).int_at("items.0.line.substitute_id") == ann.id
    page = bo.client.get(path)
    expect page.int_at("items.size") == 1 and page.int_at("items.0.line.substitute_id") == bo.id
  })
}
