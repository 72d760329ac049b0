// A request never succeeds with a name in its query ignored.
import keys
import server/scenarios { Reply }
import ./district {
  add_ash, add_person, close_payroll, october, office, with_rates, with_server, work_in_october,
}

with scenarios
with Keys, keys.KeyChecks = district.fake_keys()

fn is_refused_for(reply: Reply, name: Str) -> Bool {
  reply.status() == 400 and reply.text_at("error").starts_with(name)
}

test "a list refuses a filter that it doesn't have, and applies those that it has" {
  with_rates(() => {
    ann = add_person("ann", :substitute)
    work_in_october(ann, add_ash(), [5, 6])
    for day in [5, 6] { expect close_payroll(october(day)).status() == 201 }

    for (target, name) in [
      ("/pay-lines?payroll_id=2", "payroll_id"),
      ("/absences?teacher_id=2", "teacher_id"),
      ("/entries?status=pending&substitute_id=4", "substitute_id"),
      ("/rates?limit=1", "limit"),
    ] {
      expect is_refused_for(office().get(target), name)
    }

    lines = "/pay-lines?substitute_id={ann.id}&first_day={october(5)}&last_day={october(6)}&limit=1"
    first = office().get(lines)
    second = office().get("{lines}&after={first.text_at("next")}")
    for (page, day) in [(first, 5), (second, 6)] {
      expect page.int_at("items.size") == 1 and page.int_at("items.0.line.cents") == 100_00
      expect page.text_at("items.0.line.day") == october(day)
    }
  })
}

test "a close with a query closes nothing, and the health check takes any query" {
  with_server(() => {
    body = `{"last_day":"2026-10-09"}`
    expect is_refused_for(office().post("/payrolls?preview=true", body), "preview")
    expect office().get("/payrolls").int_at("items.size") == 0
    expect office().post("/payrolls", body).status() == 201
    expect scenarios.anonymous().get("/healthz?x=1").status() == 200
  })
}
