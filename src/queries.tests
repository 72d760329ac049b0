// A request never succeeds with a name in its query ignored.
import keys
import server/scenarios { Reply, TestClient }
import server/test_db
import ./district {
  claim_periods, declare_holiday, excuse, add_ash, add_person, close_payroll, october, office,
  with_rates, with_server, work_in_october,
}

with scenarios
with Keys, keys.KeyChecks = district.fake_keys()

fn is_refused_for(reply: Reply, name: Str) -> Bool {
  reply.status() == 400 and reply.text_at("error").starts_with(name)
}

test "a list refuses a filter that it doesn't have, and applies those that it has" {
  with_rates(() => {
    ann = add_person("ann", :substitute)
    work_in_october(ann, add_ash(), [5, 6])
    for day in [5, 6] { expect close_payroll(october(day)).status() == 201 }

    for (target, name) in [
      ("/pay-lines?payroll_id=2", "payroll_id"),
      ("/absences?teacher_id=2", "teacher_id"),
      ("/entries?status=pending&substitute_id=4", "substitute_id"),
      ("/rates?limit=1", "limit"),
    ] {
      expect is_refused_for(office().get(target), name)
    }

    lines = "/pay-lines?substitute_id={ann.id}&first_day={october(5)}&last_day={october(6)}&limit=1"
    first = office().get(lines)
    second = office().get("{lines}&after={first.text_at("next")}")
    for (page, day) in [(first, 5), (second, 6)] {
      expect page.int_at("items.size") == 1 and page.int_at("items.0.line.cents") == 100_00
      expect page.text_at("items.0.line.day") == october(day)
    }
  })
}

test "a close with a query closes nothing, and the health check takes any query" {
  with_server(() => {
    body = `{"last_day":"2026-10-09"}`
    expect is_refused_for(office().post("/payrolls?preview=true", body), "preview")
    expect office().get("/payrolls").int_at("items.size") == 0
    expect office().post("/payrolls", body).status() == 201
    expect scenarios.anonymous().get("/healthz?x=1").status() == 200
  })
}

test "a name counts however it's spelled, and wherever it is" {
  with_server(() => {
    for query in ["x", "x=", "%78=1", "limit=1&&x=1", "x=1&x=2"] {
      expect is_refused_for(office().get("/schools?{query}"), "x")
    }

    for query in ["=1", "LIMIT=1", "limit[]=1", "limit+=1", "%zz=1", "%ff=1", "?limit=1"] {
      expect office().get("/schools?{query}").text_at("code") == "unknown_name"
    }

    for query in ["", "&", "%6cimit=1", "after=&limit=1&"] {
      expect office().get("/schools?{query}").status() == 200
    }

    for (query, status) in [("limit=1", 200), ("x=1", 400)] {
      expect office().call("HEAD", "/schools?{query}", "").status() == status
    }
  })
}

test "a name is refused before its caller is" {
  with_server(() => {
    for client in [scenarios.anonymous(), add_person("ann", :substitute).client] {
      expect is_refused_for(client.get("/payrolls?x=1"), "x")
    }
  })
}

test "each list takes all of its own names at once" {
  with_server(() => {
    days = "first_day={october(5)}&last_day={october(6)}&"
    for list in [
      "/schools?",
      "/holidays?",
      "/payrolls?",
      "/accounts?role=teacher&school_id=1&",
      "/absences?{days}",
      "/entries?{days}status=pending&",
      "/excuses?substitute_id=1&",
      "/pay-lines?{days}substitute_id=1&",
    ] {
      expect office().get("{list}limit=1&after=").status() == 200
    }
  })
}

// ## Every route

data Request { client: TestClient, method: Text, target: Text, body: Text = "" }

fn Request.send(self, query: Str = "") -> Reply {
  joiner = if query.is_empty() { "" } else if @target.contains("?") { "&" } else { "?" }
  @client.call(@method, "{@target}{joiner}{query}", @body)
}

// Returns a request for each route but the health check. They'd all succeed, in this order.
fn valid_requests() -> List<Request> {
  (ash, ann) = (add_ash(), add_person("ann", :substitute))
  _ = ash.teacher.report(october(5), [1])
  _ = claim_periods(ann, ash.teacher, october(5), [1, 2])
  _ = declare_holiday(october(12), october(12))
  _ = excuse(ann, october(13), october(13))
  rates = `{"daily_cents":1,"long_term_daily_cents":1,"full_day_minutes":1,"long_term_days":1}`
  schedule = `{"periods":[{"period":1,"starts":"08:00","ends":"09:00"}]}`
  timesheet = `{"teacher_id":2,"day":"2026-10-06","periods":[1]}`
  requests: List<(TestClient, Str, Str, Str)> = [
    (ann.client, "POST", "/timesheets", timesheet),
    (ash.secretary.client, "POST", "/entries/confirm", `{"entry_ids":[1]}`),
    (ash.secretary.client, "POST", "/entries/reject", `{"entry_ids":[1]}`),
    (ann.client, "DELETE", "/entries/2", ""),
    (ash.teacher.client, "POST", "/absences", `{"first_day":"2026-10-06"}`),
    (ash.teacher.client, "DELETE", "/absences/1", ""),
    (office(), "POST", "/schools", `{"name":"elm"}`),
    (office(), "PUT", "/schools/1/schedules/2026-11-02", schedule),
    (office(), "POST", "/accounts", `{"name":"bo","role":"substitute"}`),
    (office(), "PUT", "/accounts/4/name", `{"name":"anne"}`),
    (office(), "POST", "/accounts/4/token", ""),
    (office(), "DELETE", "/accounts/4/token", ""),
    (office(), "POST", "/holidays", `{"first_day":"2026-10-14","last_day":"2026-10-14"}`),
    (office(), "DELETE", "/holidays/1", ""),
    (office(), "POST", "/excuses", `{"substitute_id":4,"first_day":"2026-10-15"}`),
    (office(), "DELETE", "/excuses/1", ""),
    (office(), "PUT", "/rates/2026-11-02", rates),
    (office(), "DELETE", "/rates/2026-11-02", ""),
    (office(), "POST", "/payrolls", `{"last_day":"2026-10-09"}`),
  ]
  reads = [
    "/schools", "/schools/1/schedules/2026-10-05", "/accounts", "/accounts/4/runs", "/holidays",
    "/absences", "/entries", "/excuses", "/rates", "/payrolls", "/payrolls/1",
    "/payrolls/preview?last_day=2026-10-16", "/pay-lines",
  ]
  requests.map(((client, method, target, body)) => Request { client, method, target, body })
    + reads.map(target => Request { client: office(), method: "GET", target })
}

// Every name that any route reads from its query, and some that are read from a path or a body.
const names_in_use: [Str] = [
  "after", "limit", "first_day", "last_day", "role", "school_id", "status", "substitute_id", "id",
  "day", "teacher_id", "payroll_id",
]

// Nothing can be "!", so a route that reads the name refuses it too. One that succeeds ignored it.
test "no route ignores a name in its query" {
  set_time_limit(5m)
  with_rates(() => {
    for request in valid_requests() {
      before = test_db.read_rows()
      for name in names_in_use { expect is_refused_for(request.send("{name}=!"), name) }
      expect test_db.read_rows() == before
      expect request.send().status() is 200 | 201 | 204
    }
  })
}

test "nor does any ignore a generated name" (name: Text) {
  set_time_limit(5m)
  with_rates(() => {
    requests = valid_requests()
    before = test_db.read_rows()
    for request in requests {
      expect request.send("{name.percent_encode()}=!").status() == 400
    }

    expect test_db.read_rows() == before
  })
}
