// Tests of the whole service. Each module's own are beside it.
import keys
import server/access_test { Customer }
import server/request_search
import server/scenarios
import server/test_db
import ./district {
  add_elm, add_oak, add_person, claim_periods, close_payroll, declare_holiday, office, with_rates,
  work,
}

with scenarios
with Keys, keys.KeyChecks = district.fake_keys()

// A school, with its teacher and secretary, and a substitute who only works there.
fn set_up_school(name: Str) -> Customer {
  campus = district.add_campus(name, [("08:00", "09:00"), ("09:00", "10:00"), ("10:00", "11:00")])
  substitute = add_person("{name}-substitute", :substitute)
  _ = campus.teacher.report("2027-02-01", [1, 2, 3])
  ids = claim_periods(substitute, campus.teacher, "2027-02-01", [1, 2, 3])
  _ = campus.secretary.confirm(ids[2..])
  _ = campus.secretary.reject(ids[1..2])
  _ = district.rename(substitute.id, "{name}-substitute, renamed")
  _ = district.excuse(substitute, "2027-02-02", "2027-02-03")
  _ = substitute.client.get("/accounts/{substitute.id}/runs")
  _ = close_payroll("2027-02-{(10 + campus.id).zero_pad(2)}")
  for ends in ["09:00", "09:30"] {
    _ = district.put_schedule(campus.id, "2027-03-01", [("08:00", ends)])
  }

  _ = district.put_rates("2027-03-01", 1, 1)
  _ = office().delete("/rates/2027-03-01")
  Customer {
    people: [campus.secretary.client, campus.teacher.client, substitute.client],
    staff: [add_person("{name}-clerk", :pay_office).client],
    staff_only: [
      "POST /schools",
      "PUT /schools/*",
      "POST PUT DELETE /accounts/*",
      "POST DELETE /holidays/*",
      "POST DELETE /excuses/*",
      "PUT DELETE /rates/*",
      "/payrolls/*",
    ],

    // It takes all three to get a period paid, so none of them may do another's part.
    never_changes: [
      ([substitute.client, campus.secretary.client], "select * from absence order by id"),
      (
        [campus.teacher.client, campus.secretary.client],
        "select id, substitute_id, teacher_id, day, period, starts, ends from entry order by id",
      ),
      (
        [campus.teacher.client, substitute.client],
        "select * from entry where status <> 'pending' order by id",
      ),

      // Only the pay office can change a name.
      (
        [campus.secretary.client, campus.teacher.client, substitute.client],
        "select id, name from account order by id",
      ),
    ],
  }
}

// This finds each route by itself, and fails if one school's people can see or change another's.
test "each route keeps schools and substitutes apart" {
  set_time_limit(10m)
  access_test.run(
    with_rates,
    set_up_school,
    [
      :shared_reply("GET /schools"),
      :shared_reply("GET /accounts"),
      :shared_reply("GET /holidays"),
      :shared("GET /schools/:school_id/schedules/:day"),
      :shared_input("POST /timesheets", "teacher_id"),

      // A date is nobody's id, even if only one customer's payroll ends on it.
      :shared_input("/*", "first_day"),
      :shared_input("/*", "last_day"),
    ],
    read_rows: test_db.rows,
  )
}

test "no request breaks one of the database's rules, or gets a 500" (seed: request_search.Seed) {
  set_time_limit(10m)
  request_search.run(with_rates, seed, set_up_school, requests: 150)
}
