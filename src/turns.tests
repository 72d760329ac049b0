// The routes that take or share a turn are added by turns.stet, and have to act as any change does.
// races.tests and test/overlaps.py make them overlap.
import keys
import sql
import server/db { Schema }
import server/scenarios { TestClient, anonymous }
import server/test_db
import ./database
import ./district {
  add_ash, add_person, ash_times, close_payroll, declare_holiday, lines_in, october, office,
  put_schedule, remove_holiday, rename, with_rates, with_server, work_in_october,
}
import ./main

with scenarios
with Keys, keys.KeyChecks = district.fake_keys()

fn office_with_key(key: Str) -> TestClient { office().with_header("idempotency-key", key) }

const one_period: Str = `{"periods":[{"period":1,"starts":"08:00","ends":"10:00"}]}`
const to_the_ninth: Str = `{"last_day":"2026-10-09"}`

test "a repeated close gets its first reply, whatever has changed since" {
  with_rates(() => {
    (ash, ann) = (add_ash(), add_person("Ann", :substitute))
    _ = ash.teacher.report_leave(october(5), october(6))
    work_in_october(ann, ash, [5])
    first = office_with_key("close").post("/payrolls", to_the_ninth)
    expect first.status() == 201 and lines_in(first, "pay_lines") == [(ann.id, 5, 100)]

    expect rename(ann.id, "Anne").status() == 200
    work_in_october(ann, ash, [6])
    again = office_with_key("close").post("/payrolls", to_the_ninth)
    expect again.status() == 201 and again.body == first.body
    expect again.text_at("report.totals.0.substitute_name") == "Ann"
    expect close_payroll(october(9)).text_at("code") == "already_closed"

    next = close_payroll(october(12))
    expect next.text_at("report.totals.0.substitute_name") == "Anne"
    expect lines_in(next, "pay_lines") == [] and lines_in(next, "back_pay") == [(ann.id, 6, 100)]
  })
}

test "a repeated removal or schedule succeeds, and isn't made again" {
  with_server(() => {
    (ash, holiday) = (add_ash(), declare_holiday(october(12), october(12)).int_at("id"))
    for _ in 0..2 {
      expect office_with_key("removal").delete("/holidays/{holiday}").status() == 204
    }

    expect remove_holiday(holiday).status() == 404

    path = "/schools/{ash.id}/schedules/{october(7)}"
    expect office_with_key("schedule").put(path, one_period).status() == 204
    expect put_schedule(ash.id, october(7), ash_times).status() == 204
    expect office_with_key("schedule").put(path, one_period).status() == 204
    expect office().get(path).int_at("periods.size") == 2
  })
}

test "a stranger or the wrong role is refused before a body that's too large" {
  with_server(() => {
    (ash, ann) = (add_ash(), add_person("ann", :substitute))
    timesheet = `{"teacher_id":2,"day":"2026-10-05","periods":[1]}`
    requests: List<(TestClient, Str, Str, Str)> = [
      (office(), "POST", "/payrolls", to_the_ninth),
      (office(), "PUT", "/schools/1/schedules/2026-10-07", one_period),
      (ann.client, "POST", "/timesheets", timesheet),
      (ash.secretary.client, "POST", "/entries/confirm", `{"entry_ids":[1]}`),
    ]
    for (right_role, method, path, body) in requests {
      for (client, status) in [(anonymous(), 401), (ash.teacher.client, 403), (right_role, 413)] {
        expect client.call(method, path, body + " ".repeat(70_000)).status() == status
      }
    }
  })
}

// This notes the level of each transaction that writes to one of these tables.
const level_recorder: [Sql] = [
  "create table level_used (write text, level text)",
  """
    create function record_level() returns trigger language plpgsql as $$ begin
      insert into level_used
      values (lower(tg_op) || ' ' || tg_table_name, current_setting('transaction_isolation'));
      return null;
    end $$
    """,
  "create trigger level after insert on bell execute function record_level()",
  "create trigger level after insert or delete on holiday execute function record_level()",
  "create trigger level after insert on leave_day execute function record_level()",
  "create trigger level after insert on payroll execute function record_level()",
]

test "a long change runs at read committed, and an everyday one is serializable" {
  test_db.run(main.main, database.Migrations.steps, inserts: level_recorder, () => {
    expect add_ash().teacher.report(october(5), [1]).status() == 201
    expect remove_holiday(declare_holiday(october(6), october(6)).int_at("id")).status() == 204
    expect close_payroll(october(9)).status() == 201
    expect test_db.rows("select distinct level, write from level_used order by level, write") == [
      ["read committed", "delete holiday"],
      ["read committed", "insert bell"],
      ["read committed", "insert payroll"],
      ["serializable", "insert holiday"],
      ["serializable", "insert leave_day"],
    ]
  })
}
