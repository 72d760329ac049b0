import keys
import tasks
import server/db
import server/scenarios
import server/test_db
import ./district {
  add_elm, add_oak, add_person, claim_periods, close_payroll, declare_holiday, lines_in, office,
  put_rates, with_rates, with_server, work,
}

with scenarios
with Keys, keys.KeyChecks = district.fake_keys()

const all_day: [Int] = [1, 2, 3, 4, 5, 6]

test "two substitutes share an absence, and one makes a full day across schools" {
  with_rates(() => {
    (oak, elm) = (add_oak(), add_elm())
    (ann, bo) = (add_person("ann", :substitute), add_person("bo", :substitute))
    _ = work(ann, oak, "2027-02-01", [1, 2, 3])
    _ = work(bo, oak, "2027-02-01", [4, 5, 6])
    _ = work(ann, elm, "2027-02-01", [2])
    closed = close_payroll("2027-02-05")
    expect lines_in(closed, "pay_lines") == [(ann.id, 1, 100), (bo.id, 1, 50)]
    expect closed.int_at("report.pay_lines.0.minutes") == 270
    expect closed.int_at("report.total_cents") == 150_00
  })
}

test "a late timesheet that completes a run brings the back pay, and changes no closed payroll" {
  with_rates(() => {
    (oak, ann) = (add_oak(), add_person("ann", :substitute))
    for day in ["2027-02-01", "2027-02-03"] { _ = work(ann, oak, day, all_day) }
    first = close_payroll("2027-02-05")
    expect lines_in(first, "pay_lines") == [(ann.id, 1, 100), (ann.id, 3, 100)]

    _ = work(ann, oak, "2027-02-02", all_day)
    second = close_payroll("2027-02-12")
    expect lines_in(second, "pay_lines").is_empty()
    expect lines_in(second, "back_pay") == [(ann.id, 1, 50), (ann.id, 2, 150), (ann.id, 3, 50)]
    expect close_payroll("2027-02-19").int_at("report.total_cents") == 0
    for closed in [first, second] {
      expect office().get("/payrolls/{closed.int_at("payroll.id")}").body == closed.body
    }
  })
}

test "a run goes on across a holiday and a close, and counts only the days that are closed" {
  with_rates(() => {
    (oak, ann) = (add_oak(), add_person("ann", :substitute))
    _ = declare_holiday("2027-02-15", "2027-02-19")
    for day in ["2027-02-11", "2027-02-12", "2027-02-22"] { _ = work(ann, oak, day, all_day) }
    expect close_payroll("2027-02-14").int_at("report.total_cents") == 200_00

    closed = close_payroll("2027-02-28")
    expect lines_in(closed, "pay_lines") == [(ann.id, 22, 150)]
    expect lines_in(closed, "back_pay") == [(ann.id, 11, 50), (ann.id, 12, 50)]
  })
}

test "a period that was paid to the wrong substitute is taken back as the right one is paid" {
  with_rates(() => {
    (oak, ann, bo) = (add_oak(), add_person("ann", :substitute), add_person("bo", :substitute))
    wrong = work(ann, oak, "2027-02-01", all_day)
    _ = close_payroll("2027-02-05")
    expect oak.secretary.reject(wrong).status() == 204
    _ = work(bo, oak, "2027-02-01", all_day)
    expect lines_in(close_payroll("2027-02-12"), "back_pay") == [(ann.id, 1, -100), (bo.id, 1, 100)]
  })
}

test "work waits for rates, and a raise that starts in the past brings back pay" {
  with_server(() => {
    (oak, ann) = (add_oak(), add_person("ann", :substitute))
    for day in ["2027-02-01", "2027-02-03"] { _ = work(ann, oak, day, all_day) }
    expect close_payroll("2027-02-05").text_at("code") == "no_rates"
    _ = put_rates("2027-02-01", 100_00, 150_00)
    expect close_payroll("2027-02-05").int_at("report.total_cents") == 200_00
    _ = put_rates("2027-02-03", 110_00, 150_00)
    expect lines_in(close_payroll("2027-02-12"), "back_pay") == [(ann.id, 3, 10)]
  })
}

test "a payroll ends after the last one, on a day that has come" {
  with_server(() => {
    expect close_payroll("2027-02-05").status() == 201
    expect close_payroll("2027-02-05").text_at("code") == "already_closed"
    expect close_payroll("2027-02-04").text_at("code") == "already_closed"
    expect close_payroll("2027-03-02").text_at("code") == "future_day"
  })
}

test "a preview shows what the close will, and saves nothing" {
  with_rates(() => {
    (oak, ann, bo) = (add_oak(), add_person("ann", :substitute), add_person("bo", :substitute))
    _ = close_payroll("2027-02-01")
    for (who, day) in [(ann, "2027-02-01"), (bo, "2027-02-02"), (ann, "2027-02-03")] {
      _ = work(who, oak, day, all_day)
    }

    _ = oak.teacher.report("2027-02-04", [1])
    shown = office().get("/payrolls/preview?last_day=2027-02-05")
    expect json.decode<List<Total>>(shown.json_at("totals")) == [
      Total { substitute_id: ann.id, substitute_name: "ann", cents: 200_00 },
      Total { substitute_id: bo.id, substitute_name: "bo", cents: 100_00 },
    ]
    expect office().get("/payrolls").int_at("items.size") == 1
    expect close_payroll("2027-02-05").json_at("report") == shown.body
  })
}

test "only the pay office and the substitute see a pay line" {
  with_rates(() => {
    (oak, ann, bo) = (add_oak(), add_person("ann", :substitute), add_person("bo", :substitute))
    _ = work(ann, oak, "2027-02-01", all_day)
    id = close_payroll("2027-02-05").int_at("payroll.id")
    for client in [ann.client, office()] {
      expect client.get("/pay-lines").int_at("items.0.line.cents") == 100_00
    }

    for other in [bo, oak.teacher, oak.secretary] {
      expect other.client.get("/pay-lines?substitute_id={ann.id}").int_at("items.size") == 0
      expect other.client.get("/payrolls/{id}").status() == 403
      expect other.client.get("/payrolls/preview?last_day=2027-02-12").status() == 403
    }
  })
}

fn total_paid() -> List<List<Text?>> { test_db.rows("select sum(cents) from pay_line") }

test "the database itself refuses any change to a closed payroll" {
  with_rates(() => {
    (oak, ann) = (add_oak(), add_person("ann", :substitute))
    expect close_payroll("2027-01-29").int_at("payroll.id") == 1  // This one has no rows.
    _ = work(ann, oak, "2027-02-01", [1])
    _ = oak.teacher.report("2027-02-01", [2])
    _ = claim_periods(ann, oak.teacher, "2027-02-01", [3])
    closed = close_payroll("2027-02-05")

    additions: List<sql.Statement> = [
      "insert into pay_line values (2, 1, '2027-02-02', false, 60, 1, 0, 1, 0, 1)",
      "insert into uncovered_period values (2, 1, 1, '2027-02-02', 1)",
      "insert into unsupported_period values (2, 99, 1, 1, 1, '2027-02-02', 1, 'rejected')",
      "insert into payroll_name values (2, 1, 'admin')",
    ]
    changes: List<sql.Statement> = [
      "update payroll set last_day = last_day - 1",
      "delete from payroll where id = 1",
      "update pay_line set minutes = 1",
      "delete from pay_line",
      "update uncovered_period set period = 6",
      "delete from uncovered_period",
      "update unsupported_period set period = 6",
      "delete from unsupported_period",
      "update payroll_name set name = 'eve'",
      "delete from payroll_name",
    ]
    with db.Pool = db.new_pool(), db.Db = test_db.of_scene() {
      for addition in additions {
        expect db.execute(addition) fails error.Error { cause: :foreign_key(_), .. }
      }

      for change in changes {
        expect db.execute(change) fails error.Error { status: 500, .. }
      }
    }

    expect office().get("/payrolls/2").body == closed.body
  })
}

test "two closes and a late confirmation at once pay each day exactly once" {
  with_rates(() => {
    (oak, ann) = (add_oak(), add_person("ann", :substitute))
    for day in ["2027-02-01", "2027-02-03"] { _ = work(ann, oak, day, all_day) }
    _ = oak.teacher.report("2027-02-02", all_day)
    late = claim_periods(ann, oak.teacher, "2027-02-02", all_day)
    statuses = tasks.map_index(3, i => match i {
      0 => oak.secretary.confirm(late).status()
      1 => close_payroll("2027-02-12").status()
      else => close_payroll("2027-02-05").status()
    })

    // The earlier close is refused if the later one gets in first.
    expect statuses[..2] == [204, 201] and statuses[2] is 201 | 409
    expect close_payroll("2027-02-19").status() == 201
    expect total_paid() == [["45000"]]
  })
}

test "a close that's interrupted and sent again pays once" {
  set_time_limit(5m)
  with_rates(() => {
    _ = work(add_person("ann", :substitute), add_oak(), "2027-02-01", all_day)
    _ = simulate(() => close_payroll("2027-02-05"))
    expect close_payroll("2027-02-05").status() is 201 | 409
    expect test_db.rows("select count(*) from payroll") == [["1"]] and total_paid() == [["10000"]]
  })
}
