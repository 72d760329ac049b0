import json
import keys
import server/scenarios
import server/test_db
import ./district {
  add_elm, add_oak, add_person, all_day, close_payroll, declare_holiday, lines_in, office,
  put_rates, read_again, total_paid, with_rates, with_server, work,
}
import ./payroll_report { Total }

with scenarios
with Keys, keys.KeyChecks = district.fake_keys()

test "two substitutes share an absence, and one makes a full day across schools" {
  with_rates(() => {
    (oak, elm) = (add_oak(), add_elm())
    (ann, bo) = (add_person("ann", :substitute), add_person("bo", :substitute))
    _ = work(ann, oak, "2027-02-01", [1, 2, 3])
    _ = work(bo, oak, "2027-02-01", [4, 5, 6])
    _ = work(ann, elm, "2027-02-01", [2])
    closed = close_payroll("2027-02-05")
    expect lines_in(closed, "pay_lines") == [(ann.id, 1, 100), (bo.id, 1, 50)]
    expect closed.int_at("report.pay_lines.0.minutes") == 270
    expect closed.int_at("report.total_cents") == 150_00
  })
}

test "a late timesheet that completes a run brings the back pay, and changes no closed payroll" {
  with_rates(() => {
    (oak, ann) = (add_oak(), add_person("ann", :substitute))
    for day in ["2027-02-01", "2027-02-03"] { _ = work(ann, oak, day, all_day) }
    first = close_payroll("2027-02-05")
    expect lines_in(first, "pay_lines") == [(ann.id, 1, 100), (ann.id, 3, 100)]

    _ = work(ann, oak, "2027-02-02", all_day)
    second = close_payroll("2027-02-12")
    expect lines_in(second, "pay_lines").is_empty()
    expect lines_in(second, "back_pay") == [(ann.id, 1, 50), (ann.id, 2, 150), (ann.id, 3, 50)]
    expect close_payroll("2027-02-19").int_at("report.total_cents") == 0
    for closed in [first, second] { expect read_again(closed).body == closed.body }
  })
}

test "a run goes on across a holiday and a close, and counts only the days that are closed" {
  with_rates(() => {
    (oak, ann) = (add_oak(), add_person("ann", :substitute))
    _ = declare_holiday("2027-02-15", "2027-02-19")
    for day in ["2027-02-11", "2027-02-12", "2027-02-22"] { _ = work(ann, oak, day, all_day) }
    expect close_payroll("2027-02-14").int_at("report.total_cents") == 200_00

    closed = close_payroll("2027-02-28")
    expect lines_in(closed, "pay_lines") == [(ann.id, 22, 150)]
    expect lines_in(closed, "back_pay") == [(ann.id, 11, 50), (ann.id, 12, 50)]
  })
}

test "a period that was paid to the wrong substitute is taken back as the right one is paid" {
  with_rates(() => {
    (oak, ann, bo) = (add_oak(), add_person("ann", :substitute), add_person("bo", :substitute))
    wrong = work(ann, oak, "2027-02-01", all_day)
    _ = close_payroll("2027-02-05")
    expect oak.secretary.reject(wrong).status() == 204
    _ = work(bo, oak, "2027-02-01", all_day)
    expect lines_in(close_payroll("2027-02-12"), "back_pay") == [(ann.id, 1, -100), (bo.id, 1, 100)]
  })
}

test "work waits for rates, and a raise that starts in the past brings back pay" {
  with_server(() => {
    (oak, ann) = (add_oak(), add_person("ann", :substitute))
    for day in ["2027-02-01", "2027-02-03"] { _ = work(ann, oak, day, all_day) }
    expect close_payroll("2027-02-05").text_at("code") == "no_rates"
    _ = put_rates("2027-02-01", 100_00, 150_00)
    expect close_payroll("2027-02-05").int_at("report.total_cents") == 200_00
    _ = put_rates("2027-02-03", 110_00, 150_00)
    expect lines_in(close_payroll("2027-02-12"), "back_pay") == [(ann.id, 3, 10)]
  })
}

test "a payroll ends after the last one, on a day that has come" {
  with_server(() => {
    expect close_payroll("2027-02-05").status() == 201
    expect close_payroll("2027-02-05").text_at("code") == "already_closed"
    expect close_payroll("2027-02-04").text_at("code") == "already_closed"
    expect close_payroll("2027-03-02").text_at("code") == "future_day"
  })
}

test "a preview shows what the close will, and saves nothing" {
  with_rates(() => {
    (oak, ann, bo) = (add_oak(), add_person("ann", :substitute), add_person("bo", :substitute))
    _ = close_payroll("2027-02-01")
    for (who, day) in [(ann, "2027-02-01"), (bo, "2027-02-02"), (ann, "2027-02-03")] {
      _ = work(who, oak, day, all_day)
    }

    _ = oak.teacher.report("2027-02-04", [1])
    shown = office().get("/payrolls/preview?last_day=2027-02-05")
    expect json.decode<List<Total>>(shown.json_at("totals")) == [
      Total { substitute_id: ann.id, substitute_name: "ann", cents: 200_00 },
      Total { substitute_id: bo.id, substitute_name: "bo", cents: 100_00 },
    ]
    expect office().get("/payrolls").int_at("items.size") == 1
    expect close_payroll("2027-02-05").json_at("report") == shown.body
  })
}

test "a close that's interrupted and sent again pays once" {
  set_time_limit(5m)
  with_rates(() => {
    _ = work(add_person("ann", :substitute), add_oak(), "2027-02-01", all_day)
    _ = simulate(() => close_payroll("2027-02-05"))
    expect close_payroll("2027-02-05").status() is 201 | 409
    expect test_db.rows("select count(*) from payroll") == [["1"]] and total_paid() == [["10000"]]
  })
}
