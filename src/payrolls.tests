import keys
import server/scenarios { Reply }
import ./district {
  add_elm, add_oak, add_person, close_payroll, declare_holiday, office, put_rates, with_rates,
  with_server, work,
}

with scenarios
with Keys, keys.KeyChecks = district.fake_keys()

const all_day: [Int] = [1, 2, 3, 4, 5, 6]

// Returns the substitute, the day of the month and the dollars of each line in one of a report's
// lists.
fn lines_in(reply: Reply, list: Str) -> List<(Int, Int, Int)> {
  json.decode<List<PayLine>>(reply.json_at("report.{list}"))
    .map(line => { (line.substitute_id, Int(line.day.day), line.cents / 100) })
}

test "two substitutes share an absence, and one makes a full day across schools" {
  with_rates(() => {
    (oak, elm) = (add_oak(), add_elm())
    (ann, bo) = (add_person("ann", :substitute), add_person("bo", :substitute))
    _ = work(ann, oak, "2027-02-01", [1, 2, 3])
    _ = work(bo, oak, "2027-02-01", [4, 5, 6])
    _ = work(ann, elm, "2027-02-01", [2])
    closed = close_payroll("2027-02-05")
    expect lines_in(closed, "pay_lines") == [(ann.id, 1, 100), (bo.id, 1, 50)]
    expect closed.int_at("report.pay_lines.0.minutes") == 270
    expect closed.int_at("report.total_cents") == 150_00
  })
}

test "a late timesheet that completes a run brings the back pay, and changes no closed payroll" {
  with_rates(() => {
    (oak, ann) = (add_oak(), add_person("ann", :substitute))
    for day in ["2027-02-01", "2027-02-03"] { _ = work(ann, oak, day, all_day) }
    first = close_payroll("2027-02-05")
    expect lines_in(first, "pay_lines") == [(ann.id, 1, 100), (ann.id, 3, 100)]

    _ = work(ann, oak, "2027-02-02", all_day)
    second = close_payroll("2027-02-12")
    expect lines_in(second, "pay_lines").is_empty()
    expect lines_in(second, "back_pay") == [(ann.id, 1, 50), (ann.id, 2, 150), (ann.id, 3, 50)]
    expect close_payroll("2027-02-19").int_at("report.total_cents") == 0
    for closed in [first, second] {
      expect office().get("/payrolls/{closed.int_at("payroll.id")}").body == closed.body
    }
  })
}

test "a run goes on across a holiday and a close, and counts only the days that are closed" {
  with_rates(() => {
    (oak, ann) = (add_oak(), add_person("ann", :substitute))
    _ = declare_holiday("2027-02-15", "2027-02-19")
    for day in ["2027-02-11", "2027-02-12", "2027-02-22"] { _ = work(ann, oak, day, all_day) }
    expect close_payroll("2027-02-14").int_at("report.total_cents") == 200_00

    closed = close_payroll("2027-02-28")
    expect lines_in(closed, "pay_lines") == [(ann.id, 22, 150)]
    expect lines_in(closed, "back_pay") == [(ann.id, 11, 50), (ann.id, 12, 50)]
  })
}

test "a period that was paid to the wrong substitute is taken back as the right one is paid" {
  with_rates(() => {
    (oak, ann, bo) = (add_oak(), add_person("ann", :substitute), add_person("bo", :substitute))
    wrong = work(ann, oak, "2027-02-01", all_day)
    _ = close_payroll("2027-02-05")
    expect oak.secretary.reject(wrong).status() == 204
    _ = work(bo, oak, "2027-02-01", all_day)
    expect lines_in(close_payroll("2027-02-12"), "back_pay") == [(ann.id, 1, -100), (bo.id, 1, 100)]
  })
}

test "work waits for rates, and a raise that starts in the past brings back pay" {
  with_server(() => {
    (oak, ann) = (add_oak(), add_person("ann", :substitute))
    for day in ["2027-02-01", "2027-02-03"] { _ = work(ann, oak, day, all_day) }
    expect close_payroll("2027-02-05").text_at("code") == "no_rates"
    _ = put_rates("2027-02-01", 100_00, 150_00)
    expect close_payroll("2027-02-05").int_at("report.total_cents") == 200_00
    _ = put_rates("2027-02-03", 110_00, 150_00)
    expect lines_in(close_payroll("2027-02-12"), "back_pay") == [(ann.id, 3, 10)]
  })
}

test "a payroll ends after the last one, on a day that has come" {
  with_server(() => {
    expect close_payroll("2027-02-05").status() == 201
    expect close_payroll("2027-02-05").text_at("code") == "already_closed"
    expect close_payroll("2027-02-04").text_at("code") == "already_closed"
    expect close_payroll("2027-03-02").text_at("code") == "future_day"
  })
}
