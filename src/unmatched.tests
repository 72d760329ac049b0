import keys
import server/scenarios { Reply }
import ./district {
  add_ash, add_elm, add_oak, add_person, claim_periods, close_payroll, declare_holiday,
  put_schedule, read_again, unsupported_in, with_rates, work,
}

with scenarios
with Keys, keys.KeyChecks = district.fake_keys()

const monday: Str = "2027-02-01"

fn uncovered_in(closed: Reply) -> List<Int> {
  json.decode<List<Uncovered>>(closed.json_at("report.uncovered")).map(each => each.period)
}

test "an uncovered period is listed once, unless it's a holiday or after the close" {
  with_rates(() => {
    (oak, ann) = (add_oak(), add_person("ann", :substitute))
    _ = work(ann, oak, monday, [1])
    for (day, period) in [(monday, 2), ("2027-02-02", 3), ("2027-02-08", 4)] {
      _ = oak.teacher.report(day, [period])
    }

    _ = declare_holiday("2027-02-02", "2027-02-02")
    expect uncovered_in(close_payroll("2027-02-05")) == [2]
    _ = oak.teacher.report(monday, [5])
    expect uncovered_in(close_payroll("2027-02-12")) == [5, 4]
  })
}

test "a period that the day's schedule leaves out isn't uncovered, unless it's put back" {
  with_rates(() => {
    oak = add_oak()
    _ = oak.teacher.report(monday, [1, 2, 3])
    expect put_schedule(oak.id, monday, [("08:00", "09:00")]).status() == 204
    expect uncovered_in(close_payroll("2027-02-05")) == [1]

    expect put_schedule(oak.id, monday, [("08:00", "09:00"), ("09:00", "10:00")]).status() == 204
    expect uncovered_in(close_payroll("2027-02-12")) == [2]
  })
}

test "an unsupported period says why, and isn't paid" {
  with_rates(() => {
    (oak, elm) = (add_oak(), add_elm())
    (ann, bo) = (add_person("ann", :substitute), add_person("bo", :substitute))
    _ = work(ann, oak, monday, [3])
    _ = oak.teacher.report(monday, [1, 2])
    bos = claim_periods(bo, oak.teacher, monday, [1, 2, 3, 4, 5])
    elsewhere = claim_periods(ann, elm.teacher, monday, [1])
    snowed_out = claim_periods(bo, oak.teacher, "2027-02-02", [1])
    _ = oak.secretary.reject([bos[1]])
    _ = oak.secretary.confirm([bos[4]])
    _ = declare_holiday("2027-02-02", "2027-02-02")

    closed = close_payroll("2027-02-05")
    expect unsupported_in(closed) == [
      (bos[0], "unconfirmed"),
      (bos[1], "rejected"),
      (bos[2], "period_taken"),
      (bos[3], "no_absence"),
      (bos[4], "no_absence"),
      (elsewhere[0], "two_places"),
      (snowed_out[0], "no_school"),
    ]
    expect uncovered_in(closed) == [1, 2] and closed.int_at("report.total_cents") == 50_00
    expect read_again(closed).body == closed.body
  })
}

test "an entry is listed until it's settled, and a late absence pays it" {
  with_rates(() => {
    (oak, ann) = (add_oak(), add_person("ann", :substitute))
    ids = claim_periods(ann, oak.teacher, monday, [1, 2])
    _ = oak.secretary.confirm([ids[0]])
    expect unsupported_in(close_payroll("2027-02-05")).size == 2
    _ = oak.secretary.reject([ids[1]])
    expect unsupported_in(close_payroll("2027-02-12"))
      == [(ids[0], "no_absence"), (ids[1], "rejected")]

    _ = oak.teacher.report(monday, [1])
    closed = close_payroll("2027-02-19")
    expect unsupported_in(closed).is_empty() and closed.int_at("report.back_pay.0.cents") == 50_00
  })
}

test "an entry that's paid and then rejected again is listed as its pay is taken back" {
  with_rates(() => {
    ash = add_ash()
    _ = ash.teacher.report("2026-10-19", [1])
    ids = claim_periods(add_person("ann", :substitute), ash.teacher, "2026-10-19", [1])
    expect ash.secretary.reject(ids).status() == 204
    expect unsupported_in(close_payroll("2026-10-20")) == [(ids[0], "rejected")]

    expect ash.secretary.confirm(ids).status() == 204
    expect close_payroll("2026-10-21").int_at("report.total_cents") == 50_00

    expect ash.secretary.reject(ids).status() == 204
    taken_back = close_payroll("2026-10-22")
    expect taken_back.int_at("report.back_pay.0.cents") == -50_00
    expect unsupported_in(taken_back) == [(ids[0], "rejected")]

    expect ash.secretary.reject(ids).status() == 204
    last = close_payroll("2026-10-23")
    expect last.int_at("report.total_cents") == 0 and unsupported_in(last).is_empty()
    expect uncovered_in(last).is_empty()
  })
}

// Before each of three closes, the secretary may confirm the entry, and may then reject it.
test "a close explains the pay that it takes back, and repeats no rejection" {
  set_time_limit(5m)
  with_rates(() => {
    ash = add_ash()
    ids = work(add_person("ann", :substitute), ash, monday, [1])
    var is_confirmed = true
    for last_day in ["2027-02-05", "2027-02-12", "2027-02-19"] {
      (confirms, rejects) = (each(true, false), each(true, false))
      if confirms {
        expect ash.secretary.confirm(ids).status() == 204
        is_confirmed = true
      }

      if rejects { expect ash.secretary.reject(ids).status() == 204 }
      closed = close_payroll(last_day)
      is_listed = unsupported_in(closed).has((ids[0], "rejected"))
      if closed.int_at("report.total_cents") < 0 { expect is_listed }
      expect is_listed == (is_confirmed and rejects)
      if rejects { is_confirmed = false }
    }
  })
}
