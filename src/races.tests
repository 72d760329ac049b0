// Requests where each checks what another changes, sent at once. `race` tries them in many orders.
import keys
import sql
import tasks
import server/scenarios { Reply }
import server/test_db
import ./district {
  add_ash, add_elm, add_oak, add_person, all_day, ash_times, claim_periods, close_payroll,
  confirmed_count, declare_holiday, excuse, hand_in, office, put_schedule, read_again,
  remove_holiday, rename, total_paid, with_rates, with_server, work,
}

with scenarios
with Keys, keys.KeyChecks = district.fake_keys()

const friday: Str = "2027-02-12"

// Returns the two statuses.
fn race(first: fn() -> Reply, second: concurrent fn() -> Reply) -> (Int, Int) {
  (a, b) = simulate(only: [], () => tasks.all(first, second))
  (a.status(), b.status())
}

fn count(query: Sql) -> Int { test_db.rows(query).size }

test "of two colliding confirmations at once, one succeeds" {
  with_server(() => {
    (oak, elm) = (add_oak(), add_elm())
    (ann, bo) = (add_person("ann", :substitute), add_person("bo", :substitute))
    first = (oak.secretary, claim_periods(ann, oak.teacher, friday, [3]))
    second = if each(true, false) {
      (oak.secretary, claim_periods(bo, oak.teacher, friday, [3]))
    } else {
      (elm.secretary, claim_periods(ann, elm.teacher, friday, [1]))
    }

    both = [first, second]
    statuses = tasks.map_index(2, i => both[i].0.confirm(both[i].1).status())
    expect statuses.sorted() == [204, 409] and confirmed_count() == 1
  })
}

test "a confirmation races a holiday on its day, and one of them wins" {
  set_time_limit(5m)
  with_server(() => {
    oak = add_oak()
    ids = claim_periods(add_person("ann", :substitute), oak.teacher, friday, [1])
    statuses = race(() => oak.secretary.confirm(ids), () => declare_holiday(friday, friday))
    expect (statuses, confirmed_count(), count("select id from holiday")) is ((204, 409), 1, 0)
      | ((409, 201), 0, 1)
  })
}

test "a confirmation races an excuse for its day, and one of them wins" {
  set_time_limit(5m)
  with_server(() => {
    (oak, ann) = (add_oak(), add_person("ann", :substitute))
    ids = claim_periods(ann, oak.teacher, friday, [1])
    statuses = race(() => oak.secretary.confirm(ids), () => excuse(ann, "2027-02-11", "2027-02-15"))
    expect (statuses, confirmed_count(), count("select id from excuse")) is ((204, 409), 1, 0)
      | ((409, 201), 0, 1)
  })
}

test "a confirmation races a schedule that would put its substitute in two places" {
  set_time_limit(5m)
  with_server(() => {
    (oak, elm, ann) = (add_oak(), add_elm(), add_person("ann", :substitute))
    expect oak.secretary.confirm(claim_periods(ann, oak.teacher, friday, [1])).status() == 204
    ids = claim_periods(ann, elm.teacher, friday, [1])

    // The schedule moves the entry that's confirmed already, or the one that's being confirmed.
    school_id = each(oak.id, elm.id)
    statuses = race(
      () => elm.secretary.confirm(ids),
      () => put_schedule(school_id, friday, [("08:30", "10:00")]),
    )
    moved = count("select id from entry where starts = 510")
    expect (statuses, confirmed_count(), moved) is ((204, 409), 2, 0) | ((409, 204), 1, 1)
  })
}

test "a confirmation races a schedule that leaves out its period, and one of them wins" {
  set_time_limit(5m)
  with_server(() => {
    oak = add_oak()
    ids = claim_periods(add_person("ann", :substitute), oak.teacher, friday, [2])
    statuses = race(
      () => oak.secretary.confirm(ids),
      () => put_schedule(oak.id, friday, [("08:30", "10:00")]),
    )
    saved = count("select period from bell where starts = 510")
    expect (statuses, confirmed_count(), saved) is ((204, 409), 1, 0) | ((409, 204), 0, 1)
  })
}

test "a timesheet races a corrected schedule, and ends up with its times" {
  set_time_limit(5m)
  with_server(() => {
    (oak, ann) = (add_oak(), add_person("ann", :substitute))
    statuses = race(
      () => hand_in(ann, oak.teacher, friday, [1]),
      () => put_schedule(oak.id, friday, [("08:30", "10:00")]),
    )
    expect statuses == (201, 204)
    expect test_db.rows("select starts, ends from entry") == [["510", "600"]]
  })
}

// An entry can be confirmed before its absence is reported, so the confirmation always succeeds.
test "a confirmation races the withdrawal of its absence, and is paid only if that stays" {
  set_time_limit(5m)
  with_rates(() => {
    oak = add_oak()
    absence = "/absences/{oak.teacher.report(friday, [1]).int_at("absences.0.id")}"
    ids = claim_periods(add_person("ann", :substitute), oak.teacher, friday, [1])
    statuses = race(() => oak.secretary.confirm(ids), () => oak.teacher.client.delete(absence))
    closed = close_payroll(friday)
    if statuses == (204, 409) {
      expect closed.int_at("report.total_cents") == 50_00
    } else {
      expect statuses == (204, 204) and closed.int_at("report.total_cents") == 0
      expect closed.text_at("report.unsupported.0.reason") == "no_absence"
    }
  })
}

test "a confirmation races the withdrawal of its entry, and one of them wins" {
  set_time_limit(5m)
  with_server(() => {
    (oak, ann) = (add_oak(), add_person("ann", :substitute))
    ids = claim_periods(ann, oak.teacher, friday, [1])
    statuses = race(() => oak.secretary.confirm(ids), () => ann.client.delete("/entries/{ids[0]}"))
    expect (statuses, confirmed_count()) is ((204, 409), 1) | ((404, 204), 0)
  })
}

fn absent_on_friday() -> Int { count("select id from absence where day = '2027-02-12'") }

test "a report races a change that adds to its leave, and covers that either way" {
  set_time_limit(5m)
  with_server(() => {
    ash = add_ash()
    holiday = declare_holiday(friday, friday).int_at("id")
    expect race(() => ash.teacher.report_leave("2027-02-11", friday), () => remove_holiday(holiday))
      == (201, 204)
    expect absent_on_friday() == 2

    una = add_person("una", :teacher, ash.id)
    statuses = race(
      () => una.report_leave(friday, friday),
      () => put_schedule(ash.id, friday, ash_times + [("13:00", "14:00")]),
    )
    expect statuses == (201, 204) and absent_on_friday() == 2 * 3
  })
}

test "a day's two holidays are removed at once, and a leave gains it" {
  set_time_limit(5m)
  with_server(() => {
    ash = add_ash()
    ids = [declare_holiday(friday, friday), declare_holiday(friday, friday, ash.id)].map(
      reply => reply.int_at("id")
    )
    _ = ash.teacher.report_leave("2027-02-11", friday)
    expect race(() => remove_holiday(ids[0]), () => remove_holiday(ids[1])) == (204, 204)
    expect absent_on_friday() == 2
  })
}

test "a withdrawal races a schedule, and its period doesn't come back" {
  set_time_limit(5m)
  with_server(() => {
    ash = add_ash()
    absence = "/absences/{ash.teacher.report_leave(friday, friday).int_at("absences.0.id")}"
    statuses =
      race(() => ash.teacher.client.delete(absence), () => put_schedule(ash.id, friday, ash_times))
    expect statuses == (204, 204) and test_db.rows("select period from absence") == [["2"]]
  })
}

test "a withdrawal races a holiday's removal, and its period doesn't come back" {
  set_time_limit(5m)
  with_server(() => {
    ash = add_ash()
    absence = "/absences/{ash.teacher.report_leave(friday, friday).int_at("absences.0.id")}"
    holiday = declare_holiday(friday, friday).int_at("id")
    statuses = race(() => ash.teacher.client.delete(absence), () => remove_holiday(holiday))
    expect statuses == (204, 204) and test_db.rows("select period from absence") == [["2"]]
  })
}

test "a holiday's removal races a schedule, and a leave gains what they add together" {
  set_time_limit(5m)
  with_server(() => {
    ash = add_ash()
    holiday = declare_holiday(friday, friday).int_at("id")
    _ = ash.teacher.report_leave("2027-02-11", friday)
    statuses = race(
      () => remove_holiday(holiday),
      () => put_schedule(ash.id, friday, ash_times + [("13:00", "14:00")]),
    )
    expect statuses == (204, 204) and absent_on_friday() == 3
  })
}

test "a second rejection races a close, and is listed by the one that takes its pay back" {
  set_time_limit(5m)
  with_rates(() => {
    ash = add_ash()
    ids = work(add_person("ann", :substitute), ash, friday, [1])
    _ = ash.secretary.reject(ids)
    _ = close_payroll(friday)
    _ = ash.secretary.confirm(ids)
    _ = close_payroll("2027-02-15")
    expect race(() => ash.secretary.reject(ids), () => close_payroll("2027-02-16")) == (204, 201)
    _ = close_payroll("2027-02-17")

    taken_back = test_db.rows("select payroll_id from pay_line where cents < 0")
    expect taken_back.size == 1
    expect test_db.rows("select payroll_id from unsupported_period where payroll_id > 1")
      == taken_back
  })
}

test "two closes race, and the later one pays only what the earlier didn't" {
  set_time_limit(5m)
  with_rates(() => {
    (ash, ann) = (add_ash(), add_person("ann", :substitute))
    for day in [friday, "2027-02-15"] { _ = work(ann, ash, day, [1]) }
    statuses = race(() => close_payroll(friday), () => close_payroll("2027-02-15"))
    expect statuses is (201 | 409, 201)
    expect test_db.rows("select cents from pay_line") == [["5000"], ["5000"]]
  })
}

test "two closes and a late confirmation at once pay each day exactly once" {
  with_rates(() => {
    (oak, ann) = (add_oak(), add_person("ann", :substitute))
    for day in ["2027-02-01", "2027-02-03"] { _ = work(ann, oak, day, all_day) }
    _ = oak.teacher.report("2027-02-02", all_day)
    late = claim_periods(ann, oak.teacher, "2027-02-02", all_day)
    statuses = tasks.map_index(3, i => match i {
      0 => oak.secretary.confirm(late).status()
      1 => close_payroll("2027-02-12").status()
      else => close_payroll("2027-02-05").status()
    })

    // The earlier close is refused if the later one gets in first.
    expect statuses[..2] == [204, 201] and statuses[2] is 201 | 409
    expect close_payroll("2027-02-19").status() == 201
    expect total_paid() == [["45000"]]
  })
}

test "a close races its own repeat, and both get the one payroll" {
  set_time_limit(5m)
  with_rates(() => {
    _ = work(add_person("ann", :substitute), add_ash(), friday, [1])
    (keyed, body) = (office().with_header("idempotency-key", "k"), `{"last_day":"2027-02-12"}`)
    (first, second) = simulate(only: [], () => {
      tasks.all(() => keyed.post("/payrolls", body), () => keyed.post("/payrolls", body))
    })

    expect first.int_at("report.total_cents") == 50_00 and second.body == first.body
    expect count("select id from payroll") == 1
    expect keyed.post("/payrolls", `{"last_day":"2027-02-15"}`).text_at("code") == "key_reused"
  })
}

test "a period moves to another substitute during a close, which doesn't pay both" {
  set_time_limit(5m)
  with_rates(() => {
    (ash, ann, bo) = (add_ash(), add_person("ann", :substitute), add_person("bo", :substitute))
    (wrong, right) = (work(ann, ash, friday, [1]), claim_periods(bo, ash.teacher, friday, [1]))
    statuses = race(
      () => close_payroll(friday),
      () => {
        _ = ash.secretary.reject(wrong)
        ash.secretary.confirm(right)
      },
    )

    expect statuses == (201, 204) and count("select cents from pay_line") <= 1
    _ = close_payroll("2027-02-15")
    expect test_db.rows("select substitute_id from pay_line group by 1 having sum(cents) <> 0")
      == [["{bo.id}"]]
  })
}

test "a corrected name races a close, which keeps the one name that it replied with" {
  set_time_limit(5m)
  with_rates(() => {
    (ash, ann) = (add_ash(), add_person("ann", :substitute))
    _ = work(ann, ash, friday, [1])
    _ = claim_periods(ann, ash.teacher, friday, [2])
    (renamed, closed) =
      simulate(only: [], () => tasks.all(() => rename(ann.id, "anne"), () => close_payroll(friday)))
    expect (renamed.status(), closed.status()) == (200, 201)
    expect closed.int_at("report.total_cents") == 50_00

    name = closed.text_at("report.totals.0.substitute_name")
    expect name is "ann" | "anne" and closed.text_at("report.unsupported.0.substitute_name") == name
    expect read_again(closed).body == closed.body
  })
}
