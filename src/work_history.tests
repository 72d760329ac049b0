import keys
import server/scenarios
import ./district {
  Person, add_campus_with_leave, add_person, claim_periods, close_payroll, declare_holiday, excuse,
  lines_in, october, office, put_rates, read_again, remove_excuse, remove_holiday, with_leave, work,
  work_in_october,
}

with scenarios
with Keys, keys.KeyChecks = district.fake_keys()

fn path(substitute: Person) -> Text { "/accounts/{substitute.id}/runs" }

// A run, with days of the month for its dates.
data Brief {
  days: (Int, Int),
  worked: Int,
  excused: Int = 0,
  long_term_on: Int? = none,
  broken_on: Int?,
}

fn runs_of(substitute: Person) -> List<Brief> {
  json.decode_strict<Runs>(substitute.client.get(path(substitute)).body).runs.map(run => Brief {
    days: (Int(run.first_day.day), Int(run.last_day.day)),
    worked: run.worked_days,
    excused: run.excused_days,
    long_term_on: run.long_term_on.map(date => Int(date.day)),
    broken_on: run.broken_on.map(date => Int(date.day)),
  })
}

fn previewed_cents(last_day: Int) -> Int {
  office().get("/payrolls/preview?last_day={october(last_day)}").int_at("total_cents")
}

test "excusing a closed day joins two runs and brings back pay, which its removal takes back" {
  with_leave((ash, ann) => {
    work_in_october(ann, ash, [5, 6, 8])
    first = close_payroll(october(9))
    expect first.int_at("report.total_cents") == 300_00
    expect runs_of(ann) == [
      Brief { days: (5, 6), worked: 2, broken_on: 7 },
      Brief { days: (8, 8), worked: 1, broken_on: 9 },
    ]

    id = excuse(ann, october(7), october(7)).int_at("id")
    expect runs_of(ann)
      == [Brief { days: (5, 8), worked: 3, excused: 1, long_term_on: 8, broken_on: 9 }]
    second = close_payroll(october(12))
    expect lines_in(second, "back_pay") == [5, 6, 8].map(day => (ann.id, day, 50))
    expect lines_in(second, "pay_lines").is_empty()

    expect remove_excuse(id).status() == 204
    expect lines_in(close_payroll(october(13)), "back_pay")
      == [5, 6, 8].map(day => (ann.id, day, -50))
    for closed in [first, second] { expect read_again(closed).body == closed.body }
  })
}

test "a run ends on the day that's over the limit, unless a holiday or new rates make room" {
  with_leave((ash, ann) => {
    work_in_october(ann, ash, [5, 6, 12])
    _ = excuse(ann, october(7), october(9))
    expect previewed_cents(12) == 300_00
    expect runs_of(ann)[0] == Brief { days: (5, 6), worked: 2, broken_on: 9 }

    joined = Brief { days: (5, 12), worked: 3, excused: 2, long_term_on: 12, broken_on: 13 }
    holiday = declare_holiday(october(8), october(8)).int_at("id")
    expect previewed_cents(12) == 450_00 and runs_of(ann) == [joined]
    _ = remove_holiday(holiday)
    expect previewed_cents(12) == 300_00

    _ = put_rates(october(9), 100_00, 150_00)
    expect office().get("/rates").int_at("items.1.rates.max_excused_days") == 5
    expect previewed_cents(12) == 450_00 and runs_of(ann) == [Brief { ..joined, excused: 3 }]
  })
}

test "one excuse is counted by each school's own holidays" {
  with_leave((ash, ann) => {
    yew = add_campus_with_leave("yew")
    work_in_october(ann, ash, [5, 6, 12], [1])
    work_in_october(ann, yew, [5, 6, 12], [2])
    _ = excuse(ann, october(7), october(9))
    _ = declare_holiday(october(8), october(8), ash.id)
    expect runs_of(ann) == [
      Brief { days: (5, 12), worked: 3, excused: 2, long_term_on: 12, broken_on: 13 },
      Brief { days: (5, 6), worked: 2, broken_on: 9 },
      Brief { days: (12, 12), worked: 1, broken_on: 13 },
    ]
    expect json.decode<Runs>(office().get(path(ann)).body).runs
        .map(run => (run.teacher_id, run.school_id))
      == [ash, yew, yew].map(campus => (campus.teacher.id, campus.id))
    expect lines_in(close_payroll(october(12)), "pay_lines")
      == [5, 6, 12].map(day => (ann.id, day, 125))
  })
}

test "overlapping excuses count a day once, and those after the last day worked put off the break" {
  with_leave((ash, ann) => {
    work_in_october(ann, ash, [5, 8])
    ids = [(6, 7), (7, 7), (9, 12)].map(
      ((first, last)) => excuse(ann, october(first), october(last)).int_at("id")
    )
    expect previewed_cents(13) == 200_00
    expect runs_of(ann) == [Brief { days: (5, 8), worked: 2, excused: 2, broken_on: 13 }]

    work_in_october(ann, ash, [13])
    longer = Brief { days: (5, 13), worked: 3, excused: 4, long_term_on: 13, broken_on: 14 }
    expect previewed_cents(13) == 450_00 and runs_of(ann) == [longer]
    expect remove_excuse(ids[1]).status() == 204
    expect previewed_cents(13) == 450_00 and runs_of(ann) == [longer]
  })
}

test "a run isn't broken until the missed day is over, and today's work counts" {
  with_leave((ash, ann) => {
    bo = add_person("bo", :substitute)
    _ = work(ann, ash, "2027-02-26", [1])
    _ = work(bo, ash, "2027-03-01", [1])
    scenarios.move_clock(14h)  // It's just after 23:00 on Monday the 1st.
    for field in ["long_term_on", "broken_on"] {
      expect office().get(path(ann)).json_at("runs.0.{field}") == "null"
    }

    expect runs_of(bo) == [Brief { days: (1, 1), worked: 1, broken_on: none }]

    scenarios.move_clock(1h)
    expect runs_of(ann) == [Brief { days: (26, 26), worked: 1, broken_on: 1 }]
  })
}

test "runs need rates for just the substitute's own work that's reported and confirmed" {
  with_leave((ash, ann) => {
    bo = add_person("bo", :substitute)
    work_in_october(ann, ash, [5])
    _ = claim_periods(bo, ash.teacher, october(6), [1])
    _ = ash.secretary.confirm(claim_periods(bo, ash.teacher, october(19), [1]))
    _ = excuse(bo, october(7), october(7))
    expect office().delete("/rates/2026-08-01").status() == 204

    refused = office().get(path(ann))
    expect refused.status() == 409 and refused.text_at("code") == "no_rates"
    expect runs_of(bo).is_empty()
  })
}

test "only the pay office and the substitute see their runs" {
  with_leave((ash, ann) => {
    _ = excuse(ann, october(7), october(7))
    for client in [ann.client, office()] { expect client.get(path(ann)).body == `{"runs":[]}` }
    for other in [add_person("bo", :substitute), ash.teacher, ash.secretary] {
      expect other.client.get(path(ann)).status() == 403
    }

    for id in [1, ash.teacher.id, ash.secretary.id, 99] {
      expect office().get("/accounts/{id}/runs").status() == 404
      for who in [ann, ash.teacher, ash.secretary] {
        expect who.client.get("/accounts/{id}/runs").status() == 403
      }
    }
  })
}
