import keys
import server/scenarios { Reply }
import ./district {
  add_ash, add_person, claim_periods, close_payroll, declare_holiday, excuse, lines_in, october,
  office, read_again, unsupported_in, with_leave, with_server, work_in_october,
}

with scenarios
with Keys, keys.KeyChecks = district.fake_keys()

fn ids_in(page: Reply) -> List<Int> {
  json.decode<List<Excuse>>(page.json_at("items")).map(each => each.id)
}

fn refusal(reply: Reply) -> (Int, Text) { (reply.status(), reply.text_at("code")) }

test "the pay office adds, pages and removes excuses, which may overlap or miss school" {
  with_server(() => {
    (ann, bo) = (add_person("ann", :substitute), add_person("bo", :substitute))
    saturday = office().post("/excuses", `{"substitute_id":2,"first_day":"2026-10-10"}`)
    expect saturday.status() == 201
    expect saturday.body
      == `{"id":1,"substitute_id":2,"first_day":"2026-10-10","last_day":"2026-10-10"}`
    for who in [bo, ann] { expect excuse(who, october(5), october(12)).status() == 201 }

    page = office().get("/excuses?limit=2")
    expect ids_in(page) == [1, 2]
    expect ids_in(office().get("/excuses?after={page.text_at("next")}")) == [3]
    expect ids_in(office().get("/excuses?substitute_id={ann.id}")) == [1, 3]

    expect district.remove_excuse(1).status() == 204
    expect district.remove_excuse(1).status() == 404
    expect ids_in(office().get("/excuses")) == [2, 3]
  })
}

test "only the pay office changes an excuse, and only its substitute also sees it" {
  with_server(() => {
    (ash, ann, bo) = (add_ash(), add_person("ann", :substitute), add_person("bo", :substitute))
    id = excuse(ann, october(7), october(7)).int_at("id")
    for path in ["/excuses?limit=9", "/excuses?substitute_id={ann.id}"] {
      for client in [ann.client, office()] { expect ids_in(client.get(path)) == [id] }
      for other in [bo, ash.teacher, ash.secretary] {
        expect ids_in(other.client.get(path)).is_empty()
      }
    }

    body = json.object().put("substitute_id", ann.id).put("first_day", october(8)).finish()
    for who in [ann, bo, ash.teacher, ash.secretary] {
      expect who.client.post("/excuses", body).status() == 403
      expect who.client.delete("/excuses/{id}").status() == 403
    }
  })
}

test "an excuse is for a substitute, and has an absence's limits on dates" {
  with_server(() => {
    (ash, ann) = (add_ash(), add_person("ann", :substitute))
    expect excuse(ash.teacher, october(7), october(7)).status() == 404
    expect office().post("/excuses", `{"substitute_id":99,"first_day":"2026-10-07"}`).status()
      == 404
    expect excuse(ann, october(7), october(6)).status() == 400
    expect excuse(ann, "1999-12-31", "2000-01-01").status() == 400
    expect excuse(ann, "2028-01-01", "2029-01-01").status() == 400
    expect excuse(ann, "2028-01-01", "2028-12-31").status() == 201
    too_late = excuse(ann, "2029-03-01", "2029-03-02")
    expect refusal(too_late) == (409, "too_far_ahead") and too_late.contains("An excuse has to end")
    expect excuse(ann, "2029-03-01", "2029-03-01").status() == 201
  })
}

test "an excuse is refused just when its substitute is confirmed on one of its dates" {
  with_server(() => {
    (ash, ann, bo) = (add_ash(), add_person("ann", :substitute), add_person("bo", :substitute))
    ids = claim_periods(ann, ash.teacher, october(7), [1])  // Its absence is never reported.
    expect ash.secretary.confirm(ids).status() == 204
    for (first, last) in [(5, 7), (7, 9), (6, 8), (7, 7)] {
      expect refusal(excuse(ann, october(first), october(last))) == (409, "work_confirmed")
    }

    expect ids_in(office().get("/excuses")).is_empty()
    for (who, day) in [(ann, 6), (ann, 8), (bo, 7)] {
      expect excuse(who, october(day), october(day)).status() == 201
    }

    expect ash.secretary.reject(ids).status() == 204
    expect excuse(ann, october(7), october(7)).status() == 201
  })
}

// ## Claims for an excused date

test "an excused date can be claimed, but not confirmed until its excuse is removed" {
  with_leave((ash, ann) => {
    work_in_october(ann, ash, [5])
    expect refusal(excuse(ann, october(5), october(7))) == (409, "work_confirmed")
    expect ids_in(office().get("/excuses")).is_empty()

    id = excuse(ann, october(6), october(7)).int_at("id")
    ids = [6, 8].flat_map(day => claim_periods(ann, ash.teacher, october(day), [1]))
    for order in [ids, ids.reversed()] {
      expect refusal(ash.secretary.confirm(order)) == (409, "excused")
    }

    closed = close_payroll(october(9))
    expect closed.int_at("report.total_cents") == 100_00
    expect unsupported_in(closed) == [(ids[0], "excused"), (ids[1], "unconfirmed")]

    expect district.remove_excuse(id).status() == 204
    expect ash.secretary.confirm(ids).status() == 204
    expect read_again(closed).body == closed.body
  })
}

test "an entry's other refusals come before its excuse, and that before a missing absence" {
  with_leave((ash, ann) => {
    _ = excuse(ann, october(5), october(19))
    ids = [5, 6, 19].flat_map(day => claim_periods(ann, ash.teacher, october(day), [1]))
      + claim_periods(ann, ash.teacher, october(19), [2])
    work_in_october(add_person("bo", :substitute), ash, [5])
    _ = declare_holiday(october(6), october(6))
    _ = district.put_schedule(ash.id, october(19), district.ash_times[..1])

    expect ids.map(id => ash.secretary.confirm([id]).text_at("code"))
      == ["period_taken", "no_school", "excused", "no_such_period"]
    expect unsupported_in(close_payroll(october(19))) == [
      (ids[0], "period_taken"),
      (ids[1], "no_school"),
      (ids[2], "excused"),
      (ids[3], "no_school"),
    ]
  })
}

// ## Pay

test "another substitute covers an excused day, and the run goes on" {
  with_leave((ash, ann) => {
    bo = add_person("bo", :substitute)
    work_in_october(ann, ash, [5, 6, 8])
    _ = excuse(ann, october(7), october(7))
    work_in_october(bo, ash, [7])
    expect lines_in(close_payroll(october(7)), "pay_lines")
      == [(ann.id, 5, 100), (ann.id, 6, 100), (bo.id, 7, 100)]

    closed = close_payroll(october(9))
    expect lines_in(closed, "pay_lines") == [(ann.id, 8, 150)]
    expect lines_in(closed, "back_pay") == [(ann.id, 5, 50), (ann.id, 6, 50)]
  })
}
