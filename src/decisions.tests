import keys
import tasks
import server/db
import server/scenarios
import server/test_db
import ./district {
  add_elm, add_oak, add_person, claim_periods, close_payroll, declare_holiday, put_schedule,
  with_rates, with_server, work,
}

with scenarios
with Keys, keys.KeyChecks = district.fake_keys()

const friday: Str = "2027-02-12"

fn confirmed_count() -> Int {
  test_db.rows("select id from entry where status = 'confirmed'").size
}

test "only the school's secretary decides, and then the entry can't be withdrawn" {
  with_server(() => {
    (oak, elm, ann) = (add_oak(), add_elm(), add_person("ann", :substitute))
    ids = claim_periods(ann, oak.teacher, friday, [1, 2])
    expect ann.confirm(ids).status() == 403 and oak.teacher.confirm(ids).status() == 403
    expect elm.secretary.confirm(ids).status() == 404 and elm.secretary.reject(ids).status() == 404
    expect oak.secretary.confirm(ids).status() == 204 and oak.secretary.confirm(ids).status() == 204
    expect confirmed_count() == 2
    expect ann.client.delete("/entries/{ids[0]}").text_at("code") == "decided"
  })
}

test "a period goes to a second substitute only once the first is rejected" {
  with_server(() => {
    (oak, ann, bo) = (add_oak(), add_person("ann", :substitute), add_person("bo", :substitute))
    anns = claim_periods(ann, oak.teacher, friday, [2, 3])
    bos = claim_periods(bo, oak.teacher, friday, [1, 2])
    expect oak.secretary.confirm(anns + bos).text_at("code") == "period_taken"
    expect confirmed_count() == 0

    expect oak.secretary.confirm(anns).status() == 204
    expect oak.secretary.confirm(bos).text_at("code") == "period_taken"
    expect oak.secretary.reject(anns[..1]).status() == 204
    expect oak.secretary.confirm(bos).status() == 204
  })
}

test "two schools' periods collide by the clock, and not by their numbers" {
  with_server(() => {
    (oak, elm, ann) = (add_oak(), add_elm(), add_person("ann", :substitute))
    expect oak.secretary.confirm(claim_periods(ann, oak.teacher, friday, [3])).status() == 204
    at_elm = claim_periods(ann, elm.teacher, friday, [1, 2, 3])
    expect elm.secretary.confirm([at_elm[0]]).text_at("code") == "two_places"
    expect elm.secretary.confirm(at_elm[1..]).status() == 204
  })
}

test "of two colliding confirmations at once, one succeeds" {
  with_server(() => {
    (oak, elm) = (add_oak(), add_elm())
    (ann, bo) = (add_person("ann", :substitute), add_person("bo", :substitute))
    first = (oak.secretary, claim_periods(ann, oak.teacher, friday, [3]))
    second = if each(true, false) {
      (oak.secretary, claim_periods(bo, oak.teacher, friday, [3]))
    } else {
      (elm.secretary, claim_periods(ann, elm.teacher, friday, [1]))
    }

    both = [first, second]
    statuses = tasks.map_index(2, i => both[i].0.confirm(both[i].1).status())
    expect statuses.sorted() == [204, 409] and confirmed_count() == 1
  })
}

test "the database itself refuses a period paid twice, or a substitute in two places" {
  with_server(() => {
    (oak, elm) = (add_oak(), add_elm())
    (ann, bo) = (add_person("ann", :substitute), add_person("bo", :substitute))
    expect oak.secretary.confirm(claim_periods(ann, oak.teacher, friday, [3])).status() == 204
    rivals = [
      (oak.secretary, claim_periods(bo, oak.teacher, friday, [3])[0]),
      (elm.secretary, claim_periods(ann, elm.teacher, friday, [1])[0]),
    ]
    with db.Pool = db.new_pool(), db.Db = test_db.of_scene() {
      for (secretary, id) in rivals {
        expect db.execute(
          "update entry set status = 'confirmed', decided_by = {secretary.id} where id = {id}"
        ) fails error.Error { status: 409, cause: :duplicate(_), .. }
      }
    }
  })
}

test "confirmed work can't be undone by withdrawing its absence, or by a holiday" {
  with_server(() => {
    (oak, elm, ann) = (add_oak(), add_elm(), add_person("ann", :substitute))
    absence = "/absences/{oak.teacher.report(friday, [1]).int_at("absences.0.id")}"
    ids = claim_periods(ann, oak.teacher, friday, [1])
    expect oak.secretary.confirm(ids).status() == 204
    expect oak.teacher.client.delete(absence).text_at("code") == "work_confirmed"
    expect declare_holiday("2027-02-11", "2027-02-15").text_at("code") == "work_confirmed"
    expect declare_holiday(friday, friday, oak.id).text_at("code") == "work_confirmed"
    expect declare_holiday(friday, friday, elm.id).status() == 201

    expect oak.secretary.reject(ids).status() == 204
    expect oak.teacher.client.delete(absence).status() == 204
    expect declare_holiday(friday, friday).status() == 201
    expect oak.secretary.confirm(ids).text_at("code") == "no_school"
  })
}

test "a corrected schedule moves its entries, unless that puts someone in two places" {
  with_server(() => {
    (oak, elm, ann) = (add_oak(), add_elm(), add_person("ann", :substitute))
    expect oak.secretary.confirm(claim_periods(ann, oak.teacher, friday, [1, 2])).status() == 204
    expect elm.secretary.confirm(claim_periods(ann, elm.teacher, friday, [2])).status() == 204
    expect put_schedule(oak.id, friday, [("08:00", "09:00")]).text_at("code") == "period_in_use"
    clash = put_schedule(oak.id, friday, [("09:00", "10:00"), ("10:00", "11:01")])
    expect clash.status() == 409 and clash.text_at("code") == "two_places"
    expect put_schedule(oak.id, friday, [("09:00", "10:00"), ("10:00", "11:00")]).status() == 204
    expect test_db.rows("select starts from entry order by id") == [["540"], ["600"], ["660"]]
  })
}

test "an entry that isn't confirmed doesn't keep an early release off the schedule" {
  with_rates(() => {
    (oak, ann) = (add_oak(), add_person("ann", :substitute))
    _ = work(ann, oak, friday, [1, 2, 3, 4])
    not_held = claim_periods(ann, oak.teacher, friday, [5, 6])
    expect oak.secretary.reject(not_held[..1]).status() == 204

    short = [("08:00", "08:30"), ("08:30", "09:00"), ("09:00", "09:30"), ("09:30", "10:00")]
    expect put_schedule(oak.id, friday, short).status() == 204
    for id in not_held {
      expect oak.secretary.confirm([id]).text_at("code") == "no_such_period"
    }

    closed = close_payroll(friday)
    expect closed.int_at("report.total_cents") == 50_00
    expect closed.text_at("report.unsupported.0.reason") == "rejected"
    expect closed.text_at("report.unsupported.1.reason") == "no_school"

    // Once its period is put back, an entry can be confirmed, and has the new times.
    expect put_schedule(oak.id, friday, short + [("10:00", "12:00")]).status() == 204
    expect oak.secretary.confirm(not_held[..1]).status() == 204
    expect oak.teacher.report(friday, [5]).status() == 201
    expect close_payroll("2027-02-19").int_at("report.back_pay.0.minutes") == 240
  })
}
