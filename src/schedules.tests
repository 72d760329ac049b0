import keys
import server/scenarios
import server/test_db
import ./district {
  add_ash, add_campus, add_elm, add_oak, add_person, add_school, ash_times, claim_periods,
  close_payroll, office, put_periods, put_schedule, with_rates, with_server, work,
}

with scenarios
with Keys, keys.KeyChecks = district.fake_keys()

test "a schedule is in force until the next one begins" {
  with_server(() => {
    oak = add_school("Oak")
    expect put_schedule(oak, "2027-01-01", [("08:00", "08:50"), ("08:50", "09:40")]).status() == 204
    expect put_schedule(oak, "2027-02-01", [("07:00", "08:00"), ("08:00", "09:00")]).status() == 204
    expect put_schedule(oak, "2027-02-01", [("09:05", "10:00")]).status() == 204

    expect office().get("/schools/{oak}/schedules/2026-12-31").status() == 404
    expect office().get("/schools/{oak}/schedules/2027-01-31").int_at("periods.size") == 2
    expect office().get("/schools/{oak}/schedules/2027-02-01").json_at("periods")
      == `[{"period":1,"starts":"09:05:00","ends":"10:00:00"}]`
  })
}

test "periods take whole minutes, and don't overlap" {
  with_server(() => {
    oak = add_school("Oak")
    expect put_schedule(oak, "2027-01-01", []).status() == 400
    expect put_schedule(oak, "2027-01-01", [("08:00", "08:00")]).status() == 400
    expect put_schedule(oak, "2027-01-01", [("08:00", "08:50:30")]).status() == 400
    expect put_schedule(oak, "2027-01-01", [("08:00", "09:00"), ("08:59", "10:00")]).status() == 400
    expect put_schedule(oak + 1, "2027-01-01", [("08:00", "09:00")]).status() == 404
  })
}

const monday: Str = "2026-10-05"
const rotated: [(Int, Str, Str)] = [(2, "08:00", "10:00"), (1, "10:15", "12:15")]

test "periods are listed in order of time, with their numbers in any order but none twice" {
  with_server(() => {
    ash = add_ash()
    expect put_periods(ash.id, monday, rotated).status() == 204

    twice = [(1, "08:00", "09:00"), (2, "09:00", "10:00"), (1, "10:15", "12:15")]
    expect put_periods(ash.id, monday, twice).status() == 400
    expect put_periods(ash.id, monday, rotated.reversed()).status() == 400
    expect office().get("/schools/{ash.id}/schedules/{monday}").json_at("periods")
      == `[{"period":2,"starts":"08:00:00","ends":"10:00:00"},`
        + `{"period":1,"starts":"10:15:00","ends":"12:15:00"}]`
  })
}

test "a rotated period collides with another school's by its times" {
  with_rates(() => {
    (ash, fir, ann) = (add_ash(), add_campus("fir", ash_times), add_person("ann", :substitute))
    expect put_periods(ash.id, monday, rotated).status() == 204
    for campus in [ash, fir] {
      expect campus.teacher.client.post("/absences", `{"first_day":"2026-10-05"}`).status() == 201
    }

    expect ash.secretary.confirm(claim_periods(ann, ash.teacher, monday, [2])).status() == 204
    at_fir = claim_periods(ann, fir.teacher, monday, [1, 2])
    expect fir.secretary.confirm(at_fir[..1]).text_at("code") == "two_places"
    expect fir.secretary.confirm(at_fir[1..]).status() == 204
    expect close_payroll(monday).int_at("report.total_cents") == 100_00
  })
}

test "two confirmed periods can swap their times" {
  with_server(() => {
    ash = add_ash()
    _ = work(add_person("ann", :substitute), ash, monday, [1, 2])
    expect put_periods(ash.id, monday, rotated).status() == 204
    expect test_db.rows("select starts from entry order by period") == [["615"], ["480"]]
  })
}

const friday: Str = "2027-02-12"

test "a corrected schedule moves its entries, unless that puts someone in two places" {
  with_server(() => {
    (oak, elm, ann) = (add_oak(), add_elm(), add_person("ann", :substitute))
    expect oak.secretary.confirm(claim_periods(ann, oak.teacher, friday, [1, 2])).status() == 204
    expect elm.secretary.confirm(claim_periods(ann, elm.teacher, friday, [2])).status() == 204
    expect put_schedule(oak.id, friday, [("08:00", "09:00")]).text_at("code") == "period_in_use"
    clash = put_schedule(oak.id, friday, [("09:00", "10:00"), ("10:00", "11:01")])
    expect clash.status() == 409 and clash.text_at("code") == "two_places"
    expect put_schedule(oak.id, friday, [("09:00", "10:00"), ("10:00", "11:00")]).status() == 204
    expect test_db.rows("select starts from entry order by id") == [["540"], ["600"], ["660"]]
  })
}

test "an entry that isn't confirmed doesn't keep an early release off the schedule" {
  with_rates(() => {
    (oak, ann) = (add_oak(), add_person("ann", :substitute))
    _ = work(ann, oak, friday, [1, 2, 3, 4])
    not_held = claim_periods(ann, oak.teacher, friday, [5, 6])
    expect oak.secretary.reject(not_held[..1]).status() == 204

    short = [("08:00", "08:30"), ("08:30", "09:00"), ("09:00", "09:30"), ("09:30", "10:00")]
    expect put_schedule(oak.id, friday, short).status() == 204
    for id in not_held {
      expect oak.secretary.confirm([id]).text_at("code") == "no_such_period"
    }

    closed = close_payroll(friday)
    expect closed.int_at("report.total_cents") == 50_00
    expect closed.text_at("report.unsupported.0.reason") == "rejected"
    expect closed.text_at("report.unsupported.1.reason") == "no_school"

    // Once its period is put back, an entry can be confirmed, and has the new times.
    expect put_schedule(oak.id, friday, short + [("10:00", "12:00")]).status() == 204
    expect oak.secretary.confirm(not_held[..1]).status() == 204
    expect oak.teacher.report(friday, [5]).status() == 201
    expect close_payroll("2027-02-19").int_at("report.back_pay.0.minutes") == 240
  })
}
