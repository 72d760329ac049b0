import keys
import server/scenarios
import ./district { add_school, office, put_schedule, with_server }

with scenarios
with Keys, keys.KeyChecks = district.fake_keys()

test "a schedule is in force until the next one begins" {
  with_server(() => {
    oak = add_school("Oak")
    expect put_schedule(oak, "2027-01-01", [("08:00", "08:50"), ("08:50", "09:40")]).status() == 204
    expect put_schedule(oak, "2027-02-01", [("07:00", "08:00"), ("08:00", "09:00")]).status() == 204
    expect put_schedule(oak, "2027-02-01", [("09:05", "10:00")]).status() == 204

    expect office().get("/schools/{oak}/schedules/2026-12-31").status() == 404
    expect office().get("/schools/{oak}/schedules/2027-01-31").int_at("periods.size") == 2
    expect office().get("/schools/{oak}/schedules/2027-02-01").json_at("periods")
      == `[{"period":1,"starts":"09:05:00","ends":"10:00:00"}]`
  })
}

test "periods take whole minutes, and don't overlap" {
  with_server(() => {
    oak = add_school("Oak")
    expect put_schedule(oak, "2027-01-01", []).status() == 400
    expect put_schedule(oak, "2027-01-01", [("08:00", "08:00")]).status() == 400
    expect put_schedule(oak, "2027-01-01", [("08:00", "08:50:30")]).status() == 400
    expect put_schedule(oak, "2027-01-01", [("08:00", "09:00"), ("08:59", "10:00")]).status() == 400
    expect put_schedule(oak + 1, "2027-01-01", [("08:00", "09:00")]).status() == 404
  })
}
