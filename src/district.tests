// Helpers for the scenes, which run the real server beside an empty database. The clock starts on
// Monday 2027-03-01.
import json
import keys { FakeKeys }
import server/db { Schema }
import server/scenarios { Reply, TestClient, as_user }
import server/test_db
import ./access { Role }
import ./database
import ./main
import ./pay_lines { PayLine }

const admin_token: Str = "the admin's token for tests"

// The test database accepts any client, so its password is empty.
pub fn fake_keys() -> FakeKeys {
  FakeKeys.with_keys([("DATABASE_URL", "".bytes), ("ADMIN_TOKEN", admin_token.bytes)])
}

pub fn with_server(scene: fn()) { test_db.run(main.main, database.Migrations.steps, scene) }

pub fn with_token(name: Str, token: Str) -> TestClient {
  as_user(name).with_header("authorization", "Bearer {token}")
}

pub fn office() -> TestClient { with_token("office", admin_token) }

// The 5th is a Monday.
pub fn october(day: Int) -> Text { "2026-10-{day.zero_pad(2)}" }

pub data Person { id: Int, client: TestClient }

pub fn add_school(name: Str) -> Int {
  office().post("/schools", json.object().put("name", name).finish()).int_at("id")
}

pub fn add_person(name: Str, role: Role, school_id: Int? = none) -> Person {
  body = json.object().put("name", name).put("role", role).put("school_id", school_id).finish()
  id = office().post("/accounts", body).int_at("id")
  token = office().post("/accounts/{id}/token", "").text_at("token")
  Person { id, client: with_token(name, token) }
}

pub fn rename(id: Int, name: Str) -> Reply {
  office().put("/accounts/{id}/name", json.object().put("name", name).finish())
}

pub fn declare_holiday(first_day: Str, last_day: Str, school_id: Int? = none) -> Reply {
  body = json.object().put("first_day", first_day).put("last_day", last_day)
  office().post("/holidays", body.put("school_id", school_id).finish())
}

pub fn remove_holiday(id: Int) -> Reply { office().delete("/holidays/{id}") }

// Each period has its number, its start and its end.
pub fn put_periods(school_id: Int, first_day: Str, bells: [(Int, Str, Str)]) -> Reply {
  periods = bells.map(((period, starts, ends)) => {
    json.object().put("period", period).put("starts", starts).put("ends", ends).finish()
  })

  office()
    .put("/schools/{school_id}/schedules/{first_day}", "\{\"periods\":[{periods.join(",")}]\}")
}

// The periods are numbered from 1.
pub fn put_schedule(school_id: Int, first_day: Str, times: [(Str, Str)]) -> Reply {
  put_periods(
    school_id,
    first_day,
    List.filled_by(times.size, at => (at + 1, times[at].0, times[at].1)),
  )
}

pub data Campus { id: Int, teacher: Person, secretary: Person }

pub fn add_campus(name: Str, times: [(Str, Str)]) -> Campus {
  id = add_school(name)
  expect put_schedule(id, "2026-08-01", times).status() == 204
  Campus {
    id,
    teacher: add_person("{name}-teacher", :teacher, id),
    secretary: add_person("{name}-secretary", :secretary, id),
  }
}

// Oak has six periods of an hour, from 8:00 to 14:00.
pub fn add_oak() -> Campus {
  add_campus("oak", [
    ("08:00", "09:00"),
    ("09:00", "10:00"),
    ("10:00", "11:00"),
    ("11:00", "12:00"),
    ("12:00", "13:00"),
    ("13:00", "14:00"),
  ])
}

pub const all_day: [Int] = [1, 2, 3, 4, 5, 6]

// Elm has three periods of 90 minutes. The first overlaps Oak's second and third, and the second
// starts as Oak's third ends.
pub fn add_elm() -> Campus {
  add_campus("elm", [("09:30", "11:00"), ("11:00", "12:30"), ("14:00", "15:30")])
}

// Ash has two periods, which together make just a full day.
pub const ash_times: [(Str, Str)] = [("08:00", "10:00"), ("10:15", "12:15")]

pub fn add_ash() -> Campus { add_campus("ash", ash_times) }

pub fn Person.report(self, day: Str, periods: [Int]) -> Reply {
  @client.post("/absences", json.object().put("first_day", day).put("periods", periods).finish())
}

// With no periods, it's for all of them.
pub fn Person.report_leave(self, first_day: Str, last_day: Str, periods: [Int] = []) -> Reply {
  var body = json.object().put("first_day", first_day).put("last_day", last_day)
  if not periods.is_empty() { body = body.put("periods", periods) }
  @client.post("/absences", body.finish())
}

pub fn hand_in(substitute: Person, teacher: Person, day: Str, periods: [Int]) -> Reply {
  body = json.object().put("teacher_id", teacher.id).put("day", day).put("periods", periods)
  substitute.client.post("/timesheets", body.finish())
}

// Returns the new entries' ids.
pub fn claim_periods(substitute: Person, teacher: Person, day: Str, periods: [Int]) -> List<Int> {
  reply = hand_in(substitute, teacher, day, periods)
  List.filled_by(periods.size, at => reply.int_at("entries.{at}.id"))
}

pub fn Person.confirm(self, ids: [Int]) -> Reply {
  @client.post("/entries/confirm", json.object().put("entry_ids", ids).finish())
}

pub fn Person.reject(self, ids: [Int]) -> Reply {
  @client.post("/entries/reject", json.object().put("entry_ids", ids).finish())
}

pub fn excuse(substitute: Person, first_day: Str, last_day: Str) -> Reply {
  body = json.object().put("substitute_id", substitute.id).put("first_day", first_day)
  office().post("/excuses", body.put("last_day", last_day).finish())
}

pub fn remove_excuse(id: Int) -> Reply { office().delete("/excuses/{id}") }

// Four hours make a full day, and three days make a run long-term.
pub fn put_rates(
  first_day: Str,
  daily_cents: Int,
  long_term_daily_cents: Int,
  max_excused_days: Int? = none,
) -> Reply {
  var body = json.object()
    .put("daily_cents", daily_cents)
    .put("long_term_daily_cents", long_term_daily_cents)
    .put("full_day_minutes", 240)
    .put("long_term_days", 3)
  if max_excused_days is some(days) { body = body.put("max_excused_days", days) }
  office().put("/rates/{first_day}", body.finish())
}

// A day pays $100, or $150 in a run of three days.
pub fn with_rates(scene: fn()) {
  with_server(() => {
    expect put_rates("2026-08-01", 100_00, 150_00).status() == 204
    scene()
  })
}

// The teacher, the substitute and the secretary all do their part. Returns the entries' ids.
pub fn work(substitute: Person, campus: Campus, day: Str, periods: [Int]) -> List<Int> {
  expect campus.teacher.report(day, periods).status() == 201
  ids = claim_periods(substitute, campus.teacher, day, periods)
  expect campus.secretary.confirm(ids).status() == 204
  ids
}

// Ash, or a school like it, whose teacher is away from October 5th to the 16th.
pub fn add_campus_with_leave(name: Str) -> Campus {
  campus = add_campus(name, ash_times)
  expect campus.teacher.report_leave(october(5), october(16)).status() == 201
  campus
}

// The scene gets such a school and a substitute. The rates allow two excused days.
pub fn with_leave(scene: fn(Campus, Person)) {
  with_server(() => {
    expect put_rates("2026-08-01", 100_00, 150_00, max_excused_days: 2).status() == 204
    scene(add_campus_with_leave("ash"), add_person("ann", :substitute))
  })
}

pub fn work_in_october(substitute: Person, campus: Campus, days: [Int], periods: [Int] = [1, 2]) {
  for day in days { _ = work(substitute, campus, october(day), periods) }
}

pub fn close_payroll(last_day: Str) -> Reply {
  office().post("/payrolls", json.object().put("last_day", last_day).finish())
}

pub fn read_again(closed: Reply) -> Reply {
  office().get("/payrolls/{closed.int_at("payroll.id")}")
}

// Returns the substitute, the day of the month and the dollars of each line in one of a report's
// lists.
pub fn lines_in(reply: Reply, list: Str) -> List<(Int, Int, Int)> {
  json.decode<List<PayLine>>(reply.json_at("report.{list}"))
    .map(line => { (line.substitute_id, Int(line.day.day), line.cents / 100) })
}

// Returns the entry and the reason of each unsupported period in a report.
pub fn unsupported_in(closed: Reply) -> List<(Int, Text)> {
  List.filled_by(closed.int_at("report.unsupported.size"), at => {
    (
      closed.int_at("report.unsupported.{at}.entry_id"),
      closed.text_at("report.unsupported.{at}.reason"),
    )
  })
}

pub fn confirmed_count() -> Int {
  test_db.rows("select id from entry where status = 'confirmed'").size
}

pub fn total_paid() -> List<List<Text?>> { test_db.rows("select sum(cents) from pay_line") }
