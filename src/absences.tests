import keys
import time
import server/scenarios
import server/test_db
import ./district { add_oak, add_person, declare_holiday, office, with_server }

with scenarios
with Keys, keys.KeyChecks = district.fake_keys()

test "a leave covers its school days, and a period is reported once" {
  with_server(() => {
    tom = add_oak().teacher.client
    _ = declare_holiday("2027-02-15", "2027-02-15")
    first = tom.post("/absences", `{"first_day":"2027-02-12","periods":[1,3]}`)
    expect first.int_at("absences.size") == 2 and first.int_at("absences.1.period") == 3

    leave = tom.post("/absences", `{"first_day":"2027-02-12","last_day":"2027-02-16"}`)
    expect leave.int_at("absences.size") == 4 + 6
    expect tom.get("/absences?first_day=2027-02-13").text_at("items.0.day") == "2027-02-16"
    expect tom.get("/absences?last_day=2027-02-13").int_at("items.size") == 6
  })
}

test "an absence is for periods that the school has" {
  with_server(() => {
    tom = add_oak().teacher.client
    for (body, status) in [
      (`{"first_day":"2027-02-13"}`, 409),  // a Saturday
      (`{"first_day":"2025-02-12"}`, 409),  // before the first schedule
      (`{"first_day":"2027-02-12","periods":[1,7]}`, 409),
      (`{"first_day":"2027-02-12","periods":[]}`, 400),
      (`{"first_day":"2027-02-12","last_day":"2027-02-11"}`, 400),
    ] {
      expect tom.post("/absences", body).status() == status
    }

    expect tom.get("/absences").int_at("items.size") == 0
  })
}

test "only the teacher or the pay office reports or withdraws an absence" {
  with_server(() => {
    oak = add_oak()
    (una, ann) = (add_person("una", :teacher, oak.id), add_person("ann", :substitute))
    body = json.object().put("teacher_id", oak.teacher.id).put("first_day", "2027-02-12").finish()
    for other in [una, ann, oak.secretary] {
      expect other.client.post("/absences", body).status() == 403
    }

    // The wrong role is refused before its body is read.
    expect ann.client.post("/absences", body + " ".repeat(70_000)).status() == 403

    id = office().post("/absences", body).int_at("absences.0.id")
    expect oak.secretary.client.get("/absences").int_at("items.size") == 6
    expect una.client.get("/absences").int_at("items.size") == 0
    expect ann.client.get("/absences").int_at("items.size") == 0
    expect una.client.delete("/absences/{id}").status() == 404
    expect oak.teacher.client.delete("/absences/{id}").status() == 204
  })
}

test "a teacher can't fill the years to come with absences" {
  with_server(() => {
    tom = add_oak().teacher.client
    far = tom.post("/absences", `{"first_day":"9999-01-01","last_day":"9999-12-31"}`)
    expect far.status() == 409 and far.text_at("code") == "too_far_ahead"
    expect tom.get("/absences").int_at("items.size") == 0

    // A whole year's leave can still be reported a year before it begins.
    leave = tom.post("/absences", `{"first_day":"2028-03-01","last_day":"2029-03-01"}`)
    expect leave.int_at("absences.size") == 262 * 6
  })
}

type DaysAhead = Int where 0 <= it <= 1_500
type Length = Int where 3 <= it <= 30  // Long enough to have a weekday.

test "a leave is stored exactly when it ends within two years" (ahead: DaysAhead, days: Length) {
  with_server(() => {
    teacher = add_oak().teacher
    last_day = time.date(Clock.now()).day_number() + ahead
    body = json.object()
      .put("teacher_id", teacher.id)
      .put("first_day", time.Date.from_day_number(last_day - days + 1))
      .put("last_day", time.Date.from_day_number(last_day))
    reporter = if each(true, false) { teacher.client } else { office() }
    _ = reporter.post("/absences", body.finish())
    expect test_db.rows("select id from absence").is_empty() == (ahead > 731)
  })
}
