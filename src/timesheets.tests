import keys
import server/db
import server/scenarios
import server/test_db
import ./district { add_oak, add_person, declare_holiday, hand_in, with_server }

with scenarios
with Keys, keys.KeyChecks = district.fake_keys()

test "a substitute claims a period once, and can withdraw it" {
  with_server(() => {
    (oak, ann, bo) = (add_oak(), add_person("ann", :substitute), add_person("bo", :substitute))
    id = hand_in(ann, oak.teacher, "2027-02-12", [1, 2, 2]).int_at("entries.0.id")
    expect hand_in(ann, oak.teacher, "2027-02-12", [2, 3]).int_at("entries.size") == 1
    expect ann.client.get("/entries?status=pending").int_at("items.size") == 3
    expect oak.secretary.client.get("/entries").int_at("items.size") == 3
    expect oak.teacher.client.get("/entries").int_at("items.size") == 3
    expect bo.client.get("/entries").int_at("items.size") == 0

    expect bo.client.delete("/entries/{id}").status() == 404
    expect ann.client.delete("/entries/{id}").status() == 204
    expect ann.client.get("/entries").int_at("items.size") == 2
  })
}

test "a timesheet is a substitute's, for a teacher's periods on a school day that has come" {
  with_server(() => {
    (oak, ann) = (add_oak(), add_person("ann", :substitute))
    _ = declare_holiday("2027-02-15", "2027-02-15", oak.id)
    expect hand_in(oak.secretary, oak.teacher, "2027-02-12", [1]).status() == 403
    expect hand_in(ann, oak.secretary, "2027-02-12", [1]).status() == 404
    expect hand_in(ann, oak.teacher, "2027-02-12", [7]).text_at("code") == "no_such_period"
    expect hand_in(ann, oak.teacher, "2027-02-15", [1]).text_at("code") == "no_school"
    expect hand_in(ann, oak.teacher, "2027-03-02", [1]).text_at("code") == "future_day"
    expect hand_in(ann, oak.teacher, "2027-03-01", [1]).status() == 201
  })
}

test "a substitute can have 5,000 entries pending" {
  with_server(() => {
    (oak, ann) = (add_oak(), add_person("ann", :substitute))
    with db.Pool = db.new_pool(), db.Db = test_db.of_scene() {
      _ = db.execute("""
        insert into entry (substitute_id, teacher_id, school_id, day, period, starts, ends)
        select {ann.id}, {oak.teacher.id}, {oak.id}, date '2001-01-01' + n, 1, 480, 540
        from generate_series(1, 4999) n
        """)
    }

    expect hand_in(ann, oak.teacher, "2027-02-12", [1, 2]).text_at("code") == "over_quota"
    expect hand_in(ann, oak.teacher, "2027-02-12", [1]).int_at("entries.size") == 1
  })
}
