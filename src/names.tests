import keys
import server/scenarios { Reply }
import ./district {
  Campus, Person, add_person, add_school, ash_times, claim_periods, close_payroll, october, office,
  put_schedule, read_again, rename, with_rates, work_in_october,
}

with scenarios
with Keys, keys.KeyChecks = district.fake_keys()

// The scene gets a school whose teacher is away from October 5th to the 7th, and then Ann and Bo.
fn with_people(scene: fn(Campus, Person, Person)) {
  with_rates(() => {
    id = add_school("ash")
    expect put_schedule(id, "2026-08-01", ash_times).status() == 204
    teacher = add_person("Tom Reed", :teacher, id)
    expect teacher.report_leave(october(5), october(7)).status() == 201
    ash = Campus { id, teacher, secretary: add_person("Sue Fox", :secretary, id) }
    scene(ash, add_person("Ann Lea", :substitute), add_person("Bo Diaz", :substitute))
  })
}

fn preview(last_day: Int) -> Reply {
  office().get("/payrolls/preview?last_day={october(last_day)}")
}

data SentTotal is Json { substitute_id: Int, substitute_name: Text, cents: Int }

// Returns each total's id, name and dollars.
fn totals_at(reply: Reply, path: Str) -> List<(Int, Text, Int)> {
  json.decode_strict<List<SentTotal>>(reply.json_at(path))
    .map(total => (total.substitute_id, total.substitute_name, total.cents / 100))
}

test "a preview, its close and the closed payroll have the same names" {
  with_people((ash, ann, bo) => {
    work_in_october(ann, ash, [5, 6])
    _ = claim_periods(bo, ash.teacher, october(7), [1])
    shown = preview(9)
    expect totals_at(shown, "totals") == [(ann.id, "Ann Lea", 200)]
    expect shown.int_at("uncovered.size") == 2 and shown.int_at("unsupported.size") == 1
    for at in 0..2 {
      expect shown.text_at("uncovered.{at}.day") == october(7)
      expect shown.text_at("uncovered.{at}.teacher_name") == "Tom Reed"
    }

    expect shown.text_at("unsupported.0.reason") == "unconfirmed"
    expect shown.text_at("unsupported.0.substitute_name") == "Bo Diaz"
    expect shown.text_at("unsupported.0.teacher_name") == "Tom Reed"

    closed = close_payroll(october(9))
    expect closed.json_at("report") == shown.body and read_again(closed).body == closed.body
  })
}

test "a renamed substitute keeps her token and her run" {
  with_people((ash, ann, _) => {
    work_in_october(ann, ash, [5, 6])
    renamed = rename(ann.id, "Ann Lee")
    expect renamed.status() == 200 and renamed.int_at("id") == ann.id
    expect renamed.text_at("role") == "substitute" and renamed.text_at("name") == "Ann Lee"
    for client in [ann.client, ash.secretary.client, office()] {
      expect client.get("/accounts?role=substitute").json_at("items.0") == renamed.body
    }

    work_in_october(ann, ash, [7])
    runs = ann.client.get("/accounts/{ann.id}/runs")
    expect runs.int_at("runs.size") == 1 and runs.int_at("runs.0.worked_days") == 3
    expect totals_at(close_payroll(october(9)), "report.totals") == [(ann.id, "Ann Lee", 450)]
  })
}

test "back pay goes to the new name, and a closed payroll keeps the old one" {
  with_people((ash, ann, _) => {
    work_in_october(ann, ash, [5, 7])
    first = close_payroll(october(9))
    expect totals_at(first, "report.totals") == [(ann.id, "Ann Lea", 200)]

    expect rename(ann.id, "Ann Lee").status() == 200
    work_in_october(ann, ash, [6])
    second = close_payroll(october(12))
    expect totals_at(second, "report.totals") == [(ann.id, "Ann Lee", 250)]
    expect second.int_at("report.pay_lines.size") == 0
    for closed in [first, second] { expect read_again(closed).body == closed.body }
  })
}

test "an entry that two payrolls list has the names of each one's close" {
  with_people((ash, _, bo) => {
    _ = claim_periods(bo, ash.teacher, october(7), [1])
    first = close_payroll(october(9))
    expect rename(bo.id, "Bo Dias").status() == 200
    expect rename(ash.teacher.id, "Tom Read").status() == 200
    second = close_payroll(october(12))
    expect second.text_at("report.unsupported.0.substitute_name") == "Bo Dias"
    expect second.text_at("report.unsupported.0.teacher_name") == "Tom Read"
    for closed in [first, second] { expect read_again(closed).body == closed.body }
  })
}

test "two substitutes with one name each have a total" {
  with_people((ash, ann, bo) => {
    work_in_october(ann, ash, [5])
    work_in_october(bo, ash, [6], [1])
    expect rename(bo.id, "Ann Lea").status() == 200
    expect totals_at(preview(6), "totals") == [(ann.id, "Ann Lea", 100), (bo.id, "Ann Lea", 50)]
  })
}

test "a teacher who has left can be renamed, and stays locked out" {
  with_people((ash, _, _) => {
    expect office().delete("/accounts/{ash.teacher.id}/token").status() == 204
    expect rename(ash.teacher.id, "Tomás O'Reed").status() == 200
    shown = preview(5)
    expect shown.int_at("uncovered.size") == 2
    for at in 0..2 {
      expect shown.text_at("uncovered.{at}.teacher_name") == "Tomás O'Reed"
    }

    expect ash.teacher.client.get("/accounts").status() == 401
  })
}
