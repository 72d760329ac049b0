import keys
import server/scenarios { Reply }
import ./district {
  Campus, Person, add_person, add_school, ash_times, claim_periods, close_payroll, october, office,
  put_schedule, with_rates, work_in_october,
}

with scenarios
with Keys, keys.KeyChecks = district.fake_keys()

// The scene gets a school whose teacher is away from October 5th to the 7th, and then Ann and Bo.
fn with_people(scene: fn(Campus, Person, Person)) {
  with_rates(() => {
    id = add_school("ash")
    expect put_schedule(id, "2026-08-01", ash_times).status() == 204
    teacher = add_person("Tom Reed", :teacher, id)
    expect teacher.report_leave(october(5), october(7)).status() == 201
    ash = Campus { id, teacher, secretary: add_person("Sue Fox", :secretary, id) }
    scene(ash, add_person("Ann Lea", :substitute), add_person("Bo Diaz", :substitute))
  })
}

fn preview(last_day: Int) -> Reply {
  office().get("/payrolls/preview?last_day={october(last_day)}")
}

fn read_again(closed: Reply) -> Reply { office().get("/payrolls/{closed.int_at("payroll.id")}") }

data SentTotal is Json { substitute_id: Int, substitute_name: Text, cents: Int }

// Returns each total's id, name and dollars.
fn totals_at(reply: Reply, path: Str) -> List<(Int, Text, Int)> {
  json.decode_strict<List<SentTotal>>(reply.json_at(path))
    .map(total => (total.substitute_id, total.substitute_name, total.cents / 100))
}

test "a preview, its close and the closed payroll have the same names" {
  with_people((ash, ann, bo) => {
    work_in_october(ann, ash, [5, 6])
    _ = claim_periods(bo, ash.teacher, october(7), [1])
    shown = preview(9)
    expect totals_at(shown, "totals") == [(ann.id, "Ann Lea", 200)]
    expect shown.int_at("uncovered.size") == 2 and shown.int_at("unsupported.size") == 1
    for at in 0..2 {
      expect shown.text_at("uncovered.{at}.day") == october(7)
      expect shown.text_at("uncovered.{at}.teacher_name") == "Tom Reed"
    }

    expect shown.text_at("unsupported.0.reason") == "unconfirmed"
    expect shown.text_at("unsupported.0.substitute_name") == "Bo Diaz"
    expect shown.text_at("unsupported.0.teacher_name") == "Tom Reed"

    closed = close_payroll(october(9))
    expect closed.json_at("report") == shown.body and read_again(closed).body == closed.body
  })
}
