import keys
import server/scenarios { Reply }
import ./district {
  add_ash, add_oak, add_person, all_day, close_payroll, october, office, with_rates, work,
  work_in_october,
}

with scenarios
with Keys, keys.KeyChecks = district.fake_keys()

// Returns each line's substitute and dollars.
fn lines_of(page: Reply) -> List<(Int, Int)> {
  List.filled_by(page.int_at("items.size"), at => {
    (page.int_at("items.{at}.line.substitute_id"), page.int_at("items.{at}.line.cents") / 100)
  })
}

test "an empty filter lists all of the lines that the caller may see" {
  with_rates(() => {
    (ash, ann, bo) = (add_ash(), add_person("ann", :substitute), add_person("bo", :substitute))
    work_in_october(ann, ash, [5])
    work_in_october(bo, ash, [6])
    expect close_payroll(october(9)).status() == 201

    path = "/pay-lines?substitute_id="
    expect lines_of(office().get(path)) == [(ann.id, 100), (bo.id, 100)]
    expect lines_of(ann.client.get(path)) == [(ann.id, 100)]
    expect lines_of(ash.secretary.client.get(path)) == []
  })
}

test "a filter can't be given twice, and a limit can't be empty" {
  with_rates(() => {
    for (query, field) in [
      ("substitute_id=4&substitute_id=5", "substitute_id"),
      ("limit=", "limit"),
    ] {
      refused = office().get("/pay-lines?{query}")
      expect refused.status() == 400 and refused.text_at("field") == field
    }
  })
}

test "only the pay office and the substitute see a pay line" {
  with_rates(() => {
    (oak, ann, bo) = (add_oak(), add_person("ann", :substitute), add_person("bo", :substitute))
    _ = work(ann, oak, "2027-02-01", all_day)
    id = close_payroll("2027-02-05").int_at("payroll.id")
    for client in [ann.client, office()] {
      expect client.get("/pay-lines").int_at("items.0.line.cents") == 100_00
    }

    for other in [bo, oak.teacher, oak.secretary] {
      expect other.client.get("/pay-lines?substitute_id={ann.id}").int_at("items.size") == 0
      expect other.client.get("/payrolls/{id}").status() == 403
      expect other.client.get("/payrolls/preview?last_day=2027-02-12").status() == 403
    }
  })
}
