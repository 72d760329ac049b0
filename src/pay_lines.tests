import keys
import server/scenarios { Reply }
import ./district {
  add_ash, add_person, close_payroll, october, office, with_rates, work_in_october,
}

with scenarios
with Keys, keys.KeyChecks = district.fake_keys()

// Returns each line's substitute and dollars.
fn lines_of(page: Reply) -> List<(Int, Int)> {
  List.filled_by(page.int_at("items.size"), at => {
    (page.int_at("items.{at}.line.substitute_id"), page.int_at("items.{at}.line.cents") / 100)
  })
}

test "an empty filter lists all of the lines that the caller may see" {
  with_rates(() => {
    (ash, ann, bo) = (add_ash(), add_person("ann", :substitute), add_person("bo", :substitute))
    work_in_october(ann, ash, [5])
    work_in_october(bo, ash, [6])
    expect close_payroll(october(9)).status() == 201

    path = "/pay-lines?substitute_id="
    expect lines_of(office().get(path)) == [(ann.id, 100), (bo.id, 100)]
    expect lines_of(ann.client.get(path)) == [(ann.id, 100)]
    expect lines_of(ash.secretary.client.get(path)) == []
  })
}

test "a filter can't be given twice, and a limit can't be empty" {
  with_rates(() => {
    for (query, field) in [
      ("substitute_id=4&substitute_id=5", "substitute_id"),
      ("limit=", "limit"),
    ] {
      refused = office().get("/pay-lines?{query}")
      expect refused.status() == 400 and refused.text_at("field") == field
    }
  })
}
