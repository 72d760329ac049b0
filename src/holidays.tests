import keys
import server/scenarios
import ./district { declare_holiday, add_person, add_school, office, with_server }

with scenarios
with Keys, keys.KeyChecks = district.fake_keys()

test "the pay office adds and removes holidays, and everyone sees them" {
  with_server(() => {
    ann = add_person("ann", :substitute)
    id = declare_holiday("2027-02-15", "2027-02-19").int_at("id")
    expect declare_holiday("2027-02-01", "2027-02-01", add_school("Oak")).status() == 201
    expect ann.client.get("/holidays").text_at("items.1.last_day") == "2027-02-19"
    expect ann.client.delete("/holidays/{id}").status() == 403
    expect office().delete("/holidays/{id}").status() == 204
    expect ann.client.get("/holidays").int_at("items.size") == 1
  })
}

test "a holiday runs forward, for a year at most, at a school that exists" {
  with_server(() => {
    expect declare_holiday("2027-02-15", "2027-02-14").status() == 400
    expect declare_holiday("2027-01-01", "2028-01-02").status() == 400
    expect declare_holiday("0000-01-01", "0000-01-01").status() == 400
    expect declare_holiday("2027-02-15", "2027-02-15", 9).status() == 404
    expect declare_holiday("2028-01-01", "2028-12-31").status() == 201
  })
}
