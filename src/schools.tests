import keys
import server/scenarios { anonymous }
import ./district { office, with_server }

with scenarios
with Keys, keys.KeyChecks = district.fake_keys()

test "the pay office adds a school, once" {
  with_server(() => {
    expect anonymous().post("/schools", `{"name":"Oak"}`).status() == 401
    expect office().post("/schools", `{"name":"Oak"}`).text_at("name") == "Oak"
    expect office().post("/schools", `{"name":"Oak"}`).status() == 409
    expect office().post("/schools", `{"name":""}`).status() == 400
  })
}
