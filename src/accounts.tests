import keys
import server/scenarios
import ./district { add_person, add_school, office, with_server }

with scenarios
with Keys, keys.KeyChecks = district.fake_keys()

test "only the pay office hands out tokens, and a new or revoked token ends the last one" {
  with_server(() => {
    (ann, bo) = (add_person("ann", :substitute), add_person("bo", :substitute))
    expect ann.client.get("/schools").status() == 200
    expect ann.client.post("/accounts/{bo.id}/token", "").status() == 403
    expect office().post("/accounts/{ann.id}/token", "").status() == 201
    expect ann.client.get("/schools").status() == 401
    expect office().delete("/accounts/{bo.id}/token").status() == 204
    expect bo.client.get("/schools").status() == 401
  })
}

test "teachers and secretaries have a school, and nobody else does" {
  with_server(() => {
    expect add_school("Oak") == 1
    for (body, status) in [
      (`{"name":"a","role":"teacher"}`, 400),
      (`{"name":"a","role":"secretary"}`, 400),
      (`{"name":"a","role":"substitute","school_id":1}`, 400),
      (`{"name":"a","role":"teacher","school_id":2}`, 404),
      (`{"name":"a","role":"teacher","school_id":1}`, 201),
    ] {
      expect office().post("/accounts", body).status() == status
    }
  })
}

test "a substitute can look up teachers, and a secretary substitutes too" {
  with_server(() => {
    oak = add_school("Oak")
    (ann, _) = (add_person("ann", :substitute), add_person("bo", :substitute))
    (sue, _) = (add_person("sue", :secretary, oak), add_person("tom", :teacher, oak))
    expect ann.client.get("/accounts?role=teacher&school_id={oak}").text_at("items.0.name") == "tom"
    expect ann.client.get("/accounts").int_at("items.size") == 2
    expect sue.client.get("/accounts").int_at("items.size") == 4
    expect office().get("/accounts").int_at("items.size") == 5
  })
}
