import keys
import server/scenarios
import ./district { add_person, add_school, office, rename, with_server }

with scenarios
with Keys, keys.KeyChecks = district.fake_keys()

test "only the pay office hands out tokens, and a new or revoked token ends the last one" {
  with_server(() => {
    (ann, bo) = (add_person("ann", :substitute), add_person("bo", :substitute))
    expect ann.client.get("/schools").status() == 200
    expect ann.client.post("/accounts/{bo.id}/token", "").status() == 403
    expect office().post("/accounts/{ann.id}/token", "").status() == 201
    expect ann.client.get("/schools").status() == 401
    expect office().delete("/accounts/{bo.id}/token").status() == 204
    expect bo.client.get("/schools").status() == 401
  })
}

test "revoking the first account's own token leaves ADMIN_TOKEN working" {
  with_server(() => {
    own = district.with_token("own", office().post("/accounts/1/token", "").text_at("token"))
    for client in [own, office()] { expect client.get("/payrolls").status() == 200 }
    expect office().delete("/accounts/1/token").status() == 204
    expect own.get("/payrolls").status() == 401 and office().get("/payrolls").status() == 200
  })
}

test "teachers and secretaries have a school, and nobody else does" {
  with_server(() => {
    expect add_school("Oak") == 1
    for (body, status) in [
      (`{"name":"a","role":"teacher"}`, 400),
      (`{"name":"a","role":"secretary"}`, 400),
      (`{"name":"a","role":"substitute","school_id":1}`, 400),
      (`{"name":"a","role":"teacher","school_id":2}`, 404),
      (`{"name":"a","role":"teacher","school_id":1}`, 201),
    ] {
      expect office().post("/accounts", body).status() == status
    }
  })
}

test "a substitute can look up teachers, and a secretary substitutes too" {
  with_server(() => {
    oak = add_school("Oak")
    (ann, _) = (add_person("ann", :substitute), add_person("bo", :substitute))
    (sue, _) = (add_person("sue", :secretary, oak), add_person("tom", :teacher, oak))
    expect ann.client.get("/accounts?role=teacher&school_id={oak}").text_at("items.0.name") == "tom"
    expect ann.client.get("/accounts").int_at("items.size") == 2
    expect sue.client.get("/accounts").int_at("items.size") == 4
    expect office().get("/accounts").int_at("items.size") == 5
  })
}

test "only the pay office renames an account, and only to a name that a new one could have" {
  with_server(() => {
    oak = add_school("Oak")
    (ann, bo) = (add_person("Ann Lea", :substitute), add_person("Bo Diaz", :substitute))
    (tom, sue) = (add_person("Tom Reed", :teacher, oak), add_person("Sue Fox", :secretary, oak))
    before = office().get("/accounts").body
    for caller in [ann, tom, sue] {
      for id in [caller.id, bo.id] {
        expect caller.client.put("/accounts/{id}/name", `{"name":"Eve"}`).status() == 403
      }
    }

    expect rename(99, "Eve").status() == 404
    for name in ["", "x".repeat(201), "a\0b"] { expect rename(bo.id, name).status() == 400 }

    for body in [`{"name":"Eve","role":"pay_office"}`, `{"name":null}`, `{}`] {
      expect office().put("/accounts/{bo.id}/name", body).status() == 400
    }

    expect office().get("/accounts").body == before
    for name in ["x".repeat(200), "𠮷".repeat(200)] {
      expect rename(bo.id, name).text_at("name") == name
    }
  })
}

test "an account of any role can be renamed, and nothing else changes" {
  with_server(() => {
    oak = add_school("Oak")
    people = [
      add_person("ann", :substitute),
      add_person("tom", :teacher, oak),
      add_person("sue", :secretary, oak),
      add_person("pat", :pay_office),
    ]
    for at, name in ["admin", "ann", "tom", "sue", "pat"] {
      before = office().get("/accounts").body
      reply = rename(at + 1, "Lee")
      after = office().get("/accounts")
      expect reply.status() == 200 and reply.body == after.json_at("items.{at}")
      expect after.body == before.replace(json.quote(name), `"Lee"`)
    }

    for person in people { expect person.client.get("/schools").status() == 200 }
  })
}
