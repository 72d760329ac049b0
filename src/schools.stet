// The district's schools.
import error
import json { Json }
import sql { Row }
import server/db { Page, Tx }
import server/http { Created }
import server/row_ids { Id }
import server/verbs { Verbs }
import ./access { PayOffice, Schools, User }
import ./inputs { Name, Paging }

pub fn add_routes(edit router: http.Router<Text>) {
  router.change("POST /schools", add_school)
  router.read("GET /schools", list_schools)
}

data NewSchool is Json { name: Name }
data School is Json, Row { id: Id<Schools>, name: Text }

fn add_school(office: PayOffice, edit tx: Tx, new: NewSchool) -> Created<School> {
  added = tx.execute_one<School>("""
    insert into {access.schools_for_office(office)} (name) values ({new.name})
    on conflict (name) do nothing returning *
    """)
  Created(added else fail error.conflict("A school has that name.", code: "name_taken"))
}

pub fn list_schools(_: User, paging: Paging) -> Page<School> {
  db.page<School>(access.schools(), "id", paging.page())
}

pub fn check_exists(edit tx: Tx, id: Int) {
  if tx.find<School>(access.schools(), id) is none {
    fail error.not_found("There's no such school.")
  }
}
