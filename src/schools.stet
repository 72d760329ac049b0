// The district's schools.
import error
import json { Json }
import sql { Row }
import server/db { Tx }
import server/http { Created }
import server/row_ids { Id }
import server/verbs { Verbs }
import ./access { PayOffice, Schools }

pub fn add_routes(edit router: http.Router<Text>) { router.change("POST /schools", add_school) }

type Name = Text where 1 <= it.char_count() <= 200
data NewSchool is Json { name: Name }
data School is Json, Row { id: Id<Schools>, name: Text }

fn add_school(office: PayOffice, edit tx: Tx, new: NewSchool) -> Created<School> {
  added = tx.execute_one<School>("""
    insert into {access.schools_for_office(office)} (name) values ({new.name})
    on conflict (name) do nothing returning *
    """)
  Created(added else fail error.conflict("A school has that name.", code: "name_taken"))
}
