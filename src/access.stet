// Who is calling, and which rows they may reach. A statement takes each table from one of these
// functions, so a handler can't forget the rule.

import json { Json }
import keys
import sql { Row }
import server/auth
import server/http { Staff }
import server/row_ids
import server/tables

// ## Callers

// The library knows a role by its number, and its `Staff` is the last of these.
pub type Role = substitute | teacher | secretary | pay_office
pub Role is Json
pub Role is Row

pub type PayOffice = Staff<Text>

const admin_id: Str = "1"

// The admin's token is a setting.
pub fn sign_in(request: http.SignInRequest, admin_token: keys.Key) -> auth.SignIn<Text> {
  proof = auth.verify_key("ADMIN_TOKEN", request.bearer(), admin_token) catch e {
    return auth.key_unavailable(e)
  }

  auth.by_proof_lookup(proof, _ => :found(copy admin_id, Int(Role.pay_office)))
}

// ## Schools

pub type Schools {}
Schools is tables.Shared { name = "school" }

pub Schools is row_ids.Table {
  Key = Int
  fn column() -> row_ids.Column { Schools.whole().ids_in("id") }
}

pub fn schools_for_office(_: PayOffice) -> sql.Writable<Schools, sql.Everyone> { Schools.rows() }
