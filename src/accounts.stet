// The pay office adds accounts, corrects their names, and hands out their tokens.
import error
import json { Json }
import sql { Row }
import server/auth
import server/db { Page, Tx }
import server/http { Created }
import server/row
import server/row_ids { Id }
import server/verbs { Verbs }
import ./access { Accounts, PayOffice, Role, User }
import ./inputs { Name, Paging }
import ./schools

pub fn add_routes(edit router: http.Router<Text>) {
  router.change("POST /accounts", add_account)
  router.read("GET /accounts", list_accounts)
  router.change("PUT /accounts/:id/name", correct_name)

  // A token is never stored, so a retry can't be sent the same one. It gets a new one.
  router.change("POST /accounts/:id/token", replace_token, key: :ignored)
  router.change("DELETE /accounts/:id/token", revoke_token)
}

data NewAccount is Json { name: Name, role: Role, school_id: Int? = none }
data Account is Json, Row { id: Id<Accounts>, name: Text, role: Role, school_id: Int? }

fn add_account(office: PayOffice, edit tx: Tx, new: NewAccount) -> Created<Account> {
  if (new.school_id is not none) != (new.role is :teacher | :secretary) {
    fail error.bad_request("Teachers and secretaries have a school_id, and nobody else does.")
  }

  if new.school_id is some(school_id) { schools.check_exists(edit tx, school_id) }
  Created(row.required(tx.execute_one<Account>("""
    insert into {access.accounts_for_office(office)} (name, role, school_id)
    values ({new.name}, {new.role}, {new.school_id}) returning id, name, role, school_id
    """)))
}

pub data Filter is http.Query { role: Role? = none, school_id: Int? = none }

pub fn list_accounts(user: User, filter: Filter, paging: Paging) -> Page<Account> {
  var rows = access.visible_accounts(user)
  if filter.role is some(role) { rows = rows.where("role = {role}") }
  if filter.school_id is some(school_id) { rows = rows.where("school_id = {school_id}") }
  db.page<Account>(rows, "id", paging.page())
}

data NewName is Json { name: Name }

fn correct_name(office: PayOffice, edit tx: Tx, id: Int, new: NewName) -> Account {
  error.found(tx.execute_one<Account>("""
    update {access.accounts_for_office(office)} set name = {new.name} where id = {id}
    returning id, name, role, school_id
    """))
}

// The account's last token stops working.
fn replace_token(office: PayOffice, edit tx: Tx, id: Int) -> http.Response {
  token = auth.new_token()
  accounts = access.accounts_for_office(office)
  tx.must_change("update {accounts} set token_hash = {token.hash} where id = {id}")
  http.json_with_token(201, "token", token)
}

// For someone who has left. Their records stay, and they're still paid what they're owed.
fn revoke_token(office: PayOffice, edit tx: Tx, id: Int) {
  accounts = access.accounts_for_office(office)
  tx.must_change("update {accounts} set token_hash = null where id = {id}")
}
