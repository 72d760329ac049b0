// The names that a report shows beside its ids. A closed payroll has its own copy of them.
import format { Flat }
import json { Json }
import sql { Row }
import server/db { Tx }
import server/row_ids
import ./access { PayOffice }
import ./unmatched { Uncovered, Unsupported }

// The keys are accounts' ids.
pub type Names = Map<Int, Text>

data AccountName is Row { account_id: Int, name: Text }

pub fn current(office: PayOffice, edit tx: Tx) -> Names {
  rows =
    tx.all<AccountName>("select id as account_id, name from {access.accounts_for_office(office)}")
  Map.of(rows, each => (each.account_id, each.name))
}

pub fn of_payroll(office: PayOffice, edit tx: Tx, payroll_id: Int) -> Names {
  rows = tx.all<AccountName>(
    "select account_id, name from {access.payroll_names(office)} where payroll_id = {payroll_id}"
  )
  Map.of(rows, each => (each.account_id, each.name))
}

data PayrollName is Row { payroll_id: Int, account_id: Int, name: Text }

pub fn save(office: PayOffice, edit tx: Tx, payroll_id: Int, ids: Set<Int>, names: Names) {
  rows = ids.map(id => PayrollName { payroll_id, account_id: id, name: name_of(names, id) })
  _ = tx.insert_all(access.payroll_names(office), rows)
}

pub fn name_of(names: Names, account_id: Int) -> Text {
  names.get(account_id) else panic("everyone in a report has a name")
}

// Accounts are never deleted, so a repeated close has no need to look for these names' rows.
pub data NamedUncovered { listed: Flat<Uncovered>, teacher_name: Text }
pub NamedUncovered is Json
pub NamedUncovered is row_ids.Searchable { skip teacher_name }

pub fn NamedUncovered.new(listed: Uncovered, names: Names) -> NamedUncovered {
  NamedUncovered { listed: Flat(listed), teacher_name: name_of(names, listed.teacher_id) }
}

pub data NamedUnsupported { listed: Flat<Unsupported>, substitute_name: Text, teacher_name: Text }
pub NamedUnsupported is Json

pub NamedUnsupported is row_ids.Searchable {
  skip substitute_name
  skip teacher_name
}

pub fn NamedUnsupported.new(listed: Unsupported, names: Names) -> NamedUnsupported {
  NamedUnsupported {
    listed: Flat(listed),
    substitute_name: name_of(names, listed.substitute_id),
    teacher_name: name_of(names, listed.teacher_id),
  }
}
