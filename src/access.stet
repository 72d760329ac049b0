// Who is calling, and which rows they may reach. A statement takes each table from one of these
// functions, so a handler can't forget the rule.

import error
import json { Json }
import keys
import sql { Row }
import time { Date }
import server/auth
import server/db { Tx }
import server/http { SignedIn, Staff }
import server/row
import server/row_ids
import server/tables
import server/verbs
import ./conflicts { Entry }

// ## Callers

// The library knows a role by its number, and its `Staff` is the last of these.
pub type Role = substitute | teacher | secretary | pay_office
pub Role is Json
pub Role is Row

pub type PayOffice = Staff<Text>

// Anyone with an account. Teachers and secretaries have a school, and nobody else does.
pub check User { pub id: Int, pub role: Role, pub school_id: Int? }

data Identity is Row { id: Int, role: Role, school_id: Int? }

pub User is verbs.Caller<Text> {
  checks = []
  fn admit(take by: SignedIn<Text>, _: (), edit tx: Tx) -> User { user_of(edit tx, by) }
}

pub check Substitute { pub id: Int }

pub Substitute is verbs.Caller<Text> {
  checks = ["substitute"]
  fn admit(take by: SignedIn<Text>, _: (), edit tx: Tx) -> Substitute {
    user = user_of(edit tx, by)
    if user.role != :substitute { fail error.forbidden() }
    Substitute { id: user.id }
  }
}

pub check Secretary { pub id: Int, pub school_id: Int }

pub Secretary is verbs.Caller<Text> {
  checks = ["secretary"]
  fn admit(take by: SignedIn<Text>, _: (), edit tx: Tx) -> Secretary {
    user = user_of(edit tx, by)
    if user.role != :secretary { fail error.forbidden() }
    Secretary { id: user.id, school_id: user.school_id else panic("a secretary has a school") }
  }
}

// A teacher, or the pay office on behalf of one who can't report their own absence.
pub check Reporter { pub id: Int, is_office: Bool }

pub Reporter is verbs.Caller<Text> {
  checks = ["teacher or pay office"]
  fn admit(take by: SignedIn<Text>, _: (), edit tx: Tx) -> Reporter {
    user = user_of(edit tx, by)
    if user.role is not :teacher | :pay_office { fail error.forbidden() }
    Reporter { id: user.id, is_office: user.role == :pay_office }
  }
}

// Returns the teacher that a report is about, given the one that it names.
pub fn Reporter.teacher_for(self, named: Int?) -> Int {
  if @is_office { return error.check_field("teacher_id", named, "is needed") }
  if named is some(id) and id != @id { fail error.forbidden() }
  @id
}

pub fn id_of(caller_id: Str) -> Int {
  caller_id.to_int() else panic("sign_in only gives out accounts' ids")
}

fn user_of(edit tx: Tx, caller: SignedIn<Text>) -> User {
  id = id_of(caller.id)
  Identity { role, school_id, .. } = row.required(tx.find<Identity>(Accounts.rows(), id))
  User { id, role, school_id }
}

// A migration adds this account, which is in the pay office.
const admin_id: Str = "1"

// The admin's token is a setting. Every other is stored, as its hash.
pub fn sign_in(request: http.SignInRequest, admin_token: keys.Key) -> auth.SignIn<Text> {
  proof = auth.verify_key("ADMIN_TOKEN", request.bearer(), admin_token) catch e {
    return auth.key_unavailable(e)
  }

  if proof is not none {
    return auth.by_proof_lookup(proof, _ => :found(copy admin_id, Int(Role.pay_office)))
  }

  auth.by_hash(request.bearer(), hash => {
    owner = Accounts.whole().find_by_token<Identity>("token_hash", hash) else return :unknown
    :found("{owner.id}", Int(owner.role))
  })
}

// ## Accounts

pub type Accounts {}

Accounts is tables.Shared {
  name = "account"
  fixed = ["role", "school_id"]
}

pub Accounts is row_ids.Table {
  Key = Int
  fn column() -> row_ids.Column { Accounts.whole().ids_in("id") }
}

pub fn accounts_for_office(_: PayOffice) -> sql.Writable<Accounts, sql.Everyone> { Accounts.rows() }

// Everyone can look up the teachers. A secretary also needs the substitutes' names.
pub fn visible_accounts(user: User) -> sql.Rows<Accounts> {
  Accounts.rows().read_only().where(match user.role {
    :substitute | :teacher => "role = 'teacher' or id = {user.id}"
    :secretary => "role in ('teacher', 'substitute') or id = {user.id}"
    :pay_office => "true"
  })
}

pub fn school_of_teacher(edit tx: Tx, id: Int) -> Int {
  teacher = tx.find<Identity>(Accounts.rows().where("role = 'teacher'"), id)
  teacher?.school_id else fail error.not_found("There's no such teacher.")
}

pub fn check_is_substitute(edit tx: Tx, id: Int) {
  if tx.find<Identity>(Accounts.rows().where("role = 'substitute'"), id) is none {
    fail error.not_found("There's no such substitute.")
  }
}

// ## Schools

pub type Schools {}
Schools is tables.Shared { name = "school" }

pub Schools is row_ids.Table {
  Key = Int
  fn column() -> row_ids.Column { Schools.whole().ids_in("id") }
}

pub fn schools() -> sql.Rows<Schools> { Schools.rows().read_only() }
pub fn schools_for_office(_: PayOffice) -> sql.Writable<Schools, sql.Everyone> { Schools.rows() }

pub type Holidays {}
Holidays is tables.Shared { name = "holiday" }

pub fn holidays() -> sql.Rows<Holidays> { Holidays.rows().read_only() }
pub fn holidays_for_office(_: PayOffice) -> sql.Writable<Holidays, sql.Everyone> { Holidays.rows() }

pub type Bells {}
Bells is tables.Shared { name = "bell" }

pub fn bells() -> sql.Rows<Bells> { Bells.rows().read_only() }
pub fn bells_for_office(_: PayOffice) -> sql.Writable<Bells, sql.Everyone> { Bells.rows() }

// ## Absences

pub type Absences {}
Absences is tables.Shared { name = "absence" }

pub fn visible_absences(user: User) -> sql.Rows<Absences> {
  Absences.rows().read_only().where(match user.role {
    :substitute => "false"
    :teacher => "teacher_id = {user.id}"
    :secretary => "school_id = {user.school_id}"
    :pay_office => "true"
  })
}

pub fn absences_to_report(reporter: Reporter) -> sql.Writable<Absences, sql.Everyone> {
  Absences.rows().where(if reporter.is_office { "true" } else { "teacher_id = {reporter.id}" })
}

pub fn absences_for_office(_: PayOffice) -> sql.Rows<Absences> { Absences.rows().read_only() }
pub fn absences_to_grow(_: PayOffice) -> sql.Writable<Absences, sql.Everyone> { Absences.rows() }

// ## Leaves

pub type LeaveDays {}
LeaveDays is tables.Shared { name = "leave_day" }

pub fn leave_days_to_report(reporter: Reporter) -> sql.Writable<LeaveDays, sql.Everyone> {
  LeaveDays.rows().where(if reporter.is_office { "true" } else { "teacher_id = {reporter.id}" })
}

pub fn leave_days_for_office(_: PayOffice) -> sql.Rows<LeaveDays> { LeaveDays.rows().read_only() }

// ## Timesheet entries

pub type Entries {}

Entries is tables.Shared {
  name = "entry"
  fixed = ["substitute_id", "teacher_id", "day", "period"]
}

pub fn visible_entries(user: User) -> sql.Rows<Entries> {
  Entries.rows().read_only().where(match user.role {
    :substitute => "substitute_id = {user.id}"
    :teacher => "teacher_id = {user.id}"
    :secretary => "school_id = {user.school_id}"
    :pay_office => "true"
  })
}

pub fn own_entries(substitute: Substitute) -> sql.Writable<Entries, sql.Everyone> {
  Entries.rows().where("substitute_id = {substitute.id}")
}

pub fn entries_to_decide(secretary: Secretary) -> sql.Writable<Entries, sql.Everyone> {
  Entries.rows().where("school_id = {secretary.school_id}")
}

// Returns the confirmed entries that could conflict with this one. They may be another school's,
// so they aren't for showing to a secretary.
pub fn confirmed_near(edit tx: Tx, entry: Entry) -> List<Entry> {
  tx.all<Entry>("""
    select * from {Entries.rows()} where day = {entry.day} and status = 'confirmed'
      and (teacher_id = {entry.teacher_id} or substitute_id = {entry.substitute_id})
    """)
}

pub fn entries_for_office(_: PayOffice) -> sql.Rows<Entries> { Entries.rows().read_only() }
pub fn entries_to_retime(_: PayOffice) -> sql.Writable<Entries, sql.Everyone> { Entries.rows() }

pub fn is_confirmed(edit tx: Tx, teacher_id: Int, day: Date, period: Int) -> Bool {
  tx.one<Int>("""
    select id from {Entries.rows()}
    where teacher_id = {teacher_id} and day = {day} and period = {period} and status = 'confirmed'
    """)
    is not none
}

// ## Excuses

pub type Excuses {}
Excuses is tables.Shared { name = "excuse" }

pub fn visible_excuses(user: User) -> sql.Rows<Excuses> {
  Excuses.rows().read_only().where(match user.role {
    :substitute => "substitute_id = {user.id}"
    :teacher | :secretary => "false"
    :pay_office => "true"
  })
}

pub fn excuses_for_office(_: PayOffice) -> sql.Rows<Excuses> { Excuses.rows().read_only() }
pub fn excuses_to_grant(_: PayOffice) -> sql.Writable<Excuses, sql.Everyone> { Excuses.rows() }

pub fn is_excused(edit tx: Tx, substitute_id: Int, day: Date) -> Bool {
  tx.one<Int>("""
    select id from {Excuses.rows()}
    where substitute_id = {substitute_id} and first_day <= {day} and last_day >= {day} limit 1
    """)
    is not none
}

// ## One substitute's work

// Permission to read the rows that this substitute's runs are found from.
pub check Work { substitute_id: Int }

pub fn work_for_office(_: PayOffice, substitute_id: Int) -> Work { Work { substitute_id } }

pub fn visible_work(user: User, edit tx: Tx, substitute_id: Int) -> Work {
  match user.role {
    :pay_office => check_is_substitute(edit tx, substitute_id)
    :substitute if user.id == substitute_id => {}
    :substitute | :teacher | :secretary => fail error.forbidden()
  }

  Work { substitute_id }
}

pub fn Work.entries(self) -> sql.Rows<Entries> {
  Entries.rows().read_only().where("substitute_id = {@substitute_id}")
}

pub fn Work.excuses(self) -> sql.Rows<Excuses> {
  Excuses.rows().read_only().where("substitute_id = {@substitute_id}")
}

// These are every teacher's, so they're only for joining to the entries.
pub fn absences_to_match(_: Work) -> sql.Rows<Absences> { Absences.rows().read_only() }

// ## Pay

pub type RateHistory {}
RateHistory is tables.Shared { name = "rates" }

pub fn rate_history() -> sql.Rows<RateHistory> { RateHistory.rows().read_only() }

pub fn rate_history_for_office(_: PayOffice) -> sql.Writable<RateHistory, sql.Everyone> {
  RateHistory.rows()
}

pub type Payrolls {}
Payrolls is tables.Shared { name = "payroll" }

pub fn payrolls(_: PayOffice) -> sql.Writable<Payrolls, sql.Everyone> { Payrolls.rows() }

pub type PayLines {}
PayLines is tables.Shared { name = "pay_line" }

pub fn visible_pay_lines(user: User) -> sql.Rows<PayLines> {
  PayLines.rows().read_only().where(match user.role {
    :substitute => "substitute_id = {user.id}"
    :teacher | :secretary => "false"
    :pay_office => "true"
  })
}

pub fn pay_lines_for_office(_: PayOffice) -> sql.Writable<PayLines, sql.Everyone> {
  PayLines.rows()
}

pub type UncoveredPeriods {}
UncoveredPeriods is tables.Shared { name = "uncovered_period" }

pub fn uncovered_periods(_: PayOffice) -> sql.Writable<UncoveredPeriods, sql.Everyone> {
  UncoveredPeriods.rows()
}

pub type UnsupportedPeriods {}
UnsupportedPeriods is tables.Shared { name = "unsupported_period" }

pub fn unsupported_periods(_: PayOffice) -> sql.Writable<UnsupportedPeriods, sql.Everyone> {
  UnsupportedPeriods.rows()
}

pub type PayrollNames {}
PayrollNames is tables.Shared { name = "payroll_name" }

pub fn payroll_names(_: PayOffice) -> sql.Writable<PayrollNames, sql.Everyone> {
  PayrollNames.rows()
}

// ## Turns

pub type Turns {}
Turns is tables.Shared { name = "turn" }

pub fn turns_to_take(_: PayOffice) -> sql.Writable<Turns, sql.Everyone> { Turns.rows() }

// Any caller's write may have to share a turn, which locks its row, and only writable rows can be
// locked. Nothing is changed through these two: main.stet lets only those locks use them.
pub fn turns_to_share() -> sql.Writable<Turns, sql.Everyone> { Turns.rows() }
pub fn schools_to_share() -> sql.Writable<Schools, sql.Everyone> { Schools.rows() }
