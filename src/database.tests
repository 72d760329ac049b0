// Goes behind the handlers' backs, as a faulty route or another program would.
import error
import keys
import sql { Statement }
import server/scenarios
import server/test_db
import ./district {
  Person, add_elm, add_oak, add_person, claim_periods, close_payroll, declare_holiday, read_again,
  with_rates, with_server, work,
}

with scenarios
with Keys, keys.KeyChecks = district.fake_keys()

const friday: Str = "2027-02-12"

// Sends these in one transaction, and returns why the database refused it, if it did.
fn refusal_of(statements: [Statement]) -> Text? {
  with db.Pool = db.new_pool(), db.Db = test_db.of_scene() {
    db.transaction(tx => {
      for statement in statements { tx.execute(statement) }
    }) catch e {
      return "{e.detail()}"
    }
  }

  none
}

fn breaks(rule: Str, statements: [Statement]) -> Bool {
  refusal_of(statements) is some(why) and why.contains(rule)
}

// ## Payrolls

fn name_in_last_payroll(account_id: Int) -> Statement {
  "insert into payroll_name select max(id), {account_id}, 'someone' from payroll"
}

// A payroll of one line. Its days are in February 2027.
data Forged {
  last_day: Int,
  substitute_id: Int,
  day: Int,
  is_back_pay: Bool,
  paid_before_cents: Int,
}

fn Forged.statements(self) -> List<Statement> {
  [
    "insert into payroll (last_day, closed_by) values (make_date(2027, 2, {@last_day}::int), 1)",
    """
      insert into pay_line
      select max(id), {@substitute_id}, make_date(2027, 2, {@day}::int), {@is_back_pay}, 360, 2, 2, 15000,
        {@paid_before_cents}, {150_00 - @paid_before_cents}
      from payroll
      """,
    name_in_last_payroll(@substitute_id),
  ]
}

// Two payrolls, up to the 5th and the 12th, each pay $50 for the 1st. Returns a third that's right.
fn pay_twice(substitute: Person) -> Forged {
  oak = add_oak()
  for day in ["2027-02-01", "2027-02-03"] { _ = work(substitute, oak, day, [1]) }
  expect close_payroll("2027-02-05").int_at("report.total_cents") == 100_00
  _ = work(substitute, oak, "2027-02-01", [2, 3, 4])
  expect close_payroll("2027-02-12").int_at("report.total_cents") == 50_00
  Forged {
    last_day: 19,
    substitute_id: substitute.id,
    day: 1,
    is_back_pay: true,
    paid_before_cents: 100_00,
  }
}

test "a line has to start from what earlier payrolls paid that substitute for that date" {
  with_rates(() => {
    right = pay_twice(add_person("ann", :substitute))
    for wrong in [
      Forged { ..right, paid_before_cents: 0 },
      Forged { ..right, paid_before_cents: 50_00 },
      Forged { ..right, paid_before_cents: 100_01 },
      Forged { ..right, day: 2 },
      Forged { ..right, substitute_id: add_person("bo", :substitute).id },
    ] {
      expect breaks("lines_know_what_was_paid", wrong.statements())
    }

    expect refusal_of(right.statements()) == none
  })
}

test "a payroll follows the last one, and its back pay is for just the days that were closed" {
  with_rates(() => {
    right = Forged {
      ..pay_twice(add_person("ann", :substitute)),
      day: 19,
      is_back_pay: false,
      paid_before_cents: 0,
    }

    for (rule, wrong) in [
      ("payroll_ends_last", Forged { ..right, last_day: 11, day: 11, is_back_pay: true }),
      ("lines_fit_their_payroll", Forged { ..right, day: 20 }),
      ("lines_fit_their_payroll", Forged { ..right, day: 12 }),
      ("lines_fit_their_payroll", Forged { ..right, day: 13, is_back_pay: true }),
    ] {
      expect breaks(rule, wrong.statements())
    }

    expect refusal_of(right.statements()) == none
  })
}

test "a payroll has a name for everyone in it" {
  with_rates(() => {
    (tom, ann) = (add_oak().teacher.id, add_person("ann", :substitute).id)
    listings: List<(Statement, List<Int>)> = [
      (
        "insert into pay_line select max(id), {ann}, '2027-02-01', false, 60, 1, 0, 1, 0, 1 from payroll",
        [ann],
      ),
      (
        "insert into uncovered_period select max(id), {tom}, 1, '2027-02-01', 1 from payroll",
        [tom],
      ),
      (
        """
          insert into unsupported_period
          select max(id), 1, {ann}, {tom}, 1, '2027-02-01', 1, 'rejected' from payroll
          """,
        [ann, tom],
      ),
    ]
    for at, (listing, people) in listings {
      unnamed: List<Statement> = [
        "insert into payroll (last_day, closed_by) values (date '2027-02-05' + {at}::int, 1)",
        listing,
      ]
      for missing in people {
        others = people.filter(id => id != missing).map(name_in_last_payroll)
        expect breaks("payroll_has_its_names", unnamed + others)
      }

      expect refusal_of(unnamed + people.map(name_in_last_payroll)) == none
    }
  })
}

test "the database itself refuses any change to a closed payroll" {
  with_rates(() => {
    (oak, ann) = (add_oak(), add_person("ann", :substitute))
    expect close_payroll("2027-01-29").int_at("payroll.id") == 1  // This one has no rows.
    _ = work(ann, oak, "2027-02-01", [1])
    _ = oak.teacher.report("2027-02-01", [2])
    _ = claim_periods(ann, oak.teacher, "2027-02-01", [3])
    closed = close_payroll("2027-02-05")

    additions: List<sql.Statement> = [
      "insert into pay_line values (2, 1, '2027-02-02', false, 60, 1, 0, 1, 0, 1)",
      "insert into uncovered_period values (2, 1, 1, '2027-02-02', 1)",
      "insert into unsupported_period values (2, 99, 1, 1, 1, '2027-02-02', 1, 'rejected')",
      "insert into payroll_name values (2, 1, 'admin')",
    ]
    changes: List<sql.Statement> = [
      "update payroll set last_day = last_day - 1",
      "delete from payroll where id = 1",
      "update pay_line set minutes = 1",
      "delete from pay_line",
      "update uncovered_period set period = 6",
      "delete from uncovered_period",
      "update unsupported_period set period = 6",
      "delete from unsupported_period",
      "update payroll_name set name = 'eve'",
      "delete from payroll_name",
    ]
    with db.Pool = db.new_pool(), db.Db = test_db.of_scene() {
      for addition in additions {
        expect db.execute(addition) fails error.Error { cause: :foreign_key(_), .. }
      }

      for change in changes {
        expect db.execute(change) fails error.Error { status: 500, .. }
      }
    }

    expect read_again(closed).body == closed.body
  })
}

// ## Confirmed work

fn confirmation(entry_id: Int, by: Int?) -> Statement {
  "update entry set status = 'confirmed', decided_by = {by} where id = {entry_id}"
}

test "the database itself refuses a period paid twice, or a substitute in two places" {
  with_server(() => {
    (oak, elm) = (add_oak(), add_elm())
    (ann, bo) = (add_person("ann", :substitute), add_person("bo", :substitute))
    expect oak.secretary.confirm(claim_periods(ann, oak.teacher, friday, [3])).status() == 204
    rivals = [
      (oak.secretary, claim_periods(bo, oak.teacher, friday, [3])[0]),
      (elm.secretary, claim_periods(ann, elm.teacher, friday, [1])[0]),
    ]
    with db.Pool = db.new_pool(), db.Db = test_db.of_scene() {
      for (secretary, id) in rivals {
        expect db.execute(
          "update entry set status = 'confirmed', decided_by = {secretary.id} where id = {id}"
        ) fails error.Error { status: 409, cause: :duplicate(_), .. }
      }
    }
  })
}

test "an entry is only confirmed in the name of its school's secretary" {
  with_rates(() => {
    (oak, elm, ann) = (add_oak(), add_elm(), add_person("ann", :substitute))
    id = claim_periods(ann, oak.teacher, "2027-02-01", [1])[0]
    expect breaks("decided_by_someone", [confirmation(id, none)])
    for other in [ann, oak.teacher, elm.secretary, add_person("clerk", :pay_office)] {
      expect breaks("decided_by_its_secretary", [confirmation(id, other.id)])
    }

    expect refusal_of([confirmation(id, oak.secretary.id)]) == none
  })
}

test "confirmed work can't be moved to a weekend, nor its absence away, nor a holiday onto it" {
  with_rates(() => {
    _ = work(add_person("ann", :substitute), add_oak(), "2027-02-05", [1])
    _ = declare_holiday("2027-02-04", "2027-02-04")
    expect breaks("confirmed_on_a_weekday", ["update entry set day = day + 1"])
    expect breaks("absence_is_final", ["update absence set period = 2"])
    expect breaks("holiday_is_final", ["update holiday set last_day = last_day + 1"])
  })
}

test "an excuse can't be moved onto confirmed work" {
  with_rates(() => {
    ann = add_person("ann", :substitute)
    _ = work(ann, add_oak(), "2027-02-05", [1])
    _ = district.excuse(ann, "2027-02-04", "2027-02-04")
    expect breaks("excuse_is_final", ["update excuse set last_day = last_day + 1"])
  })
}
