// Starts the server on rows that an older build wrote.
import keys
import sql
import server/db { Schema }
import server/scenarios
import server/test_db
import ./database
import ./district { add_person, ash_times, close_payroll, office, put_schedule }
import ./main

with scenarios
with Keys, keys.KeyChecks = district.fake_keys()

// An older build is known by the migrations that it had. These end just before `count_rejections`,
// so that build also had no record of leaves, and no excuses.
const before_rejections_were_counted: [db.Step] = database.Migrations.steps[..31]

// These end just before `create_payroll_name`.
const before_payrolls_had_names: [db.Step] = database.Migrations.steps[..38]

// Tom was away for period 1 on four days, which Ann claimed. The first payroll listed all four as
// rejected, and the second paid the first two. Then the second and the third were rejected again.
const old_rows: [Sql] = [
  "insert into school (name) values ('ash')",
  "insert into bell values (1, '2026-08-01', 1, 480, 600)",
  "insert into rates values ('2026-08-01', 10000, 15000, 240, 3)",
  """
    insert into account (name, role, school_id)
    values ('tom', 'teacher', 1), ('sue', 'secretary', 1), ('ann', 'substitute', null)
    """,
  """
    insert into absence (teacher_id, school_id, day, period, reported_by)
    select 2, 1, date '2026-10-05' + n, 1, 2 from generate_series(0, 3) n
    """,
  """
    insert into entry
      (substitute_id, teacher_id, school_id, day, period, starts, ends, status, decided_by, decided_at)
    values (4, 2, 1, '2026-10-05', 1, 480, 600, 'confirmed', 3, '2026-10-12'),
      (4, 2, 1, '2026-10-06', 1, 480, 600, 'rejected', 3, '2026-10-19'),
      (4, 2, 1, '2026-10-07', 1, 480, 600, 'rejected', 3, '2026-10-19'),
      (4, 2, 1, '2026-10-08', 1, 480, 600, 'rejected', 3, '2026-10-08')
    """,
  """
    with closed as (
      insert into payroll (last_day, closed_at, closed_by) values ('2026-10-09', '2026-10-09', 1))
    insert into unsupported_period select 1, id, 4, 2, 1, day, 1, 'rejected' from entry
    """,
  """
    with closed as (
      insert into payroll (last_day, closed_at, closed_by) values ('2026-10-16', '2026-10-16', 1))
    insert into pay_line select 2, 4, day, true, 120, 1, 0, 5000, 0, 5000 from entry where id <= 2
    """,
]

fn after_upgrade(scene: fn()) {
  test_db.run(main.main, before_rejections_were_counted, inserts: old_rows, scene)
}

test "a paid entry's second rejection is listed, whether it came before the upgrade or after" {
  after_upgrade(() => {
    expect add_person("sal", :secretary, 1).reject([1]).status() == 204
    closed = close_payroll("2026-10-23")
    expect closed.int_at("report.total_cents") == -100_00
    expect closed.int_at("report.unsupported.size") == 2
    for at in 0..2 {
      expect closed.int_at("report.unsupported.{at}.entry_id") == at + 1
    }

    expect close_payroll("2026-10-30").int_at("report.unsupported.size") == 0
  })
}

test "an absence from before the upgrade grows only once it's reported again" {
  after_upgrade(() => {
    again = office().post("/absences", `{"teacher_id":2,"first_day":"2026-10-08"}`)
    expect again.int_at("absences.size") == 0
    expect put_schedule(1, "2026-08-01", ash_times).status() == 204
    expect test_db.rows("select count(*) from absence where period = 1") == [["4"]]
    expect test_db.rows("select day::text from absence where period = 2") == [["2026-10-08"]]
  })
}

test "rates from before the upgrade allow five excused days" {
  after_upgrade(() => {
    expect office().get("/rates").int_at("items.0.rates.max_excused_days") == 5
  })
}

// Each of four people is in this payroll for a different reason.
const old_payroll: [Sql] = [
  "insert into school (name) values ('ash')",
  """
    insert into account (name, role, school_id) values
      ('tom', 'teacher', 1), ('una', 'teacher', 1), ('ann', 'substitute', null), ('bo', 'substitute', null)
    """,
  """
    with closed as (insert into payroll (last_day, closed_by) values ('2026-10-09', 1)),
      paid as (insert into pay_line values (1, 4, '2026-10-05', false, 120, 1, 0, 5000, 0, 5000)),
      uncovered as (insert into uncovered_period values (1, 2, 1, '2026-10-06', 1))
    insert into unsupported_period values (1, 1, 5, 3, 1, '2026-10-07', 1, 'no_absence')
    """,
]

test "a payroll from before the upgrade has the names that it was closed with" {
  test_db.run(main.main, before_payrolls_had_names, inserts: old_payroll, () => {
    for id in 2..=5 { expect district.rename(id, "someone else").status() == 200 }

    closed = office().get("/payrolls/1")
    expect closed.text_at("report.totals.0.substitute_name") == "ann"
    expect closed.text_at("report.uncovered.0.teacher_name") == "tom"
    expect closed.text_at("report.unsupported.0.substitute_name") == "bo"
    expect closed.text_at("report.unsupported.0.teacher_name") == "una"
  })
}
