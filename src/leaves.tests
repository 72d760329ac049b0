// A leave gains the days and the periods that are added inside it.
import json { Json }
import keys
import time { Date }
import server/scenarios { Reply }
import server/test_db
import ./district {
  Campus, Person, add_ash, add_person, ash_times, claim_periods, close_payroll, declare_holiday,
  october, office, put_schedule, read_again, remove_holiday, with_rates, with_server,
}

with scenarios
with Keys, keys.KeyChecks = district.fake_keys()

fn holiday_on(day: Int, school_id: Int? = none) -> Int {
  declare_holiday(october(day), october(day), school_id).int_at("id")
}

fn add_third_period(campus: Campus, day: Int) {
  expect put_schedule(campus.id, october(day), ash_times + [("13:00", "14:00")]).status() == 204
}

fn cover(substitute: Person, campus: Campus, day: Int, periods: [Int]) {
  ids = claim_periods(substitute, campus.teacher, october(day), periods)
  expect campus.secretary.confirm(ids).status() == 204
}

data Listed is Json { teacher_id: Int, day: Date, period: Int }

// Returns the day of the month and the number of each period in one of a reply's lists.
fn periods_in(reply: Reply, list: Str) -> List<(Int, Int)> {
  json.decode<List<Listed>>(reply.json_at(list)).map(each => (Int(each.day.day), each.period))
}

fn absences_of(teacher: Person) -> List<(Int, Int)> {
  periods_in(teacher.client.get("/absences"), "items")
}

test "a leave gains a day whose holiday is removed" {
  with_rates(() => {
    (ash, ann, holiday) = (add_ash(), add_person("ann", :substitute), holiday_on(7))
    expect ash.teacher.report_leave(october(5), october(8)).int_at("absences.size") == 6
    expect remove_holiday(holiday).status() == 204
    expect absences_of(ash.teacher).size == 8

    for day in 5..=8 { cover(ann, ash, day, [1, 2]) }
    closed = close_payroll(october(9))
    expect closed.int_at("report.total_cents") == 600_00
    expect closed.int_at("report.uncovered.size") == 0
    expect closed.int_at("report.unsupported.size") == 0
  })
}

test "a leave gains a day that's closed, and the closed payrolls don't change" {
  with_rates(() => {
    (ash, ann, holiday) = (add_ash(), add_person("ann", :substitute), holiday_on(7))
    _ = ash.teacher.report_leave(october(6), october(8))
    for day in [6, 8] { cover(ann, ash, day, [1, 2]) }
    first = close_payroll(october(9))
    expect first.int_at("report.total_cents") == 200_00

    _ = remove_holiday(holiday)
    second = close_payroll(october(12))
    expect second.int_at("report.total_cents") == 0
    expect periods_in(second, "report.uncovered") == [(7, 1), (7, 2)]

    cover(ann, ash, 7, [1, 2])
    third = close_payroll(october(13))
    expect third.int_at("report.back_pay.size") == 3
    expect [0, 1, 2].map(at => third.int_at("report.back_pay.{at}.cents")) == [50_00, 150_00, 50_00]
    for closed in [first, second] { expect read_again(closed).body == closed.body }
  })
}

test "a leave gains a schedule's new period, unless it named its periods" {
  with_rates(() => {
    (ash, ann) = (add_ash(), add_person("ann", :substitute))
    una = add_person("una", :teacher, ash.id)
    _ = ash.teacher.report_leave(october(5), october(5))
    _ = una.report(october(5), [1, 2])
    times = [("08:00", "09:00"), ("09:00", "10:00"), ("10:15", "12:15")]
    expect put_schedule(ash.id, october(5), times).status() == 204

    cover(ann, ash, 5, [1, 2, 3])
    closed = close_payroll(october(9))
    expect closed.int_at("report.total_cents") == 100_00
    expect closed.int_at("report.unsupported.size") == 0
    uncovered = json.decode<List<Listed>>(closed.json_at("report.uncovered"))
    expect uncovered.map(each => (each.teacher_id, each.period)) == [(una.id, 1), (una.id, 2)]
  })
}

test "a date with a withdrawal gains nothing until it's reported again" {
  with_server(() => {
    ash = add_ash()
    leave = ash.teacher.report_leave(october(5), october(7))
    expect ash.teacher.client.delete("/absences/{leave.int_at("absences.3.id")}").status() == 204
    add_third_period(ash, 5)
    expected = [(5, 1), (5, 2), (5, 3), (6, 1), (7, 1), (7, 2), (7, 3)]
    expect absences_of(ash.teacher) == expected

    expect remove_holiday(holiday_on(6)).status() == 204
    expect absences_of(ash.teacher) == expected
    again = ash.teacher.report_leave(october(6), october(6))
    expect periods_in(again, "absences") == [(6, 2), (6, 3)]
  })
}

test "a day is gained only when its last holiday is removed" {
  with_server(() => {
    ash = add_ash()
    var holidays = [holiday_on(7), holiday_on(7, ash.id)]
    if each(true, false) { holidays.reverse() }
    _ = ash.teacher.report_leave(october(6), october(8), [2])
    _ = remove_holiday(holidays[0])
    expect absences_of(ash.teacher) == [(6, 2), (8, 2)]
    _ = remove_holiday(holidays[1])
    expect absences_of(ash.teacher) == [(6, 2), (7, 2), (8, 2)]
  })
}

test "a named period that the day's schedule lacks is skipped until a schedule has it" {
  with_server(() => {
    (ash, holiday) = (add_ash(), holiday_on(7))
    add_third_period(ash, 8)
    expect ash.teacher.report_leave(october(7), october(8), [1, 3]).status() == 201
    expect remove_holiday(holiday).status() == 204
    expect absences_of(ash.teacher) == [(7, 1), (8, 1), (8, 3)]
    add_third_period(ash, 7)
    expect absences_of(ash.teacher) == [(7, 1), (7, 3), (8, 1), (8, 3)]
  })
}

// Wednesday the 7th has period 1 alone.
fn add_ash_with_short_day() -> Campus {
  ash = add_ash()
  expect put_schedule(ash.id, october(7), ash_times[..1]).status() == 204
  expect put_schedule(ash.id, october(8), ash_times).status() == 204
  ash
}

test "a leave skips a short day, and gains it when its period is back" {
  with_rates(() => {
    (ash, ann) = (add_ash_with_short_day(), add_person("ann", :substitute))
    leave = ash.teacher.report_leave(october(5), october(8), [2])
    expect leave.status() == 201 and periods_in(leave, "absences") == [(5, 2), (6, 2), (8, 2)]

    for day in [5, 6, 8] { cover(ann, ash, day, [2]) }
    first = close_payroll(october(9))
    expect first.int_at("report.total_cents") == 150_00
    expect first.int_at("report.uncovered.size") == 0
    expect first.int_at("report.unsupported.size") == 0

    expect put_schedule(ash.id, october(7), ash_times).status() == 204
    expect absences_of(ash.teacher) == [(5, 2), (6, 2), (7, 2), (8, 2)]
    cover(ann, ash, 7, [2])
    expect district.lines_in(close_payroll(october(12)), "back_pay")
      == [(ann.id, 5, 25), (ann.id, 6, 25), (ann.id, 7, 75), (ann.id, 8, 25)]
  })
}

test "a short day with nothing to cover breaks a run, until it's excused" {
  with_rates(() => {
    (ash, ann) = (add_ash_with_short_day(), add_person("ann", :substitute))
    _ = ash.teacher.report_leave(october(5), october(8), [2])
    for day in [5, 6, 8] { cover(ann, ash, day, [2]) }
    expect close_payroll(october(9)).int_at("report.total_cents") == 150_00

    expect district.excuse(ann, october(7), october(7)).status() == 201
    closed = close_payroll(october(12))
    expect district.lines_in(closed, "back_pay") == [5, 6, 8].map(day => (ann.id, day, 25))
    expect closed.int_at("report.uncovered.size") == 0
  })
}

test "a period that's held on none of a report's days is refused, and nothing is kept" {
  with_server(() => {
    (ash, ann) = (add_ash_with_short_day(), add_person("ann", :substitute))
    for reply in [
      ash.teacher.report(october(7), [2]),
      ash.teacher.report_leave(october(5), october(8), [2, 9]),
      district.hand_in(ann, ash.teacher, october(7), [2]),
    ] {
      expect reply.status() == 409 and reply.text_at("code") == "no_such_period"
    }

    // A school day with no schedule at all isn't skipped.
    early = ash.teacher.report_leave("2026-07-31", "2026-08-03", [2])
    expect early.text_at("code") == "no_schedule"

    expect absences_of(ash.teacher) == []
    expect put_schedule(ash.id, october(7), ash_times).status() == 204
    expect absences_of(ash.teacher) == []
  })
}

test "a day from before the first schedule is gained once it has one" {
  with_server(() => {
    (ash, summer) = (add_ash(), declare_holiday("2026-07-01", "2026-07-31").int_at("id"))
    expect ash.teacher.report_leave("2026-07-31", "2026-08-03").status() == 201
    expect remove_holiday(summer).status() == 204
    expect absences_of(ash.teacher) == [(3, 1), (3, 2)]
    expect put_schedule(ash.id, "2026-07-01", ash_times[..1]).status() == 204
    expect absences_of(ash.teacher) == [(31, 1), (3, 1), (3, 2)]
  })
}

test "a date's reports add up, and a withdrawal ends them whoever made them" {
  with_server(() => {
    (ash, holiday) = (add_ash(), holiday_on(7))
    for period in [1, 2] {
      _ = ash.teacher.report_leave(october(6), october(7), [period])
    }

    _ = remove_holiday(holiday)
    expect absences_of(ash.teacher) == [(6, 1), (6, 2), (7, 1), (7, 2)]

    whole_day = json.object().put("teacher_id", ash.teacher.id).put("first_day", october(7))
    expect office().post("/absences", whole_day.finish()).status() == 201
    gained = ash.teacher.client.get("/absences").int_at("items.3.id")
    expect ash.teacher.client.delete("/absences/{gained}").status() == 204
    add_third_period(ash, 6)
    expect absences_of(ash.teacher) == [(6, 1), (6, 2), (7, 1)]
  })
}

test "repeating a period or a report stores nothing more" {
  with_server(() => {
    teacher = add_ash().teacher
    for _ in 0..2 {
      expect teacher.report(october(5), List.filled(1_000, 2)).status() == 201
      expect test_db.rows("select cardinality(periods) from leave_day") == [["1"]]
    }
  })
}

// ## Any changes to the calendar, with no model

type Day = Int where 8 <= it <= 12  // From Thursday to Monday.
type PeriodCount = Int where 1 <= it <= 3
type Change = add_holiday(Day, Bool) | remove_oldest_holiday | set_schedule(Day, PeriodCount)
type Changes = List<Change> where it.size <= 12

// `holidays` has the ids of those that are still listed.
fn make_changes(campus: Campus, edit holidays: List<Int>, changes: [Change]) {
  times = ash_times + [("13:00", "14:00")]
  for change in changes {
    match change {
      :add_holiday(day, is_own) =>
        holidays.push(holiday_on(day, if is_own { campus.id } else { none }))
      :remove_oldest_holiday => if not holidays.is_empty() {
        expect remove_holiday(holidays.remove(0)).status() == 204
      }
      :set_schedule(day, count) => {
        expect put_schedule(campus.id, october(day), times[..count]).status() == 204
      }
    }
  }
}

test "reporting before the calendar changes is as good as after" (before: Changes, after: Changes) {
  set_time_limit(5m)
  with_server(() => {
    ash = add_ash()
    var holidays: List<Int> = [holiday_on(9)]
    periods: List<Int> = if each(true, false) { [] } else { [1] }
    make_changes(ash, edit holidays, before)
    expect ash.teacher.report_leave(october(7), october(13), periods).status() == 201
    make_changes(ash, edit holidays, after)
    expect periods_in(ash.teacher.report_leave(october(7), october(13), periods), "absences") == []
  })
}

test "a report that names periods has those of a whole leave, if it has each" (changes: Changes) {
  set_time_limit(5m)
  with_server(() => {
    ash = add_ash()
    var holidays = List<Int>()
    make_changes(ash, edit holidays, changes)
    held = periods_in(ash.teacher.report_leave(october(7), october(13)), "absences")

    choices: List<List<Int>> = [[1], [2], [3], [1, 2], [3, 1], [2, 3], [1, 2, 3], [2, 4]]
    for named in choices {
      teacher = add_person("una", :teacher, ash.id)
      reply = teacher.report_leave(october(7), october(13), named)
      if named.all(period => held.any(each => each.1 == period)) {
        expect reply.status() == 201
        expect periods_in(reply, "absences") == held.filter(each => named.has(each.1))
      } else {
        expect reply.text_at("code") == "no_such_period" and absences_of(teacher) == []
      }
    }
  })
}

test "no change to the calendar brings back a withdrawn period" (changes: Changes, pick: u8) {
  set_time_limit(5m)
  with_server(() => {
    ash = add_ash()
    var holidays: List<Int> = [holiday_on(9)]
    _ = ash.teacher.report_leave(october(8), october(12))
    _ = ash.teacher.report_leave(october(8), october(12), [1, 2])
    make_changes(ash, edit holidays, [:remove_oldest_holiday])

    // Some of these were reported, and some were gained.
    listed = ash.teacher.client.get("/absences")
    at = pick % listed.int_at("items.size")
    expect ash.teacher.client.delete("/absences/{listed.int_at("items.{at}.id")}").status() == 204
    make_changes(ash, edit holidays, changes)
    expect not absences_of(ash.teacher).has(periods_in(listed, "items")[at])
  })
}
