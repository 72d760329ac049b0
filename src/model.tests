// A slow, plain district, written from NOTES.md. It shares no code with the service, which
// histories.tests compares with it. Day 1 is Monday 2027-02-01.
import json { Json }
import time { Date }

// The ids are those that the test's set-up gets.
pub table School | id: Int {
  oak            | 1
  elm            | 2
}

pub table Teacher | id: Int | school: School {
  tom             | 2       | :oak
  eve             | 4       | :elm
  una             | 6       | :oak
}

pub table Substitute | id: Int {
  ann                | 7
  bo                 | 8
}

// Each period's number, and the minutes when it starts and ends.
pub table Timetable | bells: [(Int, Int, Int)] {
  early             | [(1, 480, 540), (2, 540, 600), (3, 600, 660)]
  late              | [(1, 570, 660), (2, 660, 750), (3, 840, 930)]
  short             | [(1, 510, 555), (2, 555, 690)]
  rotated           | [(3, 450, 480), (2, 480, 570), (1, 570, 630)]
}

pub table Tariff | daily: Int | long_term: Int | full_day: Int | run_length: Int
    | max_excused: Int {
  usual       | 100_00 | 150_00 | 180 | 3 | 2
  raised      | 110_01 | 170_00 | 120 | 2 | 3
  strict      | 90_00  | 130_01 | 240 | 4 | 1
  unforgiving | 100_00 | 150_00 | 180 | 3 | 0
}

pub data Slot { day: Int, teacher: Teacher, period: Int }
pub data Claim { slot: Slot, substitute: Substitute }
pub data Holiday { school: School?, first_day: Int, last_day: Int }
pub data Excuse { substitute: Substitute, first_day: Int, last_day: Int }
pub type Status = pending | confirmed | rejected

// A report. With no periods, it's for all of them.
pub data Leave { teacher: Teacher, days: List<Int>, periods: List<Int> }

pub data Model {
  names: Map<Int, Text> = Map.of_pairs([
    (Teacher.tom.id, "oak-teacher"),
    (Teacher.eve.id, "elm-teacher"),
    (Teacher.una.id, "una"),
    (Substitute.ann.id, "ann"),
    (Substitute.bo.id, "bo"),
  ]),
  leaves: List<Leave> = [],  // Each loses a day when anything of the teacher's is withdrawn on it.
  absences: List<Slot> = [],
  entries: Map<Claim, Status> = Map(),
  holidays: List<Holiday> = [],
  excuses: List<Excuse> = [],
  schedules: Map<(School, Int), Timetable> =
    Map.of_pairs([((School.oak, 1), Timetable.early), ((School.elm, 1), Timetable.late)]),
  tariffs: Map<Int, Tariff> = Map.of_pairs([(1, Tariff.usual)]),
  closed_through: Int = 2,
  lines: List<Line> = [],
  listed_uncovered: List<Slot> = [],
  listed_rejected: List<Claim> = [],  // And not confirmed since.
}

pub fn date(day: Int) -> Text { Date.from_day_number(20_849 + day).text() }

expect date(1) == "2027-02-01"

// ## What's in force

pub fn Model.name_of(self, id: Int) -> Text { @names.get(id) else panic("everyone has a name") }

fn Model.is_open(self, school: School, day: Int) -> Bool {
  (day - 1) % 7 < 5
    and not @holidays.any(
      each => (each.school else school) == school and each.first_day <= day <= each.last_day
    )
}

fn Model.tariff(self, day: Int) -> Tariff { @tariffs.get(day) else @tariff(day - 1) }

fn Model.timetable(self, school: School, day: Int) -> Timetable {
  @schedules.get((school, day)) else @timetable(school, day - 1)
}

// Returns each minute of the period, or none of them if the school has no such period that day.
fn Model.minutes(self, slot: Slot) -> List<Int> {
  bells = @timetable(slot.teacher.school, slot.day).bells
  (_, starts, ends) = bells.first_where(bell => bell.0 == slot.period) else return []
  List.filled_by(ends - starts, at => starts + at)
}

fn Model.is_taught(self, slot: Slot) -> Bool {
  @is_open(slot.teacher.school, slot.day) and not @minutes(slot).is_empty()
}

fn Model.confirmed(self) -> List<Claim> {
  @entries.keys().filter(each => @entries.get(each) == :confirmed)
}

fn Model.is_covered(self, slot: Slot) -> Bool { @confirmed().any(each => each.slot == slot) }

fn Model.is_elsewhere(self, entry: Claim) -> Bool {
  @confirmed().any(
    other => other != entry
      and other.substitute == entry.substitute
      and other.slot.day == entry.slot.day
      and Set.of(@minutes(other.slot)).has_any(Set.of(@minutes(entry.slot)))
  )
}

fn Excuse.covers(self, substitute: Substitute, day: Int) -> Bool {
  @substitute == substitute and @first_day <= day <= @last_day
}

fn Model.is_excused(self, substitute: Substitute, day: Int) -> Bool {
  @excuses.any(each => each.covers(substitute, day))
}

// ## Requests
// Those that can be refused return whether they were accepted.

// Every period of a leave that's taught is absent.
fn Model.mark_absences(edit self) {
  for leave in copy @leaves {
    for day in leave.days {
      for period in 0..=30 {
        slot = Slot { day, teacher: leave.teacher, period }
        if (leave.periods.is_empty() or leave.periods.has(period)) and @is_taught(slot) {
          @absences.push_unique(slot)
        }
      }
    }
  }
}

pub fn Model.report(edit self, leave: Leave) -> Bool {
  teacher = leave.teacher
  school_days = leave.days.filter(day => @is_open(teacher.school, day))
  if school_days.is_empty() { return false }
  for period in leave.periods {
    if not school_days.any(day => @is_taught(Slot { day, teacher, period })) { return false }
  }

  @leaves.push(leave)
  @mark_absences()
  true
}

pub fn Model.hand_in(edit self, claims: [Claim]) -> Bool {
  if not claims.all(each => @is_taught(each.slot)) { return false }
  for each in claims { @entries[each] = @entries.get(each) else :pending }
  true
}

pub fn Model.confirm(edit self, claims: [Claim]) -> Bool {
  var next = copy self
  for each in claims.filter(each => @entries.get(each) != :confirmed) {
    if not next.is_taught(each.slot) or next.is_covered(each.slot) or next.is_elsewhere(each) {
      return false
    }

    if @is_excused(each.substitute, each.slot.day) { return false }
    next.entries[each] = :confirmed
    next.listed_rejected.retain(listed => listed != each)
  }

  self = next
  true
}

pub fn Model.reject(edit self, entry: Claim) { @entries[entry] = :rejected }

pub fn Model.withdraw_entry(edit self, entry: Claim) -> Bool {
  if @entries.get(entry) != :pending { return false }
  @entries.retain((each, _) => each != entry)
  true
}

pub fn Model.withdraw_absence(edit self, slot: Slot) -> Bool {
  if @is_covered(slot) { return false }
  @absences.retain(each => each != slot)
  for edit leave in @leaves {
    if leave.teacher == slot.teacher { leave.days.retain(day => day != slot.day) }
  }

  true
}

// Only confirmed work can stand in the way of a correction to when school was held.
fn Model.correct_to(edit self, take next: Model) -> Bool {
  if not @confirmed().all(each => next.is_taught(each.slot) and not next.is_elsewhere(each)) {
    return false
  }

  self = next
  @mark_absences()
  true
}

pub fn Model.add_holiday(edit self, holiday: Holiday) -> Bool {
  @correct_to(Model { ..copy self, holidays: @holidays + [holiday] })
}

pub fn Model.remove_holiday(edit self, at: Int) {
  @holidays.remove(at)
  @mark_absences()
}

pub fn Model.set_schedule(edit self, school: School, day: Int, timetable: Timetable) -> Bool {
  var next = copy self
  next.schedules[(school, day)] = timetable
  @correct_to(next)
}

pub fn Model.add_excuse(edit self, excuse: Excuse) -> Bool {
  if @confirmed().any(each => excuse.covers(each.substitute, each.slot.day)) { return false }
  @excuses.push(excuse)
  true
}

// ## Runs

pub data Run {
  teacher: Teacher,
  worked: List<Int> = [],
  excused_days: Int = 0,
  long_term_on: Int? = none,
  broken_on: Int? = none,
}

// Goes through the school days one at a time, up to `last_day`.
pub fn Model.runs(self, substitute: Substitute, teacher: Teacher, last_day: Int) -> List<Run> {
  var runs = List<Run>(), run = Run { teacher }, missed = 0
  for day in 1..=last_day {
    if not @is_open(teacher.school, day) { continue }
    if @payable(substitute, day).any(slot => slot.teacher == teacher) {
      run.worked.push(day)
      run.excused_days += replace(edit missed, 0)
      if run.worked.size >= @tariff(day).run_length { run.long_term_on = run.long_term_on else day }
    } else if not run.worked.is_empty() {
      missed += 1
      if not @is_excused(substitute, day) or missed > @tariff(day).max_excused {
        run.broken_on = day
        runs.push(replace(edit run, Run { teacher }))
        missed = 0
      }
    }
  }

  if not run.worked.is_empty() { runs.push(run) }
  runs
}

// ## Pay

pub data Line {
  substitute_id: Int,
  day: Text,
  is_back_pay: Bool,
  minutes: Int,
  half_days: Int,
  long_term_half_days: Int,
  earned_cents: Int,
  paid_before_cents: Int,
  cents: Int,
}

pub Line is Json

fn Model.payable(self, substitute: Substitute, day: Int) -> List<Slot> {
  @absences.filter(
    slot => slot.day == day and @entries.get(Claim { slot, substitute }) == :confirmed
  )
}

fn Model.is_long_term(self, substitute: Substitute, slot: Slot, last_day: Int) -> Bool {
  @runs(substitute, slot.teacher, last_day)
    .any(run => run.worked.has(slot.day) and run.long_term_on is not none)
}

fn Model.line(self, substitute: Substitute, day: Int, last_day: Int) -> Line {
  (slots, tariff) = (@payable(substitute, day), @tariff(day))
  minutes = slots.sum(slot => @minutes(slot).size)
  long_term =
    slots.filter(slot => @is_long_term(substitute, slot, last_day)).sum(slot => @minutes(slot).size)
  half_days = [1, tariff.full_day].count(least => minutes >= least)
  long_term_half_days = [1, tariff.full_day].count(least => long_term >= least)
  earned_cents =
    (half_days * tariff.daily + long_term_half_days * (tariff.long_term - tariff.daily) + 1) / 2
  paid_before_cents = @lines
    .filter(line => line.substitute_id == substitute.id and line.day == date(day))
    .sum(line => line.cents)
  Line {
    substitute_id: substitute.id,
    day: date(day),
    is_back_pay: day <= @closed_through,
    minutes,
    half_days,
    long_term_half_days,
    earned_cents,
    paid_before_cents,
    cents: earned_cents - paid_before_cents,
  }
}

// ## Closing a payroll

pub data Report {
  lines: List<Line>,
  uncovered: List<Slot>,
  unsupported: List<(Claim, Text)>,  // Each has its reason.
}

fn Model.why_unpaid(self, entry: Claim, status: Status) -> Text? {
  is_reported = @absences.has(entry.slot)
  match status {
    :rejected if @listed_rejected.has(entry) => none
    :rejected => "rejected"
    :confirmed if is_reported => none
    :pending if not @is_taught(entry.slot) => "no_school"
    :pending if @is_covered(entry.slot) => "period_taken"
    :pending if @is_elsewhere(entry) => "two_places"
    :pending if @is_excused(entry.substitute, entry.slot.day) => "excused"
    :pending if is_reported => "unconfirmed"
    :pending | :confirmed => "no_absence"
  }
}

pub fn Model.close(edit self, last_day: Int) -> Report {
  var lines = List<Line>()
  for substitute in Substitute.all {
    for day in 1..=last_day { lines.push(@line(substitute, day, last_day)) }
  }

  lines.retain(line => line.cents != 0)
  uncovered = @absences
    .filter(slot => slot.day <= last_day and @is_taught(slot))
    .filter(slot => not @is_covered(slot) and not @listed_uncovered.has(slot))
    .sorted_by(slot => (slot.day, slot.teacher.id, slot.period))
  unsupported = @entries
    .filter_map((entry, status) => @why_unpaid(entry, status).map(why => (entry, why)))
    .filter(((entry, _)) => entry.slot.day <= last_day)
    .sorted_by(
      ((entry, _)) => (
        entry.slot.day,
        entry.slot.teacher.id,
        entry.substitute.id,
        entry.slot.period,
      )
    )

  @closed_through = last_day
  @lines.extend(lines)
  @listed_uncovered.extend(uncovered)
  for (entry, why) in unsupported {
    if why == "rejected" { @listed_rejected.push(entry) }
  }

  Report { lines, uncovered, unsupported }
}
