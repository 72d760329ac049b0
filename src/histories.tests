// Runs generated histories through the server and the plain model in model.tests. They have to
// accept the same requests, and give the same reports.
import json { Json }
import keys
import server/scenarios { Reply }
import ./district { Campus, Person, add_person, office, read_again, with_server }
import ./model {
  Claim, Leave, Line, Model, School, Slot, Substitute, Tariff, Teacher, Timetable, date,
}

with scenarios
with Keys, keys.KeyChecks = district.fake_keys()

// ## Histories

// There's little to choose from, so that steps often collide. The 6th is a Saturday.
type Day = Int where 3 <= it <= 10 and it != 7
type Days = Int where 1 <= it <= 3

table Periods | numbers: [Int] {
  first       | [1]
  second      | [2]
  third       | [3]
  whole_day   | [1, 2, 3]
}

data Job { substitute: Substitute, teacher: Teacher, day: Day, periods: Periods }

fn Job.slots(self) -> List<Slot> {
  @periods.numbers.map(period => Slot { day: @day, teacher: @teacher, period })
}

fn Job.claims(self) -> List<Claim> {
  @slots().map(slot => Claim { slot, substitute: @substitute })
}

// Chooses among the things that exist when its step is taken.
type Pick = Int where 0 <= it < 30

fn picked<T: Copy>(items: [T], pick: Pick) -> T? {
  if items.is_empty() { none } else { items[items.size - 1 - pick % items.size] }
}

// The first two are already someone's, so people often share a name.
table Alias | text: Str {
  teacher   | "una"
  namesake  | "ann"
  married   | "Ann O'Lée"
}

type Step =
  | work(Job)  // Reports it, hands it in and confirms it.
  | report(Job)
  | report_leave(Teacher, Day, Days, Periods?)
  | hand_in(Job)
  | confirm(Pick)
  | reject(Pick)
  | withdraw_entry(Pick)
  | withdraw_absence(Pick)
  | add_holiday(School?, Day, Days)
  | remove_holiday(Pick)
  | set_schedule(School, Day, Timetable)
  | set_rates(Day, Tariff)
  | remove_rates(Pick)
  | add_excuse(Substitute, Day, Days)
  | remove_excuse(Pick)
  | rename(Pick, Alias)
  | close(Days)  // This many days after the last close.

type Steps = List<Step> where it.size <= 40

// ## The server beside the model

data World {
  campuses: List<Campus>,
  teachers: List<Person>,
  substitutes: List<Person>,
  model: Model = Model {},
  holiday_ids: List<Int> = [],  // In the order of the model's holidays.
  excuse_ids: List<Int> = [],   // And of its excuses.
  payrolls: List<Reply> = [],
}

fn clock(minute: Int) -> Text { "{(minute / 60).zero_pad(2)}:{(minute % 60).zero_pad(2)}" }

fn put_schedule(school: School, day: Int, timetable: Timetable) -> Reply {
  bells = timetable.bells.map(((period, starts, ends)) => (period, clock(starts), clock(ends)))
  district.put_periods(school.id, date(day), bells.map(each => (each.0, each.1[..], each.2[..])))
}

fn put_rates(day: Int, tariff: Tariff) -> Reply {
  body = json.object()
    .put("daily_cents", tariff.daily)
    .put("long_term_daily_cents", tariff.long_term)
    .put("full_day_minutes", tariff.full_day)
    .put("long_term_days", tariff.run_length)
    .put("max_excused_days", tariff.max_excused)
  office().put("/rates/{date(day)}", body.finish())
}

fn World.new() -> World {
  scenarios.move_clock(24h * 100)  // Even a history of nothing but closes then ends in the past.
  (oak, elm) = (district.add_oak(), district.add_elm())
  teachers: List<Person> = [oak.teacher, elm.teacher, add_person("una", :teacher, oak.id)]
  substitutes = Substitute.all.map(each => add_person(each.name, :substitute))
  expect teachers.map(each => each.id) == Teacher.all.map(each => each.id)
  expect substitutes.map(each => each.id) == Substitute.all.map(each => each.id)
  for reply in [put_schedule(:oak, 1, :early), put_schedule(:elm, 1, :late), put_rates(1, :usual)] {
    expect reply.status() == 204
  }

  World { campuses: [oak, elm], teachers, substitutes }
}

// A refusal says why in a code, which one that's left to the database doesn't.
fn agree(reply: Reply, success: Int, is_accepted: Bool) {
  expect reply.status() == if is_accepted { success } else { 409 }
  if not is_accepted { expect not reply.text_at("code").is_empty() }
}

data Listed is Json { id: Int, teacher_id: Int, day: Text, period: Int }

fn id_in(list: Reply, slot: Slot) -> Int {
  json.decode<List<Listed>>(list.json_at("items"))
      .first_where(each => (each.teacher_id, each.period) == (slot.teacher.id, slot.period))?.id
    else panic("the server lists all that the model has")
}

fn on_day(path: Str, day: Int) -> Text { "{path}?first_day={date(day)}&last_day={date(day)}" }

fn World.entry_id(self, entry: Claim) -> Int {
  id_in(
    @substitutes[Int(entry.substitute)].client.get(on_day("/entries", entry.slot.day)),
    entry.slot,
  )
}

fn World.secretary(self, entry: Claim) -> Person {
  @campuses[Int(entry.slot.teacher.school)].secretary
}

fn World.confirm(edit self, entries: [Claim]) {
  reply = @secretary(entries[0]).confirm(entries.map(entry => @entry_id(entry)))
  agree(reply, 204, @model.confirm(entries))
}

fn World.take_step(edit self, step: Step) {
  match step {
    :work(job) => {
      @take_step(:report(job))
      @take_step(:hand_in(job))
      if job.claims().all(entry => @model.entries.has(entry)) { @confirm(job.claims()) }
    }
    :report(job) => {
      reply = @teachers[Int(job.teacher)].report(date(job.day), job.periods.numbers)
      leave = Leave { teacher: job.teacher, days: [job.day], periods: job.periods.numbers }
      agree(reply, 201, @model.report(leave))
    }
    :report_leave(teacher, first_day, days, named) => {
      periods: List<Int> = if named is some(chosen) { chosen.numbers } else { [] }
      (first, last) = (date(first_day), date(first_day + days - 1))
      reply = @teachers[Int(teacher)].report_leave(first, last, periods)
      leave = Leave { teacher, days: List.filled_by(days, at => first_day + at), periods }
      agree(reply, 201, @model.report(leave))
    }
    :hand_in(job) => {
      (substitute, teacher) = (@substitutes[Int(job.substitute)], @teachers[Int(job.teacher)])
      reply = district.hand_in(substitute, teacher, date(job.day), job.periods.numbers)
      agree(reply, 201, @model.hand_in(job.claims()))
    }
    :confirm(pick) => @confirm([picked(@model.entries.keys(), pick) else return])
    :reject(pick) => {
      entry = picked(@model.entries.keys(), pick) else return
      expect @secretary(entry).reject([@entry_id(entry)]).status() == 204
      @model.reject(entry)
    }
    :withdraw_entry(pick) => {
      entry = picked(@model.entries.keys(), pick) else return
      reply = @substitutes[Int(entry.substitute)].client.delete("/entries/{@entry_id(entry)}")
      agree(reply, 204, @model.withdraw_entry(entry))
    }
    :withdraw_absence(pick) => {
      slot = picked(@model.absences, pick) else return
      teacher = @teachers[Int(slot.teacher)].client
      id = id_in(teacher.get(on_day("/absences", slot.day)), slot)
      agree(teacher.delete("/absences/{id}"), 204, @model.withdraw_absence(slot))
    }
    :add_holiday(school, first_day, days) => {
      last_day = first_day + days - 1
      reply = district.declare_holiday(date(first_day), date(last_day), school?.id)
      agree(reply, 201, @model.add_holiday(model.Holiday { school, first_day, last_day }))
      if reply.status() == 201 { @holiday_ids.push(reply.int_at("id")) }
    }
    :remove_holiday(pick) => if not @holiday_ids.is_empty() {
      at = pick % @holiday_ids.size
      expect district.remove_holiday(@holiday_ids.remove(at)).status() == 204
      @model.remove_holiday(at)
    }
    :set_schedule(school, day, timetable) => {
      agree(put_schedule(school, day, timetable), 204, @model.set_schedule(school, day, timetable))
    }
    :set_rates(day, tariff) => {
      expect put_rates(day, tariff).status() == 204
      @model.tariffs[day] = tariff
    }
    :remove_rates(pick) => {
      day = picked(@model.tariffs.keys()[1..], pick) else return  // The first rates stay.
      expect office().delete("/rates/{date(day)}").status() == 204
      @model.tariffs.retain((each, _) => each != day)
    }
    :add_excuse(substitute, first_day, days) => {
      last_day = first_day + days - 1
      reply = district.excuse(@substitutes[Int(substitute)], date(first_day), date(last_day))
      agree(reply, 201, @model.add_excuse(model.Excuse { substitute, first_day, last_day }))
      if reply.status() == 201 { @excuse_ids.push(reply.int_at("id")) }
    }
    :remove_excuse(pick) => if not @excuse_ids.is_empty() {
      at = pick % @excuse_ids.size
      expect district.remove_excuse(@excuse_ids.remove(at)).status() == 204
      @model.excuses.remove(at)
    }
    :rename(pick, alias) => {
      id = picked(@model.names.keys(), pick) else return
      expect district.rename(id, alias.text).status() == 200
      @model.names[id] = alias.text
    }
    :close(days) => @close(days)
  }
}

// ## Reports

data Total { substitute_id: Int, substitute_name: Text, cents: Int }
data Uncovered { teacher_id: Int, teacher_name: Text, school_id: Int, day: Text, period: Int }

data Unsupported {
  entry_id: Int,
  substitute_id: Int,
  substitute_name: Text,
  teacher_id: Int,
  teacher_name: Text,
  school_id: Int,
  day: Text,
  period: Int,
  reason: Text,
}

data Report is Json {
  total_cents: Int,
  totals: List<Total>,
  pay_lines: List<Line>,
  back_pay: List<Line>,
  uncovered: List<Uncovered>,
  unsupported: List<Unsupported>,
}

fn World.compare(self, sent: Report, expected: model.Report) {
  expect sent.pay_lines == expected.lines.filter(line => not line.is_back_pay)
  expect sent.back_pay == expected.lines.filter(line => line.is_back_pay)
  expect sent.total_cents == expected.lines.sum(line => line.cents)
  expect sent.totals
    == expected.lines.group_by(line => line.substitute_id).map((substitute_id, lines) => Total {
      substitute_id,
      substitute_name: @model.name_of(substitute_id),
      cents: lines.sum(line => line.cents),
    })

  expect sent.uncovered == expected.uncovered.map(slot => Uncovered {
    teacher_id: slot.teacher.id,
    teacher_name: @model.name_of(slot.teacher.id),
    school_id: slot.teacher.school.id,
    day: date(slot.day),
    period: slot.period,
  })

  expect sent.unsupported == expected.unsupported.map(((entry, reason)) => Unsupported {
    entry_id: @entry_id(entry),
    substitute_id: entry.substitute.id,
    substitute_name: @model.name_of(entry.substitute.id),
    teacher_id: entry.slot.teacher.id,
    teacher_name: @model.name_of(entry.slot.teacher.id),
    school_id: entry.slot.teacher.school.id,
    day: date(entry.slot.day),
    period: entry.slot.period,
    reason,
  })
}

data OwnLine is Json { line: Line }

fn World.close(edit self, days: Days) {
  last_day = @model.closed_through + days
  closed = district.close_payroll(date(last_day))
  @compare(json.decode_strict<Report>(closed.json_at("report")), @model.close(last_day))
  @payrolls.push(closed)

  for substitute in @substitutes {
    own = json.decode<List<OwnLine>>(substitute.client.get("/pay-lines").json_at("items"))
    expect own.map(each => each.line)
      == @model.lines
        .filter(line => line.substitute_id == substitute.id)
        .sorted_by(line => line.day[..])
  }
}

fn World.compare_absences(self) {
  listed = json.decode<List<Listed>>(office().get("/absences?limit=500").json_at("items"))
  expect listed.map(each => (each.teacher_id, each.day, each.period)).sorted()
    == @model.absences.map(slot => (slot.teacher.id, date(slot.day), slot.period)).sorted()
}

data ShownRun is Json {
  teacher_id: Int,
  school_id: Int,
  first_day: Text,
  last_day: Text,
  worked_days: Int,
  excused_days: Int,
  long_term_on: Text?,
  broken_on: Text?,
}

// By this day, every excuse has run out and every run has ended.
const last_break = 19

fn World.compare_runs(self, substitute: Substitute) {
  expected = Teacher.all
    .flat_map(teacher => @model.runs(substitute, teacher, last_break))
    .sorted_by(run => (run.worked[0], run.teacher.id))
  reply = @substitutes[Int(substitute)].client.get("/accounts/{substitute.id}/runs")
  expect json.decode_strict<List<ShownRun>>(reply.json_at("runs")) == expected.map(run => ShownRun {
    teacher_id: run.teacher.id,
    school_id: run.teacher.school.id,
    first_day: date(run.worked[0]),
    last_day: date(run.worked[run.worked.size - 1]),
    worked_days: run.worked.size,
    excused_days: run.excused_days,
    long_term_on: run.long_term_on.map(date),
    broken_on: run.broken_on.map(date),
  })
}

fn play(steps: [Step]) {
  with_server(() => {
    var world = World()
    for step in steps {
      world.take_step(step)
      world.compare_absences()
      for substitute in Substitute.all { world.compare_runs(substitute) }
    }

    for closed in world.payrolls { expect read_again(closed).body == closed.body }
  })
}

// ## Tests

fn job(substitute: Substitute, teacher: Teacher, day: Day, periods: Periods) -> Job {
  Job { substitute, teacher, day, periods }
}

// Random steps seldom make a run, so each history begins one report short of one that crosses a
// holiday and a weekend.
const opening: List<Step> = [
  :add_holiday(:oak, 4, 1),
  :work(job(:ann, :tom, 3, :whole_day)),
  :work(job(:ann, :tom, 8, :second)),
  :work(job(:ann, :una, 8, :first)),
  :work(job(:ann, :eve, 8, :second)),
  :work(job(:bo, :tom, 8, :first)),
  :work(job(:bo, :tom, 9, :first)),
  :hand_in(job(:ann, :tom, 5, :second)),
  :confirm(0),
]

const ending: List<Step> = [:close(3), :close(3), :report(job(:ann, :tom, 5, :second)), :close(3)]

test "the server and the model agree on every request and every payroll" (steps: Steps) {
  set_time_limit(10m)
  play(opening + steps + ending)
}

// Each of these leaves has a day or a period that it could gain.
const leaves_with_gaps: List<Step> = [
  :add_holiday(none, 4, 2),
  :add_holiday(:oak, 5, 1),
  :set_schedule(:oak, 4, :short),
  :set_schedule(:elm, 8, :short),
  :report_leave(:tom, 3, 3, none),
  :report_leave(:una, 3, 3, :third),
  :report_leave(:eve, 3, 3, :second),
  :report_leave(:eve, 6, 3, none),
  :report_leave(:tom, 8, 3, none),
]

test "the server and the model agree on what each leave gains" (steps: Steps) {
  set_time_limit(10m)
  closing_the_gaps: List<Step> = [
    :remove_holiday(0),
    :set_schedule(:oak, 4, :rotated),
    :set_schedule(:elm, 8, :late),
    :remove_holiday(0),
  ]
  play(leaves_with_gaps + steps + closing_the_gaps + ending)
}

// Each gap is at the limit or a day over it, so a holiday, an excuse or new rates can tip it.
const runs_with_gaps: List<Step> = [
  :work(job(:ann, :tom, 3, :first)),
  :work(job(:ann, :eve, 3, :second)),
  :work(job(:ann, :tom, 8, :first)),
  :work(job(:ann, :tom, 10, :first)),
  :work(job(:ann, :eve, 10, :second)),
  :add_excuse(:ann, 4, 3),
  :add_excuse(:ann, 9, 1),
  :hand_in(job(:ann, :una, 9, :whole_day)),
  :work(job(:bo, :una, 3, :first)),
  :work(job(:bo, :una, 9, :first)),
  :work(job(:bo, :una, 10, :first)),
  :add_excuse(:bo, 4, 3),
  :add_excuse(:bo, 6, 3),
]

test "the server and the model agree on which runs an excuse joins" (steps: Steps) {
  set_time_limit(10m)
  play(runs_with_gaps + steps + ending + [:remove_excuse(0), :close(1)])
}

test "each kind of correction to a closed day is settled by the next payroll" {
  var steps = opening + ending
  for correction in [
    Step.set_rates(5, :raised),
    :set_rates(8, :strict),
    :remove_rates(1),
    :set_schedule(:oak, 9, :short),
    :set_schedule(:oak, 8, :early),
    :set_schedule(:oak, 3, :late),
    :set_schedule(:elm, 8, :early),  // Refused, since Ann is at Oak then.
    :remove_rates(0),
    :remove_holiday(0),
    :withdraw_absence(0),  // Refused, until its entry is rejected.
    :reject(0),
    :withdraw_absence(0),
    :confirm(0),
    :reject(0),
    :hand_in(job(:bo, :tom, 3, :whole_day)),
    :withdraw_entry(1),
  ] {
    steps.extend([correction, :close(1)])
  }

  play(steps)
}

test "renaming anyone between closes changes no pay, and no closed payroll" {
  var steps = opening + ending + [:hand_in(job(:bo, :eve, 9, :first))]
  for pick in 0..5 {
    steps.extend([:rename(pick, Alias.all[pick % 3]), :close(1)])
  }

  play(steps)
}

test "a payroll lists rotated periods in order of number" {
  whole_day = job(:ann, :tom, 3, :whole_day)
  play([:set_schedule(:oak, 3, :rotated), :report(whole_day), :hand_in(whole_day), :close(1)])
}
