// What each report covers, whether or not there's school then. When a change to the calendar brings
// one of those periods into being, it becomes an absence.
import sql { Row }
import time { Date }
import server/db { Tx }
import ./access { PayOffice, Reporter }
import ./held_periods
import ./holidays
import ./inputs { Periods }
import ./turns

// A report that names no periods covers every number that a schedule could have.
pub fn record(
  reporter: Reporter,
  edit tx: Tx,
  teacher_id: Int,
  school_id: Int,
  dates: [Date],
  named: Periods?,
) {
  periods = Set.of(named else inputs.all_periods).keys()
  tx.execute("""
    insert into {access.leave_days_to_report(reporter)} (teacher_id, school_id, day, periods, reported_by)
    select {teacher_id}, {school_id}, unnest({dates}::date[]), {periods}::integer[], {reporter.id}
    on conflict (teacher_id, day, reported_by) do update
    set periods = array(select distinct unnest(leave_day.periods || excluded.periods))
    """)
}

// The date gains nothing more from the reports made so far.
pub fn forget(reporter: Reporter, edit tx: Tx, teacher_id: Int, day: Date) {
  tx.execute("""
    delete from {access.leave_days_to_report(reporter)} where teacher_id = {teacher_id} and day = {day}
    """)
}

data SchoolDay is Row { school_id: Int, day: Date }

// Adds the absences that leaves lack on these dates, at one school or at all of them.
pub fn grow(office: PayOffice, edit tx: Tx, school_id: Int?, first_day: Date, last_day: Date?) {
  turns.take_leaves(office, edit tx)
  var rows = access.leave_days_for_office(office).where("day >= {first_day}")
  if last_day is some(last) { rows = rows.where("day <= {last}") }
  if school_id is some(id) { rows = rows.where("school_id = {id}") }

  calendar = holidays.load_calendar(edit tx)
  index = held_periods.load_index(edit tx, school_id)
  open = tx.all<SchoolDay>("select distinct school_id, day from {rows} order by school_id, day")
    .filter(each => calendar.is_school_day(each.school_id, each.day.day_number()))

  // One statement does all of a school's days that have the same periods.
  for (id, periods), alike in open.group_by(
    each => (each.school_id, index.periods_on(each.school_id, each.day))
  ) {
    tx.execute("""
      insert into {access.absences_to_grow(office)} (teacher_id, school_id, day, period, reported_by)
      select leave_day.teacher_id, leave_day.school_id, leave_day.day, held.period, leave_day.reported_by
      from {access.leave_days_for_office(office)}
        join unnest({periods}::integer[]) with ordinality held (period, place)
          on held.period = any(leave_day.periods)
      where leave_day.school_id = {id} and leave_day.day = any({alike.map(each => each.day)}::date[])
      order by leave_day.day, leave_day.teacher_id, held.place
      on conflict (teacher_id, day, period) do nothing
      """)
  }
}
