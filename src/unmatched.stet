// The periods that a close doesn't pay: absences that nobody covered, and entries that lack
// support.
import json { Json }
import sql { Row }
import time { Date }
import server/db { Tx }
import server/row_ids
import ./access { PayOffice }
import ./calendar { Calendar }
import ./conflicts { Conflict, Entry, Status }
import ./held_periods { PeriodIndex }
import ./holidays

pub data Uncovered { teacher_id: Int, school_id: Int, day: Date, period: Int }
pub Uncovered is Json
pub Uncovered is Row

// Returns the absent periods with no confirmed substitute that no payroll has listed yet.
pub fn uncovered(office: PayOffice, edit tx: Tx, last_day: Date) -> List<Uncovered> {
  calendar = holidays.load_calendar(edit tx)
  index = held_periods.load_index(edit tx)
  periods = tx.all<Uncovered>("""
    select teacher_id, school_id, day, period from {access.absences_for_office(office)}
    where day <= {last_day}
      and not exists (
        select 1 from {access.entries_for_office(office)}
        where entry.status = 'confirmed' and entry.teacher_id = absence.teacher_id
          and entry.day = absence.day and entry.period = absence.period)
      and not exists (
        select 1 from {access.uncovered_periods(office)} listed
        where listed.teacher_id = absence.teacher_id
          and listed.day = absence.day and listed.period = absence.period)
    order by day, teacher_id, period
    """)

  // A snow day or an early release may have been declared after the absence was reported.
  periods.filter(each => is_taught(calendar, index, each.school_id, each.day, each.period))
}

fn is_taught(
  calendar: Calendar,
  index: PeriodIndex,
  school_id: Int,
  day: Date,
  period: Int,
) -> Bool {
  calendar.is_school_day(school_id, day.day_number())
    and index.periods_on(school_id, day).has(period)
}

pub type Reason =
  | rejected
  | no_school
  | period_taken
  | two_places
  | no_absence
  | unconfirmed
  | excused

pub Reason is Json
pub Reason is Row

// Why an entry isn't paid.
table reason(
  status: Status,
  is_taught: Bool,
  conflict: Conflict?,
  is_excused: Bool,
  is_reported: Bool,
) -> Reason {
  :rejected  | _     | _                   | _     | _     => :rejected
  :confirmed | _     | _                   | _     | _     => :no_absence
  :pending   | false | _                   | _     | _     => :no_school
  :pending   | true  | some(:period_taken) | _     | _     => :period_taken
  :pending   | true  | some(:two_places)   | _     | _     => :two_places
  :pending   | true  | none                | true  | _     => :excused
  :pending   | true  | none                | false | false => :no_absence
  :pending   | true  | none                | false | true  => :unconfirmed
}

pub data Unsupported {
  entry_id: Int,
  substitute_id: Int,
  teacher_id: Int,
  school_id: Int,
  day: Date,
  period: Int,
  reason: Reason,
  rejections: Int = 0,  // The entry's count when it was listed. It's saved, but not sent.
}

pub Unsupported is Json { skip rejections }
pub Unsupported is row_ids.Searchable { skip rejections }
pub Unsupported is Row

data Unpaid is Row { entry: Entry, rejections: Int, is_excused: Bool, is_reported: Bool }

// Returns the entries that aren't paid. Someone may still be owed for one, so every payroll lists
// it until it's settled. A rejection settles it, and is listed once each time that the entry
// becomes rejected.
pub fn unsupported(office: PayOffice, edit tx: Tx, last_day: Date) -> List<Unsupported> {
  calendar = holidays.load_calendar(edit tx)
  index = held_periods.load_index(edit tx)
  unpaid = tx.all<Unpaid>("""
    select entry.*, absence.id is not null as is_reported,
      exists (
        select 1 from {access.excuses_for_office(office)}
        where excuse.substitute_id = entry.substitute_id
          and entry.day between excuse.first_day and excuse.last_day) as is_excused
    from {access.entries_for_office(office)}
      left join {access.absences_for_office(office)} using (teacher_id, day, period)
    where day <= {last_day} and (status <> 'confirmed' or absence.id is null)
      and not exists (
        select 1 from {access.unsupported_periods(office)} listed
        where listed.entry_id = entry.id and listed.reason = 'rejected' and entry.status = 'rejected'
          and listed.rejections = entry.rejections)
    order by day, teacher_id, substitute_id, period
    """)

  var periods = List<Unsupported>()
  for timesheet in unpaid.chunks_by(
    each => (each.entry.day, each.entry.teacher_id, each.entry.substitute_id)
  ) {
    confirmed = access.confirmed_near(edit tx, timesheet[0].entry)
    for each in timesheet {
      entry = each.entry
      periods.push(Unsupported {
        entry_id: entry.id,
        substitute_id: entry.substitute_id,
        teacher_id: entry.teacher_id,
        school_id: entry.school_id,
        day: entry.day,
        period: entry.period,
        reason: reason(
          entry.status,
          is_taught(calendar, index, entry.school_id, entry.day, entry.period),
          conflicts.conflict(entry, confirmed),
          each.is_excused,
          each.is_reported,
        ),
        rejections: each.rejections,
      })
    }
  }

  periods
}
