// Entries have a copy of their period's times, for the constraint that keeps a substitute in one
// place. This keeps those in step with the schedules.
import error
import time { Date }
import server/db { Tx }
import ./access { PayOffice }

// Gives the school's entries on these dates the times of the schedule that begins on the first. It
// fails if that leaves out a confirmed entry's period, or puts its substitute in two places.
pub fn retime_entries(
  office: PayOffice,
  edit tx: Tx,
  school_id: Int,
  first_day: Date,
  last_day: Date?,
) {
  bells = access.bells().where("school_id = {school_id} and first_day = {first_day}")
  entries = access.entries_to_retime(office).where("""
    school_id = {school_id} and day between {first_day} and coalesce({last_day}::date, 'infinity')
    """)

  stranded = tx.one<Int>("""
    select id from {entries}
    where status = 'confirmed' and period not in (select bell.period from {bells}) limit 1
    """)
  if stranded is some(id) {
    fail error.conflict(
      "Entry {id} is confirmed for a period that this leaves out.",
      code: "period_in_use",
    )
  }

  // Any other entry that's left out keeps its old times. It can't be confirmed unless a schedule
  // puts its period back, which gives it new ones.
  _ = tx.execute_and_count("""
    update {entries}
    set (starts, ends) = (select bell.starts, bell.ends from {bells} where bell.period = entry.period)
    where period in (select bell.period from {bells})
    """) catch e {
    if e.cause is not :duplicate("one_place_at_a_time") { fail e }
    fail error.conflict("This would put a confirmed substitute in two places.", code: "two_places")
  }
}
