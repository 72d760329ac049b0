// Secretaries confirm or reject their school's entries. They can change their minds at any time,
// and the next payroll pays or takes back the difference.
import error
import json { Json }
import server/db { Tx }
import server/http
import ./access { Secretary }
import ./conflicts { Entry, Status }
import ./held_periods
import ./holidays
import ./turns

pub fn add_routes(edit router: http.Router<Text>) {
  turns.add_change(edit router, "POST /entries/confirm", confirm)
  turns.add_change(edit router, "POST /entries/reject", reject)
}

// A request decides all of these, or none.
type Ids = List<Int> where 1 <= it.size <= 500
data Chosen is Json { entry_ids: Ids }

fn confirm(secretary: Secretary, edit tx: Tx, chosen: Chosen) {
  turns.share_school(edit tx, secretary.school_id)
  calendar = holidays.load_calendar(edit tx)
  for id in chosen.entry_ids {
    entry = error.found(tx.find<Entry>(access.entries_to_decide(secretary), id))
    if entry.status == :confirmed { continue }
    if not calendar.is_school_day(entry.school_id, entry.day.day_number()) {
      fail error.conflict("Entry {id} is for a day with no school.", code: "no_school")
    }

    if not held_periods.has_period(edit tx, entry.school_id, entry.day, entry.period) {
      fail error.conflict(
        "Entry {id} is for a period that its day's schedule leaves out.",
        code: "no_such_period",
      )
    }

    match conflicts.conflict(entry, access.confirmed_near(edit tx, entry)) {
      some(:period_taken) => fail error.conflict(
        "Entry {id} is for a period that another substitute is confirmed for.",
        code: "period_taken",
      )
      some(:two_places) => fail error.conflict(
        "Entry {id} is for a time when its substitute is confirmed somewhere else.",
        code: "two_places",
      )
      none => {}
    }

    if access.is_excused(edit tx, entry.substitute_id, entry.day) {
      fail error.conflict(
        "Entry {id} is for a day when its substitute is excused.",
        code: "excused",
      )
    }

    decide(secretary, edit tx, entry.id, :confirmed)
  }
}

fn reject(secretary: Secretary, edit tx: Tx, chosen: Chosen) {
  turns.share_school(edit tx, secretary.school_id)
  for id in chosen.entry_ids { decide(secretary, edit tx, id, :rejected) }
}

fn decide(secretary: Secretary, edit tx: Tx, id: Int, status: Status) {
  tx.must_change("""
    update {access.entries_to_decide(secretary)}
    set status = {status}, decided_by = {secretary.id}, decided_at = now(),
      rejections = rejections + ({status == :rejected} and status <> 'rejected')::integer
    where id = {id}
    """)
}
