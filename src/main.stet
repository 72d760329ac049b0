// A school district's pay service for substitute teachers. Any number of copies can share the
// database. database.stet has the tables, and access.stet says who may do what.

import cores
import keys
import settings
import system
import server/config
import server/db { Db, Tx }
import server/http
import ./absences
import ./access { Role }
import ./accounts
import ./closing
import ./conflicts
import ./database
import ./decisions
import ./excuses
import ./held_periods
import ./holidays
import ./leaves
import ./pay_lines
import ./payrolls
import ./queries
import ./rate_history
import ./retiming
import ./schedules
import ./schools
import ./timesheets
import ./turns
import ./work_history

// Whichever route confirms an entry, the same transaction has found that it has no conflict with
// the confirmed ones that it read, that its substitute isn't excused that day, and that its school
// is open then and has that period.
claim before decisions.decide(_, _, id, status) inside db.change {
  status != :confirmed or any conflicts.conflict(entry, others) returned none {
    entry.id == id
      and access.confirmed_near(_, entry) returned others
      and access.is_excused(_, entry.substitute_id, entry.day) returned false
      and held_periods.has_period(_, entry.school_id, entry.day, entry.period) returned true
      and any holidays.load_calendar(_) returned calendar {
        calendar.is_school_day(entry.school_id, entry.day.day_number())
      }
  }
}

// Nor does any route withdraw an absence, or add a holiday or an excuse, until it has found no
// confirmed work.
claim before absences.delete(_, _, absence) inside db.change {
  access.is_confirmed(_, absence.teacher_id, absence.day, absence.period) returned false
}

claim before holidays.insert(_, _, new) inside db.change {
  holidays.confirmed_during(_, _, new) returned none
}

claim before excuses.insert(_, _, substitute_id, first_day, last_day) inside db.change {
  excuses.confirmed_during(_, _, substitute_id, first_day, last_day) returned none
}

// Before an absence is withdrawn, its date is taken out of the teacher's leaves.
claim before absences.delete(_, _, absence) inside db.change {
  leaves.forget(_, _, absence.teacher_id, absence.day) called
}

// No leave is recorded or cut short without sharing the turn that leaves grow in.
claim before leaves.record(_, _, _, _, _, _) inside db.change { turns.share_leaves returned _ }
claim before leaves.forget(_, _, _, _) inside db.change { turns.share_leaves returned _ }

// Nor does a write go by a schedule, or decide an entry, without sharing one of the turns that its
// school's schedule is set in.
claim before held_periods.find_periods(_, school_id, _, _) inside db.change {
  turns.share_school(_, school_id) returned _ or turns.share_leaves returned _
}

claim before decisions.decide(secretary, _, _, _) inside db.change {
  turns.share_school(_, secretary.school_id) returned _
}

// A new route can't get around those by a statement of its own.
claim never uses access.entries_to_decide except [decisions.confirm, decisions.decide]
claim never uses access.own_entries except [timesheets.submit, timesheets.withdraw]
claim never uses access.entries_to_retime except [retiming.retime_entries]
claim never uses access.bells_for_office except [schedules.set_schedule]
claim never uses access.absences_to_report except [absences.report, absences.withdraw]
claim never uses access.absences_to_grow except [leaves.grow]
claim never uses access.leave_days_to_report except [absences.report, absences.withdraw]
claim never uses access.holidays_for_office except [holidays.insert, holidays.remove_holiday]
claim never uses access.excuses_to_grant except [excuses.insert, excuses.remove_excuse]
claim never uses access.turns_to_share except [turns.share_leaves]
claim never uses access.schools_to_share except [turns.share_school]

fn add_routes(edit router: http.Router<Text>, long_changes: db.Database) {
  from long_changes

  schools.add_routes(edit router)
  accounts.add_routes(edit router)
  holidays.add_routes(edit router, long_changes)
  schedules.add_routes(edit router, long_changes)
  absences.add_routes(edit router)
  timesheets.add_routes(edit router)
  decisions.add_routes(edit router)
  excuses.add_routes(edit router)
  rate_history.add_routes(edit router)
  closing.add_routes(edit router, long_changes)
  payrolls.add_routes(edit router)
  pay_lines.add_routes(edit router)
  work_history.add_routes(edit router)
  router.health("/healthz", () => true)
}

// HOSTS lists the names that the server answers to, and DATABASE_URL names the database.
fn main() {
  system.private_file_modes()  // so that this machine's other users can't read what it saves
  host = settings.host("HOST") else "127.0.0.1"
  port = settings.port("PORT") else 8080
  admin_token = Keys.get("ADMIN_TOKEN") else fail config.invalid("ADMIN_TOKEN", "it isn't set")
  if not keys.has_min_size(admin_token, 16) {
    fail config.invalid("ADMIN_TOKEN", "it's under 16 bytes, so it could be guessed")
  }

  http_config = http.Config { max_body: 65_536, staff_role: Int(Role.pay_office) }

  // Check the settings first, since a migration can't be undone.
  http_config.validate(host)

  // Transactions behave as if they ran one at a time, across all copies of the server. So what a
  // handler has checked is still true when it commits.
  var opened = db.open_from_settings(db.all_serializable())
  opened.migrate<database.Migrations>()

  // Those that take too long for that use locks instead, as turns.stet explains.
  long_changes = db.open_from_settings(db.all_read_committed())

  // Up to four cores serve requests. They share what's created above, and the database's
  // connections. Each has its own copy of anything that's created inside this call.
  cores.each(config.core_count(port), _ => {
    with Db = opened {
      http.serve(
        host,
        port,
        http_config,
        request => access.sign_in(request, admin_token),
        http.json_errors,
        router => add_routes(edit router, long_changes),
        order: queries.OnlyKnownNames {},
      )
    }
  })
}
