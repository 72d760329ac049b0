# Substitute Teacher Pay

This is an HTTP service that works out what a school district owes its substitute teachers. It keeps
its data in Postgres.

Teachers report absences by class period, substitutes claim the periods that they covered, and school
secretaries confirm those claims. The pay office then closes a payroll, which pays for half and full
days and lists the periods that don't match. An unbroken run of days for one teacher earns a higher,
long-term rate once it's long enough. Each close prices every day afresh and pays the difference from
earlier payrolls, so a late timesheet or an excused day brings its back pay by itself.

NOTES.md has the rules in full. If you already run an older build, read [Upgrading](#upgrading) first.

## Running it

You need Stet, and Postgres 14 or later. `stet build` writes the program to tmp/main, which takes a few
minutes the first time. The program reads these settings from its environment:
- ADMIN_TOKEN is a secret of at least 16 bytes, which signs in as the pay office's first account.
- DATABASE_URL names the database. If it isn't set, kit/bin/with-database starts one for development.
- HOST and PORT say where it listens, which is 127.0.0.1:8080 if they aren't set.

This example pays a run of three days whose second timesheet is late. After the build, paste it into
bash at the top of the project, with DATABASE_URL, HOST and PORT unset. It starts the server on a new,
empty database, waits for it, and stops it at the end. The server's log goes to server.log.

    export ADMIN_TOKEN=$(openssl rand -hex 16)
    DATA=$(mktemp -d) kit/bin/with-database tmp/main 2> server.log &
    curl -fs -o /dev/null --retry 60 --retry-delay 1 --retry-connrefused 127.0.0.1:8080/healthz

    call() { curl -s -X "$2" "127.0.0.1:8080$3" -H "Authorization: Bearer $1" ${4:+--json} ${4:+"$4"}; echo; }
    token() { call $ADMIN_TOKEN POST /accounts/$1/token | cut -d'"' -f4; }

    call $ADMIN_TOKEN POST /schools '{"name": "Oak"}'
    call $ADMIN_TOKEN PUT /schools/1/schedules/2026-08-01 '{"periods": [
      {"period": 1, "starts": "08:00", "ends": "10:00"}, {"period": 2, "starts": "10:15", "ends": "12:15"}]}'
    call $ADMIN_TOKEN PUT /rates/2026-08-01 '{"daily_cents": 10000, "long_term_daily_cents": 15000,
      "full_day_minutes": 240, "long_term_days": 3}'
    call $ADMIN_TOKEN POST /accounts '{"name": "Tom", "role": "teacher", "school_id": 1}'
    call $ADMIN_TOKEN POST /accounts '{"name": "Sue", "role": "secretary", "school_id": 1}'
    call $ADMIN_TOKEN POST /accounts '{"name": "Ann", "role": "substitute"}'
    TOM=$(token 2) SUE=$(token 3) ANN=$(token 4)

    call $TOM POST /absences '{"first_day": "2026-10-05", "last_day": "2026-10-07"}'
    call $ANN POST /timesheets '{"teacher_id": 2, "day": "2026-10-05", "periods": [1, 2]}'
    call $ANN POST /timesheets '{"teacher_id": 2, "day": "2026-10-07", "periods": [1, 2]}'
    call $SUE POST /entries/confirm '{"entry_ids": [1, 2, 3, 4]}'
    call $ADMIN_TOKEN POST /payrolls '{"last_day": "2026-10-09"}'   # $200, and 2 uncovered periods

    call $ANN POST /timesheets '{"teacher_id": 2, "day": "2026-10-06", "periods": [1, 2]}'
    call $SUE POST /entries/confirm '{"entry_ids": [5, 6]}'
    call $ADMIN_TOKEN POST /payrolls '{"last_day": "2026-10-23"}'   # back pay of $50, $150 and $50
    kill $!

## Routes

Each request has its caller's token in an `Authorization: Bearer` header. Bodies and replies are JSON.

| Route | Who | What |
|-|-|-|
| `POST /schools` | pay office | `name` |
| `PUT /schools/:id/schedules/:first_day` | pay office | The periods' times, from that day until the next schedule. Their numbers may come in any order |
| `POST /holidays`, `DELETE /holidays/:id` | pay office | `first_day`, `last_day`, and `school_id` unless it's the whole district's |
| `PUT`, `DELETE /rates/:first_day` | pay office | The rates and thresholds, from that day until the next ones. `max_excused_days` is 5 if it's left out |
| `POST /accounts` | pay office | `name`, `role`, and `school_id` for a `teacher` or `secretary`. The other roles are `substitute` and `pay_office` |
| `PUT /accounts/:id/name` | pay office | `name`. Replies with the account |
| `POST`, `DELETE /accounts/:id/token` | pay office | Replaces or revokes the account's bearer token |
| `GET /schools`, `/schools/:id/schedules/:day`, `/holidays`, `/rates` | everyone | |
| `GET /accounts?role=&school_id=` | everyone | Yourself and the teachers. Secretaries also see substitutes, and the pay office everyone |
| `POST /absences`, `DELETE /absences/:id` | teacher, pay office | `first_day`, and optionally `last_day` and `periods`. The pay office names a `teacher_id`. The leave gains any of its days or periods that the calendar adds later |
| `POST /timesheets`, `DELETE /entries/:id` | substitute | `teacher_id`, `day` and `periods`. Each period becomes an entry |
| `POST /entries/confirm`, `/entries/reject` | secretary | Up to 500 `entry_ids`, all or none |
| `GET /absences`, `/entries?status=` | everyone | Your own, a secretary's school's, or all for the pay office |
| `POST /excuses`, `DELETE /excuses/:id` | pay office | `substitute_id`, `first_day`, and optionally `last_day` |
| `GET /excuses?substitute_id=` | substitute, pay office | Your own excuses, or everyone's |
| `GET /accounts/:id/runs` | that substitute, pay office | The runs in all of their reported and confirmed work, closed or not |
| `GET /payrolls/preview?last_day=` | pay office | The report that a close would give |
| `POST /payrolls` | pay office | Closes the days up to `last_day` |
| `GET /payrolls`, `/payrolls/:id` | pay office | Closed payrolls, and one's report |
| `GET /pay-lines?substitute_id=` | substitute, pay office | Your own lines, or everyone's |

Lists, apart from the rates and runs, take `limit` and `after` (the last page's `next`). Absences,
entries and pay lines also take `first_day` and `last_day`. A filter with an empty value, such as
`?substitute_id=`, means no filter. A query or a body with a name that its route doesn't take gets a
400, `unknown_name`, whose `field` is that name. Only `/healthz` ignores its query.

A write may have an `idempotency-key` header, so that repeating it within a day gets the first reply and
changes nothing. A request for a token is the exception, since each one makes a new token. A reply of
over 1 MiB isn't kept, so repeating a close that large gets a 409, `already_done`. That payroll is
closed. To get it, find its `last_day` in `GET /payrolls`, and pass its `id` to `GET /payrolls/:id`.

A report has `totals` by substitute, `pay_lines` for its own days, `back_pay` for earlier ones, and the
`uncovered` and `unsupported` periods. An unsupported period's `reason` is `unconfirmed`,
`no_absence`, `excused`, `period_taken`, `two_places`, `no_school` or `rejected`.

Each total has a `substitute_name`, each uncovered period a `teacher_name`, and each unsupported period
both.

Runs come in order of `first_day` and then `teacher_id`. Each has:
- `teacher_id` and `school_id`.
- `first_day` and `last_day`, its first and last days worked.
- `worked_days`, its length, and `excused_days`, the school days missed between those two.
- `long_term_on`, the day when it first reached the length then in force, or null.
- `broken_on`, the first school day after `last_day` that's unexcused or over the limit. It's null
  unless that day is before today, in UTC.

## What is proved, and what is only tested

No proof can see what a SQL statement does. So the proofs are about the data that the code is given,
and loading and saving that data is only tested. "Work" here means periods that were reported, claimed
and confirmed.

### Proved of the calculation
- The check before a confirmation finds a conflict exactly when the period already has a substitute,
  or this one is confirmed for any of the same minutes.
- School days are exactly the weekdays that aren't a holiday of that school or of the district.
- A run is broken exactly when a school day has no work for its teacher, unless that day is excused and
  within its `max_excused_days`.
- Every day of a run is long-term once the run reaches the `long_term_days` in force on one of its days
  worked. No other day is.
- Adding an excuse never lowers what any date earns.
- A substitute's list of runs covers every day that they worked. A run is shown as long-term exactly if
  a close of the same work would give it the higher rate.
- A close's lines, added to what was paid before, come to exactly what each date earns at all schools
  together, at that date's rates. That includes half days, and days that are only partly long-term.
- A date with work is paid at least half an ordinary day and at most one long-term day, and a date with
  none is paid nothing. More minutes, or more long-term ones, never earn less.
- A report has each line once, in `pay_lines` or `back_pay`. The lines add up to `total_cents`, and so
  do the `totals`, whatever people are called. Each name is the one that was loaded for the id beside it.

### Proved of every route
These steps always come first, in the same transaction:
- Before an entry is confirmed, the code finds that it's a school day, that the day's schedule has the
  period, that the substitute isn't excused, and that no confirmed entry conflicts.
- Before an absence is withdrawn, or a holiday or an excuse is added, it looks for confirmed work and
  finds none.
- Before an absence is withdrawn, it calls the step that takes that date out of the teacher's leaves.
- Before it changes a teacher's leaves, decides an entry, or finds the periods for a report or a
  timesheet, it calls the step that takes a lock against changes to the calendar. That those changes
  take the same locks, and that the locks keep them apart, is only tested.

These proofs cover the one function that makes each change, so a statement elsewhere could skip the
steps. src/main.stet limits which code may use the present ways to write those rows. That neither that
code nor src/access.stet goes around the steps is only tested.

The compiler checks that, outside src/access.stet, only the pay office's requests can change an account.
That nothing in that file changes one is only tested, and so is signing in.

### Checked as it runs
The database enforces these rules, and they're tested by statements that go around the routes:
- A period has one confirmed substitute, and nobody is confirmed for two places at once.
- A confirmed entry is on a weekday, and each decision names a secretary of the entry's school.
- An absence, a holiday or an excuse can't be moved.
- A closed payroll's rows can't be changed, deleted or added to. They include a name for everyone in it.
- A new payroll ends after the others, and pays for no day after its own last. Just the days that
  were closed already are back pay. Each line's `paid_before_cents` is what earlier payrolls paid
  that substitute for that date, and its `cents` make that up to `earned_cents`.

The database doesn't stop another program from deleting a confirmed entry's absence, or from putting a
holiday on a day of confirmed work or the reverse, since those rules slowed concurrent writes by 25% to
90%. Nor does it keep excuses and confirmed work apart, or check an entry's period and times against
its schedule.

The proofs about runs need the work in order, and that's checked on every close and every list of runs.

### Only tested
Generated histories are compared with a plain model, on every request and every field of every report
and run. They include withdrawals, and corrections to rates, schedules, holidays, excuses and names.
That's the main test of these parts, which aren't proved:
- All of the SQL is only tested. It matches entries to absences, adds up a teacher's periods, and keeps
  entries' times in step with schedules.
- So is copying holidays, excuses and earlier pay into the calculation, and copying lines out of it.
- So are the minutes and half days that a line shows, each substitute's own total, the uncovered and
  unsupported lists, and the order, counts and exact dates of listed runs.
- So is accepting every valid request.

Other tests cover the rest:
- The right names are loaded and saved with a payroll, and a rename changes only that account's name.
- Pay is never taken back for a rejection unless the entry is listed. That's tried for every mix of
  confirming and rejecting it before three closes.
- A leave has every period that's held on its dates, and a withdrawn one doesn't come back, over
  generated changes to holidays and schedules.
- Requests that depend on each other keep the rules when they're sent at once. src/races.tests has the
  pairs that are tried, and another test crashes the server during a close.
- A close, a holiday's removal and a schedule each succeed at the first try, and so do the writes beside
  them, with idempotency keys and without. test/overlaps.py and slow/long-changes.py try that.
- Each route reads or refuses every name in its query.
- Each route lets people see and do only what they may. No reply to a teacher, a secretary or another
  substitute changes with a substitute's pay lines. But the rates are public, so whoever may see
  someone's entries can work out roughly what they earn.

`stet prove --thorough` runs the proofs, and `stet test --thorough --scripts` runs the tests. The two
scripts in slow/ are run by hand, as slow/district.py explains.

## Time and memory

A close reads the district's whole history. With 5,000 teachers and three years of it (1.2 million
absent periods), one takes 10 to 35 seconds and about 100 MB. slow/large-district.py measures that.
With ten years, it takes 30 seconds or more. Removing a year's holiday from 250 teachers' leaves, which
adds 390,000 absent periods, takes 7 to 17 seconds. Listing a substitute's runs takes about 10 ms, and
0.3 seconds for 5,000 of them with 9,500 excuses. A report of 400,000 periods takes about 300 MB if
each has a name of 200 ASCII characters, and 1.1 GB if those take four bytes each.

NOTES.md says which requests wait while a close, a holiday's removal or a schedule is being saved.

## Upgrading

Stop every copy of the older build before you start the new one, because an older build doesn't keep
the newer rules. The new one updates the database as it starts. An older build may refuse to start on
it afterward, so take a backup first if you might go back.

Your data is kept. What was saved before a feature existed acts like this:
- An absence from before leaves could grow doesn't gain a day or a period that's added inside its leave,
  unless it's reported again.
- A rejected entry from before rejections were counted is listed once more by the next close, if it may
  have been paid since a payroll listed it.
- Rates from before there were excuses have a `max_excused_days` of 5.
- A payroll from before reports had names shows the names that people had then, and keeps them.
