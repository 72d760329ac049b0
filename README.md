# Substitute Teacher Pay

An HTTP service on Postgres for one school district. Teachers report absences by period, substitutes
claim the periods they covered, and secretaries confirm them. Each payroll close prices every day
afresh and pays the difference from earlier payrolls, so a late timesheet brings its back pay by
itself, and so does excusing a missed day. NOTES.md has the pay rules.

## Running it

It needs Postgres 14 or later. `stet build` writes the program to tmp/main. This runs it at
127.0.0.1:8080 (or HOST and PORT), on the database in DATABASE_URL or else on a development one:

    export ADMIN_TOKEN=$(openssl rand -hex 16)
    kit/bin/with-database tmp/main &

ADMIN_TOKEN signs in as the pay office's first account. On an empty database, this sets up a school,
and pays a run of three days whose second timesheet is late:

    call() { curl -s -X "$2" "127.0.0.1:8080$3" -H "Authorization: Bearer $1" ${4:+--json} ${4:+"$4"}; echo; }
    token() { call $ADMIN_TOKEN POST /accounts/$1/token | cut -d'"' -f4; }

    call $ADMIN_TOKEN POST /schools '{"name": "Oak"}'
    call $ADMIN_TOKEN PUT /schools/1/schedules/2026-08-01 '{"periods": [
      {"period": 1, "starts": "08:00", "ends": "10:00"}, {"period": 2, "starts": "10:15", "ends": "12:15"}]}'
    call $ADMIN_TOKEN PUT /rates/2026-08-01 '{"daily_cents": 10000, "long_term_daily_cents": 15000,
      "full_day_minutes": 240, "long_term_days": 3}'
    call $ADMIN_TOKEN POST /accounts '{"name": "Tom", "role": "teacher", "school_id": 1}'
    call $ADMIN_TOKEN POST /accounts '{"name": "Sue", "role": "secretary", "school_id": 1}'
    call $ADMIN_TOKEN POST /accounts '{"name": "Ann", "role": "substitute"}'
    TOM=$(token 2) SUE=$(token 3) ANN=$(token 4)

    call $TOM POST /absences '{"first_day": "2026-10-05", "last_day": "2026-10-07"}'
    call $ANN POST /timesheets '{"teacher_id": 2, "day": "2026-10-05", "periods": [1, 2]}'
    call $ANN POST /timesheets '{"teacher_id": 2, "day": "2026-10-07", "periods": [1, 2]}'
    call $SUE POST /entries/confirm '{"entry_ids": [1, 2, 3, 4]}'
    call $ADMIN_TOKEN POST /payrolls '{"last_day": "2026-10-09"}'   # $200, and 2 uncovered periods

    call $ANN POST /timesheets '{"teacher_id": 2, "day": "2026-10-06", "periods": [1, 2]}'
    call $SUE POST /entries/confirm '{"entry_ids": [5, 6]}'
    call $ADMIN_TOKEN POST /payrolls '{"last_day": "2026-10-23"}'   # back pay of $50, $150 and $50

### Upgrading

Absences that were stored before the `create_leave_day` migration stay as they are. They don't gain a
day or a period that's added inside their leave, unless they're reported again. Stop any older build
before that migration, since a period that it withdrew could come back. It won't start afterward.

An entry from before rejections were counted doesn't say whether it was confirmed between two of
them. If it may have been paid since a payroll listed it as rejected, the next close lists it again.

A build from before excuses would confirm an excused date, and take back the pay that an excuse
brought. So stop it before you add one. It won't start after the `create_excuse` migration.

Payrolls that were closed before reports had names gain them in the `name_older_payrolls` migration,
and keep those. A build from before then can't close a payroll once it has run, and won't start again.

Stop any older build before the `add_leaves_turn` migration. It wouldn't wait for a holiday's removal or
a schedule, so a leave could miss a period, or an entry its new times. It won't start afterward.

## Routes

| Route | Who | What |
|-|-|-|
| `POST /schools` | pay office | `name` |
| `PUT /schools/:id/schedules/:first_day` | pay office | The periods' times, from that day until the next schedule. Their numbers may come in any order |
| `POST /holidays`, `DELETE /holidays/:id` | pay office | `first_day`, `last_day`, and `school_id` unless it's the whole district's |
| `PUT`, `DELETE /rates/:first_day` | pay office | The rates and thresholds, from that day until the next ones. `max_excused_days` is 5 if it's left out |
| `POST /accounts` | pay office | `name`, `role`, and `school_id` for a `teacher` or `secretary`. The other roles are `substitute` and `pay_office` |
| `PUT /accounts/:id/name` | pay office | `name`. Replies with the account |
| `POST`, `DELETE /accounts/:id/token` | pay office | Replaces or revokes the account's bearer token |
| `GET /schools`, `/schools/:id/schedules/:day`, `/holidays`, `/rates` | everyone | |
| `GET /accounts?role=&school_id=` | everyone | Yourself and the teachers. Secretaries also see substitutes, and the pay office everyone |
| `POST /absences`, `DELETE /absences/:id` | teacher, pay office | `first_day`, and optionally `last_day` and `periods`. The pay office names a `teacher_id`. The leave gains any of its days or periods that the calendar adds later |
| `POST /timesheets`, `DELETE /entries/:id` | substitute | `teacher_id`, `day` and `periods`. Each period becomes an entry |
| `POST /entries/confirm`, `/entries/reject` | secretary | Up to 500 `entry_ids`, all or none |
| `GET /absences`, `/entries?status=` | everyone | Your own, a secretary's school's, or all for the pay office |
| `POST /excuses`, `DELETE /excuses/:id` | pay office | `substitute_id`, `first_day`, and optionally `last_day` |
| `GET /excuses?substitute_id=` | substitute, pay office | Your own excuses, or everyone's |
| `GET /accounts/:id/runs` | that substitute, pay office | The runs in all of their reported and confirmed work, closed or not |
| `GET /payrolls/preview?last_day=` | pay office | The report that a close would give |
| `POST /payrolls` | pay office | Closes the days up to `last_day` |
| `GET /payrolls`, `/payrolls/:id` | pay office | Closed payrolls, and one's report |
| `GET /pay-lines?substitute_id=` | substitute, pay office | Your own lines, or everyone's |

Lists, apart from the rates and runs, take `limit` and `after` (the last page's `next`). Absences,
entries and pay lines also take `first_day` and `last_day`. A write may have an `idempotency-key` header.
A query or a body with a name that its route doesn't take gets a 400, `unknown_name`, whose `field` is
that name. Only `/healthz` ignores its query. A filter with an empty value, such as `?substitute_id=`,
means no filter.

A report has `totals` by substitute, `pay_lines` for its own days, `back_pay` for earlier ones, and the
`uncovered` and `unsupported` periods. An unsupported period's `reason` is `unconfirmed`,
`no_absence`, `excused`, `period_taken`, `two_places`, `no_school` or `rejected`.

Each total has a `substitute_name`, each uncovered period a `teacher_name`, and each unsupported period
both.

Runs come in order of `first_day` and then `teacher_id`. Each has:
- `teacher_id` and `school_id`.
- `first_day` and `last_day`, its first and last days worked.
- `worked_days`, its length, and `excused_days`, the school days missed between those two.
- `long_term_on`, the day when it first reached the length then in force, or null.
- `broken_on`, the first school day after `last_day` that's unexcused or over the limit. It's null
  unless that day is before today, in UTC.

## How sure it is

No proof can see what a SQL statement does. So these rules are proved of the data that the code is
given, and loading and saving that data is only tested. "Work" means periods that were reported,
claimed and confirmed.

**Proved of the calculation:**
- The check before a confirmation finds a conflict exactly when the period already has a substitute,
  or this one is confirmed for any of the same minutes.
- School days are exactly the weekdays that aren't a holiday of that school or of the district.
- A run is broken exactly when a school day has no work for its teacher, unless that day is excused and
  within its `max_excused_days`.
- Every day of a run is long-term once the run reaches the `long_term_days` in force on one of its days
  worked. No other day is.
- Adding an excuse never lowers what any date earns.
- A substitute's list of runs covers every day that they worked. A run is shown as long-term exactly if
  a close of the same work would give it the higher rate.
- Each day is priced at the rates in force on that day.
- A close's lines, added to what was paid before, come to exactly what each date earns at all schools
  together. That holds for half days, full days, and days that are only partly long-term.
- So a date with work ends up paid at least half an ordinary day and at most one long-term day, and
  a date with none is paid nothing. A date never earns less for more minutes, or more long-term ones.
- A report has each line once, in `pay_lines` or `back_pay`. They add up to `total_cents`, and so do
  its `totals`.
- Each name in a report is the one that was loaded for the id beside it.
- A report's amounts come from its lines alone, whatever people are called.

**Proved of every route.** It makes these checks first, in the same transaction:
- Before confirming an entry, it finds that it's a school day, that the day's schedule has the period,
  that the substitute isn't excused, and that no confirmed entry conflicts.
- Before withdrawing an absence, or adding a holiday or an excuse, it looks for confirmed work and
  finds none.
- Before withdrawing an absence, it also calls the code that takes that date out of the teacher's leaves.
- Before changing a teacher's leaves or deciding an entry, and before finding the periods for a report
  or a timesheet, it calls the code that checks that no change to the calendar is in its way. That those
  changes take the same locks, and that the locks keep them apart, is only tested.

Those proofs cover the one function that makes each change, so a statement elsewhere could skip the
checks. main.stet limits which code may use access.stet's present ways to write entries, absences,
leaves, holidays, excuses and schedules. That neither that code nor access.stet itself goes around the
checks is only tested.

**Checked by the compiler:** outside access.stet, a statement can only change an account with the pay
office as its caller. That nothing in access.stet changes one is only tested, as is signing in.

**Checked at run time by the database,** and tested by statements that go around the routes:
- A period has one confirmed substitute, and nobody is confirmed for two places at once.
- A confirmed entry is on a weekday, and each decision names a secretary of the entry's school.
- An absence, a holiday or an excuse can't be moved.
- A closed payroll's rows can't be changed, deleted or added to. They include a name for everyone in it.
- A new payroll ends after the others, and pays for no day after its own last. Just the days that
  were closed already are back pay. Each line's `paid_before_cents` is what earlier payrolls paid
  that substitute for that date, and its `cents` make that up to `earned_cents`.

The database doesn't stop another program from deleting a confirmed entry's absence, or from putting
a holiday and confirmed work on one day. Rules for those made concurrent writes take 25% to 90% longer.
Nor does it stop one from excusing a confirmed date or confirming an excused one, or check that an
entry's period and times are those of its day's schedule.
The order of the rows that runs are found in is checked on every close and every list of runs.

**Only tested:**
- All of the SQL, which includes matching entries to absences, adding up a teacher's periods, and
  keeping entries' times in step with schedules. So are copying holidays, excuses and earlier pay into
  the calculation and lines out of it, the minutes and half days that a line shows, each substitute's
  own total, the uncovered and unsupported lists, the order, counts and exact dates of listed runs, and
  that a valid request is accepted.
  Generated histories, with withdrawals and with corrected rates, schedules, holidays, excuses and names,
  are compared with a plain model on every request and every field of every report and run.
- That the right names are loaded and saved with a payroll, and that a rename changes only that
  account's name, and so none of the rows that pay is worked out from.
- That pay is never taken back for a rejection without the entry being listed, for every mix of
  confirming and rejecting it before three closes.
- That a leave has every period that's held on its dates, and that a withdrawn one doesn't come back,
  over generated changes to holidays and schedules.
- Races: a confirmation with another, a close, a holiday, an excuse, a schedule or a withdrawal; a
  schedule with a timesheet, a report or a withdrawal; a holiday's removal with another, a schedule, a
  report or a withdrawal; and a close with another, its own repeat, a rejection or a rename. Another
  test crashes the server during a close.
- That a close, a holiday's removal and a schedule each succeed at their first try, as do the reports,
  timesheets, decisions and token changes beside them, with idempotency keys and without.
  test/overlaps.py slows them down in a small district, and slow/long-changes.py uses the large one.
- That each route reads or refuses every name in its query.
- Who may see and do what, on every route. No reply to a teacher, a secretary or another substitute
  changes with a substitute's pay lines. But the rates are public, so whoever may see someone's
  entries can work out roughly what they earn.

A close reads the district's whole history. With 5,000 teachers and three years of it (1.2 million
absent periods), one takes 10 to 35 seconds and about 100 MB. slow/large-district.py measures that.
With ten years, it takes 30 seconds or more. Removing a year's holiday from 250 teachers' leaves, which
adds 390,000 absent periods, takes 7 to 17 seconds. Listing a substitute's runs takes about 10 ms, and
0.3 seconds for 5,000 of them with 9,500 excuses. A report of 400,000 periods takes about 300 MB if
each has a name of 200 ASCII characters, and 1.1 GB if those take four bytes each.
