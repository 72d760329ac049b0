# Substitute Teacher Pay

An HTTP service on Postgres for one school district. Teachers report absences by period, substitutes
claim the periods they covered, and secretaries confirm them. Each payroll close prices every day
afresh and pays the difference from earlier payrolls, so a late timesheet brings its back pay by
itself. NOTES.md has the pay rules, and the questions that the district should settle.

## Running it

It needs Postgres 14 or later. `stet build` writes the program to tmp/main. This runs it at
127.0.0.1:8080 (or HOST and PORT), on the database in DATABASE_URL or else on a development one:

    export ADMIN_TOKEN=$(openssl rand -hex 16)
    kit/bin/with-database tmp/main &

ADMIN_TOKEN signs in as the pay office's first account. On an empty database, this sets up a school,
and pays a run of three days whose second timesheet is late:

    call() { curl -s -X "$2" "127.0.0.1:8080$3" -H "Authorization: Bearer $1" ${4:+--json} ${4:+"$4"}; echo; }
    token() { call $ADMIN_TOKEN POST /accounts/$1/token | cut -d'"' -f4; }

    call $ADMIN_TOKEN POST /schools '{"name": "Oak"}'
    call $ADMIN_TOKEN PUT /schools/1/schedules/2026-08-01 '{"periods": [
      {"period": 1, "starts": "08:00", "ends": "10:00"}, {"period": 2, "starts": "10:15", "ends": "12:15"}]}'
    call $ADMIN_TOKEN PUT /rates/2026-08-01 '{"daily_cents": 10000, "long_term_daily_cents": 15000,
      "full_day_minutes": 240, "long_term_days": 3}'
    call $ADMIN_TOKEN POST /accounts '{"name": "Tom", "role": "teacher", "school_id": 1}'
    call $ADMIN_TOKEN POST /accounts '{"name": "Sue", "role": "secretary", "school_id": 1}'
    call $ADMIN_TOKEN POST /accounts '{"name": "Ann", "role": "substitute"}'
    TOM=$(token 2) SUE=$(token 3) ANN=$(token 4)

    call $TOM POST /absences '{"first_day": "2026-10-05", "last_day": "2026-10-07"}'
    call $ANN POST /timesheets '{"teacher_id": 2, "day": "2026-10-05", "periods": [1, 2]}'
    call $ANN POST /timesheets '{"teacher_id": 2, "day": "2026-10-07", "periods": [1, 2]}'
    call $SUE POST /entries/confirm '{"entry_ids": [1, 2, 3, 4]}'
    call $ADMIN_TOKEN POST /payrolls '{"last_day": "2026-10-09"}'   # $200, and 2 uncovered periods

    call $ANN POST /timesheets '{"teacher_id": 2, "day": "2026-10-06", "periods": [1, 2]}'
    call $SUE POST /entries/confirm '{"entry_ids": [5, 6]}'
    call $ADMIN_TOKEN POST /payrolls '{"last_day": "2026-10-23"}'   # back pay of $50, $150 and $50

## Routes

| Route | Who | What |
|-|-|-|
| `POST /schools` | pay office | `name` |
| `PUT /schools/:id/schedules/:first_day` | pay office | The periods' times, from that day until the next schedule |
| `POST /holidays`, `DELETE /holidays/:id` | pay office | `first_day`, `last_day`, and `school_id` unless it's the whole district's |
| `PUT`, `DELETE /rates/:first_day` | pay office | The rates and thresholds, from that day until the next ones |
| `POST /accounts` | pay office | `name`, `role`, and `school_id` for a `teacher` or `secretary`. The other roles are `substitute` and `pay_office` |
| `POST`, `DELETE /accounts/:id/token` | pay office | Replaces or revokes the account's bearer token |
| `GET /schools`, `/schools/:id/schedules/:day`, `/holidays`, `/rates` | everyone | |
| `GET /accounts?role=&school_id=` | everyone | Yourself and the teachers. Secretaries also see substitutes, and the pay office everyone |
| `POST /absences`, `DELETE /absences/:id` | teacher, pay office | `first_day`, and optionally `last_day` and `periods`. The pay office names a `teacher_id` |
| `POST /timesheets`, `DELETE /entries/:id` | substitute | `teacher_id`, `day` and `periods`. Each period becomes an entry |
| `POST /entries/confirm`, `/entries/reject` | secretary | Up to 500 `entry_ids`, all or none |
| `GET /absences`, `/entries?status=` | everyone | Your own, a secretary's school's, or all for the pay office |
| `GET /payrolls/preview?last_day=` | pay office | The report that a close would give |
| `POST /payrolls` | pay office | Closes the days up to `last_day` |
| `GET /payrolls`, `/payrolls/:id` | pay office | Closed payrolls, and one's report |
| `GET /pay-lines?substitute_id=` | substitute, pay office | Your own lines, or everyone's |

Lists, apart from the rates, take `limit` and `after` (the last page's `next`). Absences, entries and
pay lines also take `first_day` and `last_day`. A write may have an `idempotency-key` header.

A report has `totals` by substitute, `pay_lines` for its own days, `back_pay` for earlier ones, and the
`uncovered` and `unsupported` periods. An unsupported period's `reason` is `unconfirmed`,
`no_absence`, `period_taken`, `two_places`, `no_school` or `rejected`.

## How sure it is

**Proved,** for the rows that the calculation is given:
- The check before a confirmation finds a conflict exactly when the period already has a substitute,
  or this one is confirmed for any of the same minutes.
- A day is long-term exactly when its run gets long enough, and then so is each day of that run. Only a
  missed school day breaks a run, and a holiday is never a school day.
- A date pays at most one long-term day, and any work pays at least half an ordinary day. A full day
  that's all ordinary, or all long-term, pays exactly that rate. More minutes, or more of them long-
  term, never pay less.
- A close's lines, added to what was paid before, come to exactly what each date is priced at, and to
  nothing for a date with no work.
- The rates found for a day are the latest that had started by then.

**Enforced by the database,** and tested: a period has one confirmed substitute, nobody is confirmed
for two places at once, and a closed payroll's rows can't be changed, deleted or added to.

**Only tested:** the SQL that matches entries to absences and that loads and saves all of the above,
that the other weekdays are school days, adding up a date's minutes, the exact price of half and
mixed days, the uncovered and unsupported lists, and who may see and do what. Generated histories
are compared with plain models, and other tests race confirmations and closes, and crash the server
during a close.

A close reads the district's whole history. With 5,000 teachers and three years of it (1.2 million
absent periods), one takes about 13 seconds and under 100 MB. slow/large-district.py measures that.
