# Reviews

## 2027-01-08, at 91d7bf2

One bug, which stops a close but changes nothing. I found no wrong pay, wrong name or lost data, and
nobody could see or change what isn't theirs.

### Bug: a close with an `idempotency-key` gets a 503 when one person writes every few seconds

**Input.** Load `HISTORY` from slow/large-district.py, the district that README.md describes, and
close to 2024-12-13 and then a few later days. A close now takes 6 to 10 seconds. One request at a
time, confirm one pending entry every 2 seconds, each with a new `idempotency-key`. Meanwhile, send
`POST /payrolls` for the next day, with a new key of its own.

**The right answer** is a 201 with the payroll. README.md says that any write may have that header,
and warns of a 503 only when a thousand or two writes overlap a close. The owner accepted one "at
hundreds of writes a second" (the ticket in 3695ea0).

**What it did.** After 20 seconds and just ten other writes, it replied 503, "it can't be done now",
and closed nothing. Sending it again did the same. With one write every 5 seconds, it took 50 seconds
to get the 503. That was six tries out of six, with at most 70 keys used that day. So a district whose
client always sends keys can be unable to close its payroll while one secretary works.

The same close succeeded when only it had a key, or only the confirmations did. It also succeeded once
500 or 3,000 keys had been used that day, though sometimes in twice the time. With half a year's
history and a write every second, it succeeded in 4.4 seconds, against 1.4 without its key.

### For the owner to decide

Each of these follows NOTES.md or README.md, but could hurt someone. I saw each one. The amounts use
the schedule and rates in TICKET.md's cases.

1. **A short day can break a run, though there was nothing to cover.** A teacher is away for period 2
   from Monday to Thursday, and Wednesday's schedule is cut to period 1. A substitute who covers every
   period that's held gets $150, not $225, and the report lists nothing. An excuse mends it, if someone
   notices. If the schedule comes first, the whole report is refused with `no_such_period`, though
   NOTES.md reads as if that period were skipped.
2. **A day spent with another teacher ends a run, and can't be excused.** Monday, Tuesday and Thursday
   for one teacher, with Wednesday for another, pay $400. Staying home with an excuse would pay $450.
3. **Withdrawing one period stops the whole date from growing.** A teacher reports a day, withdraws
   period 1 by mistake and reports that period again. A schedule then splits the day in three. The
   substitute who covers it all gets $50, not $100, and the close lists period 3 as `no_absence`.
4. **A teacher can withdraw an absence that has been claimed but isn't yet confirmed.** The secretary's
   confirmation still succeeds, and the work is unpaid and listed as `no_absence`. When the two were
   sent together, that happened 100 times out of 100.
5. **Claiming a rejected period again gets a 201, but reaches nobody.** Its `entries` are empty, the
   secretary has nothing pending, and the next close lists nothing. Nor can the entry be withdrawn.
6. **One rejection can take back a whole run's higher rate.** Rejecting the middle day of three makes
   the next total -$250, which is left to the pay office to collect. Another program that deletes that
   day's absences does the same, and the database allows it.
7. **A run ends without warning** when its teacher moves school, or across a break that nobody listed
   as a holiday. Three days then pay $300, not $450. Listing the holiday later brings the back pay.
8. **A closed payroll keeps a name that has since been corrected.** That's NOTES.md's open question.
9. **`DELETE /accounts/1/token` replies 204, but ADMIN_TOKEN still works.** Someone who's revoking a
   leaked token could think that they had.
10. **The 503 that README.md warns of comes below "hundreds of writes a second".** Four secretaries
    sending at most 160 a second between them failed a large close, and 370 of their own 1,050 writes.

### What I tried

All of it was on the built program, with Postgres 15.

- 45 random histories with corrected holidays, schedules, rates, excuses and names, compared with my own
  model of pay and runs. Thirty had twelve callers on two copies of the server, and in fifteen of
  those one copy was killed and restarted. Every date's pay agreed, and no closed payroll changed.
- Odd names through a rename, a close, a repeat and a later read: NUL, `NULL`, quotes, backslashes, line
  breaks, combining marks and 200 emoji. A name that's only a space or a line break is accepted.
- Extreme ids, dates and times, pages of one item, and cursors from another list or another caller.
- Strangers, a revoked token, another caller's idempotency key, and a batch with another school's entries.
- On the large district, a backdated raise with 178,558 lines of back pay (22 seconds), and closes
  beside reads, or up to 30 writes a second with no keys. On half a year of it, a kill while a close was
  saving, and then two closes at once. It paid once, and just what the preview showed.

I didn't try an upgrade from an older build, or the report that README.md says takes 1.1 GB.

## 2027-01-08, a second review, at 0d1bcd9

Two more bugs. Each stops a long write and changes nothing, and neither involves an `idempotency-key`.
The code is as it was, so the bug above is still open. I found no wrong pay, wrong name or lost data.

### Bug 1: a close gets a 503 while the pay office revokes or replaces tokens

**Input.** Load `HISTORY` from slow/large-district.py, and close to 2024-11-11. A preview to 2024-11-18
has 479 totals. Every 8 seconds, send `DELETE /accounts/:id/token` for another of those substitutes, as
a clerk would with a list of people who have left. Meanwhile, send `POST /payrolls` for 2024-11-18.

**The right answer** is a 201 with the payroll, in about 10 seconds. A token plays no part in a report.
README.md warns of a 503 only when a thousand or two writes overlap a close, and the owner accepted one
"at hundreds of writes a second".

**What it did.** After 99 seconds and 12 other writes, it replied 503, "it can't be done now", and closed
nothing. Sent again, it did the same after 120 seconds. With `POST /accounts/:id/token` every 3 seconds,
a close to 2024-11-15 got the 503 after 131 seconds. That's three tries out of three.

A close took 10 or 11 seconds when the tokens were those of people outside its report, or when people
in it were renamed. It also succeeded beside a single revocation. With two months' history and a
revocation every second, it succeeded in 7 seconds, against 2 with none.

### Bug 2: removing a year's holiday gets a 503 while teachers report absences for another date

This needs a far longer holiday than most, as when its last day was given the wrong year.

**Input.** It's README.md's own example. On the same district, add a district holiday from 2026-01-06 to
2027-01-06. Put 250 teachers on leave on each of its weekdays, as `grow_leaves` in that script does, but
with `day + 1463`. Every 10 seconds, have one teacher send `POST /absences` for 2027-01-11, which is
outside the holiday. Meanwhile, send `DELETE /holidays/:id`.

**The right answer** is a 204. README.md says that this takes about 7 seconds, and warns of a 503 only
during a close.

**What it did.** After 100 seconds and ten reports, it replied 503, and the holiday stayed. With a
report every 3 seconds, the 503 came after 30 seconds. That's four tries out of four. Each time, it then
succeeded in 14 to 18 seconds with nobody reporting. With a report every 3 seconds, a holiday of eleven
weeks was removed in 18 seconds. One of two weeks takes under a second.

### More for the owner to decide

I saw each of these, and none breaks a written rule. They use the schedule, rates and month of
TICKET.md's cases.

11. **A canceled leave can bring a new absence.** The 14th is a holiday. A teacher reports the 13th to
    the 15th, and then withdraws every period, so that none of the leave shows. When the holiday is
    removed, they're absent on the 14th, and the close lists it as uncovered. Until then, nobody could
    see or withdraw that part of the leave.
12. **A raise can take pay back.** With `max_excused_days` at 10, a substitute works the 5th, 6th and
    15th, is excused between them, and gets $450. Those rates are replaced with $105 and $155, leaving
    that field out. It goes back to 5, and the next close pays -$135, not $15.
13. **A schedule for one short day shortens every later day too,** unless another is set after it. The
    5th to the 9th are paid $750. A schedule from the 6th with two one-hour periods makes the next close
    take back $300, not $75. A schedule can be replaced, but not removed.
14. **A list ignores a filter that it doesn't have.** `GET /pay-lines?payroll_id=999999` replies 200
    with a full page of other payrolls' lines. Whoever paid from such a list would pay old lines again.

### What I tried

All of it was on the built program, with Postgres 15. Apart from the above, it all held.

- Upgrades. Twenty random histories began on 30961f1's build, and went on with b5cbe02's and then this
  one. Each date's pay agreed with my own model after all 492 closes. The old payrolls read as before,
  with the right names added, and their keys repeated their first replies. Neither old build would restart.
- A dump and a restore, and deleting or truncating a closed payroll's rows, which is refused.
- The 1.1 GB report: 393,000 periods with names of 200 emoji, closed in 41 seconds and read back the same.
- Closes beside reports, timesheets and batches of confirmations together, at up to 30 writes a second.
  A schedule backdated three years beside timesheets, and 100 secretaries confirming at once.
- A new district's first two months, with 60,000 periods, all through the routes. And 130,000 holidays.
- Cutting a close's connection to the database. It saved nothing, and the next try matched the preview.
- Repeating a keyed write after it was undone, which doesn't redo it. Repeating a keyed close of 10,000
  lines gets a 409, `already_done`, since the library keeps no reply over 1 MiB.
- Fifteen large previews at once. All succeeded, but they used up the database's connections, and one
  timesheet got a 503 after 30 seconds.

I didn't try ten years of history, or an upgrade of the large district.
