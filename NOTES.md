# Notes

## Rules that must always hold

1. An absent period pays at most one substitute.
2. Nobody is paid for two places at once, or for more than a full day on one date.
3. A period is paid only if the teacher reported it, the substitute claimed it and the school's
   secretary confirmed it.
4. A long-term run earns the higher rate from its first day, and school holidays never break it.
5. After each close, a substitute has been paid exactly what they've earned so far, once, however late
   their timesheets were and whatever overlapped the close.
6. A closed payroll never changes.
7. Each name in a report belongs to the person whose id is beside it. A preview or a close has their
   current name, even for an earlier day. A closed payroll keeps that name, even if it was misspelt.
8. Only the pay office can change a name, and that never changes what anyone is paid.
9. Only the pay office and the substitute can see that substitute's pay, and a secretary decides only
   for their own school.
10. When a paid entry is rejected and stays so, the next close lists it.
11. If a teacher's report was accepted, each period of it that's held is absent, even on a closed day,
    whether the holidays and schedules were set before the report or after. A report that names its
    periods covers only those. Only a withdrawal makes an exception: its period never comes back, and
    its date gains nothing from any earlier report, even one that didn't name that period. A later
    report of that date counts as usual.
12. Nobody is both excused and confirmed on one date, even when the two requests arrive together.
13. Adding an excuse never lowers what any date earns.
14. A close up to today gives the higher rate to exactly the runs that are shown as long-term.
15. A request never succeeds with a name in its query ignored, except at `/healthz`.
16. A close or a holiday's removal succeeds the first time it's sent, while people report, claim,
    confirm or change tokens at one write a second, with idempotency keys or without. So do those writes.
17. A revoked or replaced token stops working by the time that's answered, though a request that it had
    already let in goes on to its end.

## Other rules

### School days and schedules
- School days are Monday to Friday, apart from holidays. The summer is only a holiday if it's listed.
- A schedule lists its periods in order of time, with no overlap and no number twice, and reads back in
  that order. So does a day in the reply to a report or a timesheet. A payroll's lists have a day's
  periods in order of number.
- A schedule is refused if it leaves out a period that has a confirmed entry, or would put a
  confirmed substitute in two places. A pending entry that it leaves out is listed as `no_school`.

### Reports, timesheets and decisions
- An absence, a timesheet or a confirmation may come after its day is closed. The absence may come
  last of the three.
- Reporting or claiming a period a second time adds nothing.
- A report skips the days with no school, and each period on the days that lack it. It's refused with
  `no_such_period` only if a period that it names is held on none of its school days.
- Nothing can be claimed or confirmed for a day with no school, or a period that its schedule lacks.
- While an entry is confirmed, its absence can't be withdrawn, and its day can't become a holiday.
  A confirmation that races a withdrawal may end as `no_absence`.
- A substitute can only withdraw a pending entry. A secretary can reverse any decision.
- When two claims collide, the one that's confirmed first wins. The other can't be confirmed until a
  secretary rejects the first.

### Runs and excuses
- A run is one substitute's days of covering one teacher. A day counts if they were paid for at least
  one of that teacher's periods, so two people who share an absence can each have a run.
- A run becomes long-term on a day when its length reaches the `long_term_days` in force that day.
  Holidays and excused days add nothing to its length, and a close only counts up to its own last day.
- A missed school day ends a run, unless it's excused and within the limit. The nth in a row is within
  the limit if the `max_excused_days` in force on that date is at least n. Weekends and that school's
  holidays aren't counted, and the count starts afresh after each day worked for that teacher.
- An excuse covers all of its dates at every school, whether or not there's school then, and even if
  the teacher was back at work. Excuses may overlap.
- An excused day earns nothing. Another substitute may cover it without ending the run. Otherwise its
  periods are uncovered.
- An excuse is refused with `work_confirmed` if the substitute has a confirmed entry on any of its
  dates, even one with no absence. So a day spent with another teacher can't be excused.
- An excused date may be claimed. Confirming it is refused with `excused`, unless another refusal
  applies to that entry. A close lists it as `excused`, in place of `unconfirmed` or `no_absence`.

### Pay
- Any paid time at all, even one period, is a half day. It's a full day once the minutes at all
  schools together reach the pay office's threshold. Gaps between periods don't count.
- If only part of a day is long-term, those minutes are sized by themselves. If they make a half day
  within a full one, one half is paid at each rate.
- A half day is half of the daily rate, and a day's pay is rounded up to the cent. The long-term rate
  can't be below the daily one.
- Rates, schedules, holidays, excuses and decisions may be corrected for past days. The next payroll has
  the difference, up or down, as back pay. A substitute's total for a payroll can be negative, and
  collecting it is left to the pay office.

### Closing a payroll
- A close's last day is after the previous close's. Neither it nor a timesheet's day may be later than
  today, in UTC.
- A close is refused with `no_rates` while there's work to pay from before the first rates. So is the
  list of a substitute's runs, if that work is theirs.
- A close pays what was owed at one moment, just after it's sent. Later changes go to the next close.
  Its `closed_at` is when it began to be saved, which may be many seconds after that moment.
- An uncovered period is listed once, by the first close that finds it with no confirmed substitute.
  It isn't uncovered while a holiday or a schedule has called it off.
- A close lists a rejected entry unless a payroll has already listed it as `rejected` and it hasn't
  been confirmed since. Any other unpaid entry is listed by every close.

### Who waits for a long change
- A close holds up no write but another close.
- Reports and withdrawals of absences wait while a holiday's removal or a schedule is adding to leaves.
  A school's timesheets and decisions wait while its schedule is being set.
- Each of those requests, whether it's the change or one that waits, may take up to ten minutes.

### Accounts and limits
- A teacher or a secretary belongs to one school. Someone who moves gets a new account, and a run
  doesn't carry over to it.
- Any account may be renamed, even if its token is revoked. It keeps its id, role, school and token, and
  so its runs. Two people may have the same name.
- ADMIN_TOKEN can only be revoked by changing the setting.
- The limits are dates from the year 2000, 366 days in a leave, a holiday or an excuse, absences and
  excuses up to 731 days ahead, periods numbered 0 to 30, daily rates up to $1,000,000, `long_term_days`
  and `max_excused_days` up to 1,000, 5,000 pending entries for a substitute, and names of 1 to 200
  characters.
