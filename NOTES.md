# Notes

## Open questions

The spec is a brief. These are the choices that the district should confirm, each with what the
service does today.

1. **What is a run?** One substitute covering one teacher on consecutive school days. A day counts
   if they were paid for at least one of that teacher's periods, so two people who share an absence
   can each have a run. A single school day missed, for any reason, ends it.
2. **What is a half day?** Any paid time at all, even one period. It's a full day once the minutes
   at all schools together reach the pay office's threshold. Gaps between periods don't count.
3. **What does a day pay if only part of it is long-term?** The long-term minutes are sized by
   themselves. If they make a half day within a full one, one half is paid at each rate.
4. **May a mistake be taken back once it's paid?** Yes. If a secretary rejects a period that was
   paid, the next payroll has negative back pay. Otherwise, paying the right person would pay the
   period twice. A substitute's total for a payroll can be negative, and collecting it is left to
   the pay office.
5. **Who wins when two claims collide?** The one that's confirmed first. The other can't be
   confirmed until a secretary rejects the first.

## Rules that must always hold

1. An absent period pays at most one substitute.
2. Nobody is paid for two places at once, or for more than a full day on one date.
3. A period is paid only if the teacher reported it, the substitute claimed it and the school's
   secretary confirmed it.
4. A long-term run earns the higher rate from its first day, and school holidays never break it.
5. After each close, I've been paid exactly what I've earned so far, however late my timesheets were.
6. A closed payroll never changes.
7. Only the pay office and I can see my pay, and a secretary decides only for their own school.
