// What a close owes one substitute. Each date is priced afresh from everything that's known, and is
// paid the difference from what earlier payrolls paid for it. So back pay needs no rule of its own.
import ./calendar { Calendar }
import ./days { Workday, day_off }
import ./excused_days { Excused, Span }
import ./rates { Dated }
import ./runs { Cover, Shift }

// `cents` is negative if the date was overpaid.
pub data Line { workday: Workday, paid_before_cents: Int, cents: Int }

// Whether the line shows what was paid before, and makes that up to what it says was earned.
spec fn Line.follows(self, paid_cents: Int) -> Bool {
  @paid_before_cents == paid_cents and paid_cents + @cents == @workday.cents
}

// What a date has been paid, once `lines` are paid too.
spec fn paid_after(paid: Map<Int, Int>, lines: Map<Int, Line>, day: Int) -> Int {
  (paid.get(day) else 0) + (lines.get(day)?.cents else 0)
}

spec fn minutes_on(covers: [Cover], day: Int) -> Int {
  covers.sum(cover => if cover.day == day { cover.minutes } else { 0 })
}

spec fn long_term_minutes_on(
  calendar: Calendar,
  excused: Excused,
  covers: [Cover],
  day: Int,
) -> Int {
  range_list(0, covers.size).sum(at => {
    cover = covers[at]
    if cover.day == day and runs.is_long_term(calendar, excused, covers, at) {
      cover.minutes
    } else {
      0
    }
  })
}

// What the date of `cover` earns, for its work at all schools together.
spec fn earned(calendar: Calendar, excused: Excused, covers: [Cover], cover: Cover) -> Int {
  days.cents_for(
    minutes_on(covers, cover.day),
    long_term_minutes_on(calendar, excused, covers, cover.day),
    cover.rates,
  )
}

// Adding excuses never lowers what any date earns.
pub proof fn excuses_never_lower_pay(
  calendar: Calendar,
  history: [Dated],
  excuses: [Span],
  more: [Span],
  covers: [Cover],
  cover: Cover,
) {
  require every excuse in excuses { more.has(excuse) }
  claim earned(calendar, Excused(excuses, history), covers, cover)
    <= earned(calendar, Excused(more, history), covers, cover)

  spec before = Excused(excuses, history)
  spec after = Excused(more, history)
  prove every at in 0..covers.size {
    if runs.is_long_term(calendar, before, covers, at) {
      runs.is_long_term(calendar, after, covers, at)
    }
  } by {
    runs.stays_long_term(calendar, before, after, covers, at)
  }
}

pub spec fn has_one_rate_a_day(covers: [Cover]) -> Bool {
  every a in covers {
    every b in covers {
      if a.day == b.day { a.rates == b.rates }
    }
  }
}

// Each Map's keys are day numbers.
pub fn lines_due(
  calendar: Calendar,
  excused: Excused,
  covers: [Cover],
  paid: Map<Int, Int>,
) -> Map<Int, Line> {
  proved require has_one_rate_a_day(covers)

  // Once these lines are paid, each date has been paid exactly what it earns.
  claim every cover in covers {
    paid_after(paid, result, cover.day) == earned(calendar, excused, covers, cover)
  }

  // Whoever worked has had at least half an ordinary day, and nobody more than one long-term day.
  claim every cover in covers {
    cover.rates.daily_cents
      <= 2 * paid_after(paid, result, cover.day)
      <= 2 * cover.rates.long_term_daily_cents
  }

  claim every day, line in result { line.follows(paid.get(day) else 0) }

  // A date with no work ends up paid nothing.
  claim every day: Int {
    if covers.all(cover => cover.day != day) { paid_after(paid, result, day) == 0 }
  }

  shifts = runs.mark_long_term(calendar, excused, covers)
  workdays = days.build(shifts)
  prove every cover in covers {
    (workdays.get(cover.day) else day_off).cents == earned(calendar, excused, covers, cover)
  } by {
    is_what_was_earned(
      calendar,
      excused,
      covers,
      shifts,
      cover,
      workdays.get(cover.day) else day_off,
    )
  }

  differences(workdays, paid)
}

proof fn is_what_was_earned(
  calendar: Calendar,
  excused: Excused,
  covers: [Cover],
  shifts: [Shift],
  cover: Cover,
  workday: Workday,
) {
  require has_one_rate_a_day(covers), covers.has(cover), shifts.size == covers.size
  require every at, shift in shifts {
    shift.cover == covers[at]
      and shift.is_long_term == runs.is_long_term(calendar, excused, covers, at)
  }

  require days.adds_up(workday, shifts.filter(shift => shift.cover.day == cover.day))
  claim workday.cents == earned(calendar, excused, covers, cover)

  spec that_day = shifts.filter(shift => shift.cover.day == cover.day)
  prove that_day.size > 0
  prove that_day.sum(shift => shift.cover.minutes) == minutes_on(covers, cover.day)
  prove that_day.filter(shift => shift.is_long_term).sum(shift => shift.cover.minutes)
    == long_term_minutes_on(calendar, excused, covers, cover.day)
}

fn differences(workdays: Map<Int, Workday>, paid: Map<Int, Int>) -> Map<Int, Line> {
  claim every day: Int {
    paid_after(paid, result, day) == (workdays.get(day) else day_off).cents
  }

  // A date that has been paid in full gets no line.
  claim every _, line in result { line.cents != 0 }
  claim every day, line in result { line.follows(paid.get(day) else 0) }

  var lines = Map<Int, Line>()
  dates = workdays.keys() + paid.keys()
  for at, day in dates {
    invariant every other: Int {
      (lines.get(other)?.cents else 0)
        == if dates[..at].has(other) {
          (workdays.get(other) else day_off).cents - (paid.get(other) else 0)
        } else {
          0
        }
    }

    workday = workdays.get(day) else day_off
    paid_before_cents = paid.get(day) else 0
    if workday.cents != paid_before_cents {
      lines[day] = Line { workday, paid_before_cents, cents: workday.cents - paid_before_cents }
    }
  }

  lines
}
