// What a close owes one substitute. Each date is priced afresh from everything that's known, and is
// paid the difference from what earlier payrolls paid for it. So back pay needs no rule of its own.
import ./calendar { Calendar }
import ./days { Workday, day_off }
import ./runs { Cover }

// `cents` is negative if the date was overpaid.
pub data Line { workday: Workday, paid_before_cents: Int, cents: Int }

// Each Map's keys are day numbers.
pub fn lines_due(calendar: Calendar, covers: [Cover], paid: Map<Int, Int>) -> Map<Int, Line> {
  // Once these lines are paid, each date has been paid exactly what it earns.
  claim every day: Int {
    (paid.get(day) else 0) + (result.get(day)?.cents else 0)
      == (days.build(runs.mark_long_term(calendar, covers)).get(day) else day_off).cents
  }

  // A date with no work ends up paid nothing.
  claim every day: Int {
    if covers.all(cover => cover.day != day) {
      (paid.get(day) else 0) + (result.get(day)?.cents else 0) == 0
    }
  }

  differences(days.build(runs.mark_long_term(calendar, covers)), paid)
}

fn differences(workdays: Map<Int, Workday>, paid: Map<Int, Int>) -> Map<Int, Line> {
  claim every day: Int {
    (paid.get(day) else 0) + (result.get(day)?.cents else 0)
      == (workdays.get(day) else day_off).cents
  }

  // A date that has been paid in full gets no line.
  claim every _, line in result { line.cents != 0 }

  var lines = Map<Int, Line>()
  dates = workdays.keys() + paid.keys()
  for at, day in dates {
    invariant every other: Int {
      (lines.get(other)?.cents else 0)
        == if dates[..at].has(other) {
          (workdays.get(other) else day_off).cents - (paid.get(other) else 0)
        } else {
          0
        }
    }

    workday = workdays.get(day) else day_off
    paid_before_cents = paid.get(day) else 0
    if workday.cents != paid_before_cents {
      lines[day] = Line { workday, paid_before_cents, cents: workday.cents - paid_before_cents }
    }
  }

  lines
}
