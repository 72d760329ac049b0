import ./calendar { Holiday }
import ./rates { Rates }

const monday = 20_850  // 2027-02-01

const usual = Rates {
  daily_cents: 100_00,
  long_term_daily_cents: 150_00,
  full_day_minutes: 240,
  long_term_days: 3,
}

const no_excuses = Excused([], [])

// A world that's small enough for runs to be common: two teachers, at two schools, for 12 days.
type Offset = Int where 0 <= it < 12
type Teacher = Int where 1 <= it <= 2
type Hours = Int where 1 <= it <= 5
data Work { teacher: Teacher, day: Offset, hours: Hours }
data Closed { school: Teacher?, day: Offset }

fn covers_of(works: [Work]) -> List<Cover> {
  var covers = List<Cover>()
  for teacher_id in 1..=2 {
    for day in 0..12 {
      hours = model_hours(works, teacher_id, day)
      if hours == 0 { continue }
      minutes = 60 * hours
      covers.push(Cover {
        teacher_id,
        school_id: teacher_id,
        day: monday + day,
        minutes,
        rates: usual,
      })
    }
  }

  covers
}

fn calendar_of(closed: [Closed]) -> Calendar {
  Calendar(closed.map(each => {
    Holiday { school_id: each.school, first_day: monday + each.day, last_day: monday + each.day }
  }))
}

// ## A plain model, from the rules' words

fn model_hours(works: [Work], teacher: Int, day: Int) -> Int {
  works.first_where(work => work.teacher == teacher and work.day == day)?.hours else 0
}

fn model_is_open(closed: [Closed], school: Int, day: Int) -> Bool {
  day % 7 < 5 and not closed.any(each => each.day == day and (each.school else school) == school)
}

// Walks out from the day in both directions, until it meets a school day that was missed.
fn model_run_length(works: [Work], closed: [Closed], teacher: Int, day: Int) -> Int {
  var length = 1
  for step in [-1, 1] {
    var next = day + step
    while 0 <= next < 12 {
      if model_hours(works, teacher, next) > 0 {
        length += 1
      } else if model_is_open(closed, teacher, next) {
        break
      }

      next += step
    }
  }

  length
}

fn model_cents(works: [Work], closed: [Closed], day: Int) -> Int {
  var hours = 0, long_term = 0
  for teacher in 1..=2 {
    hours += model_hours(works, teacher, day)
    if model_run_length(works, closed, teacher, day) >= 3 {
      long_term += model_hours(works, teacher, day)
    }
  }

  base = if hours >= 4 { 100_00 } else if hours > 0 { 50_00 } else { 0 }
  base + if long_term >= 4 { 50_00 } else if long_term > 0 { 25_00 } else { 0 }
}

// ## Tests

test "the day that completes a run brings the back pay for the days before it" {
  works = [0, 1, 2].map(day => Work { teacher: 1, day, hours: 4 })
  paid = Map.of_pairs([(monday, 100_00), (monday + 2, 100_00), (monday + 9, 50_00)])
  lines = lines_due(Calendar([]), no_excuses, covers_of(works), paid)
  expect lines.map((day, line) => (day - monday, line.cents))
    == [(0, 50_00), (1, 150_00), (2, 50_00), (9, -50_00)]
}

test "as timesheets arrive in any order, pay follows the model and is never taken back" (
  works: List<Work>,
  closed: List<Closed>,
) {
  var paid = Map<Int, Int>()
  for count in 0..=works.size {
    for day, line in lines_due(calendar_of(closed), no_excuses, covers_of(works[..count]), paid) {
      expect line.cents > 0
      paid.get_or_insert(day, 0) += line.cents
    }

    for day in 0..12 {
      expect (paid.get(monday + day) else 0) == model_cents(works[..count], closed, day)
    }
  }
}

test "another holiday never lowers anyone's pay" (
  works: List<Work>,
  closed: List<Closed>,
  more: Closed,
) {
  before = lines_due(calendar_of(closed), no_excuses, covers_of(works), Map())
  paid = Map.of_pairs(before.map((day, line) => (day, line.cents)))
  after = lines_due(calendar_of(closed + [more]), no_excuses, covers_of(works), paid)
  expect after.all((_, line) => line.cents > 0)
}
