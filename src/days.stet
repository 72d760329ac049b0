// Builds a substitute's half and full days, across schools, and prices them.
import ./rates { Rates }
import ./runs { Shift }

pub type Halves = Int where 0 <= it <= 2

// What one date earned. The long-term halves are some of the halves, and not more of them.
pub data Workday { minutes: Int, halves: Halves, long_term_halves: Halves, cents: Int }

pub const day_off = Workday { minutes: 0, halves: 0, long_term_halves: 0, cents: 0 }

fn halves_for(minutes: Int, rates: Rates) -> Halves {
  claim (result == 0) == (minutes <= 0) and (result == 2) == (minutes >= rates.full_day_minutes)

  if minutes >= rates.full_day_minutes { 2 } else if minutes > 0 { 1 } else { 0 }
}

// What each kind of day pays. Half a cent is rounded up.
pub spec fn cents_for(minutes: Int, long_term_minutes: Int, rates: Rates) -> Int {
  if minutes == 0 { return 0 }
  if minutes < rates.full_day_minutes {
    rate = if long_term_minutes == 0 { rates.daily_cents } else { rates.long_term_daily_cents }
    return (rate + 1) / 2
  }

  if long_term_minutes == 0 { return rates.daily_cents }
  if long_term_minutes >= rates.full_day_minutes { return rates.long_term_daily_cents }
  (rates.daily_cents + rates.long_term_daily_cents + 1) / 2
}

spec fn make_halves(minutes: Int, halves: Int, rates: Rates) -> Bool {
  (halves == 0) == (minutes == 0) and (halves == 2) == (minutes >= rates.full_day_minutes)
}

// Whether `workday` is right in every field, for this many minutes.
spec fn is_priced(workday: Workday, minutes: Int, long_term_minutes: Int, rates: Rates) -> Bool {
  workday.minutes == minutes
    and make_halves(minutes, workday.halves, rates)
    and make_halves(long_term_minutes, workday.long_term_halves, rates)
    and workday.cents == cents_for(minutes, long_term_minutes, rates)
}

// Each half is paid half of its daily rate, and half a cent is rounded up.
pub fn price(minutes: Int, long_term_minutes: Int, rates: Rates) -> Workday {
  require 0 <= long_term_minutes <= minutes
  claim is_priced(result, minutes, long_term_minutes, rates)

  // No date pays more than one long-term day, and any work pays at least half an ordinary one.
  claim 0 <= result.cents <= rates.long_term_daily_cents
  claim if minutes > 0 { 2 * result.cents >= rates.daily_cents }
  claim if long_term_minutes == 0 and minutes >= rates.full_day_minutes {
    result.cents == rates.daily_cents
  }

  claim if long_term_minutes >= rates.full_day_minutes {
    result.cents == rates.long_term_daily_cents
  }

  halves = halves_for(minutes, rates)
  long_term_halves = halves_for(long_term_minutes, rates)
  doubled =
    (halves - long_term_halves) * rates.daily_cents + long_term_halves * rates.long_term_daily_cents
  Workday { minutes, halves, long_term_halves, cents: doubled.ceil_div(2) }
}

// A day never pays less for having more minutes, or more of them long-term.
pub proof fn more_never_pays_less(
  minutes: Int,
  long_term: Int,
  more_minutes: Int,
  more_long_term: Int,
  rates: Rates,
) {
  require 0 <= long_term <= minutes <= more_minutes, long_term <= more_long_term <= more_minutes
  claim price(minutes, long_term, rates).cents <= price(more_minutes, more_long_term, rates).cents
}

// Whether `workday` is the price of these shifts' minutes, added up.
pub spec fn adds_up(workday: Workday, shifts: [Shift]) -> Bool {
  if shifts.size == 0 { return workday == day_off }
  is_priced(
    workday,
    shifts.sum(shift => shift.cover.minutes),
    shifts.filter(shift => shift.is_long_term).sum(shift => shift.cover.minutes),
    shifts[0].cover.rates,
  )
}

// These shifts are all on one date, so they have the same rates.
fn workday_of(shifts: [Shift]) -> Workday {
  claim adds_up(result, shifts)

  first = shifts.first() else return day_off
  price(
    shifts.sum(shift => shift.cover.minutes),
    shifts.sum(shift => if shift.is_long_term { shift.cover.minutes } else { 0 }),
    first.cover.rates,
  )
}

// Returns each date's work, by its day number.
pub fn build(shifts: [Shift]) -> Map<Int, Workday> {
  // All of a date's shifts are priced together, whichever schools they were at.
  claim every day: Int {
    adds_up(result.get(day) else day_off, shifts.filter(shift => shift.cover.day == day))
  }

  var workdays = Map<Int, Workday>()
  for day, that_day in shifts.group_by(shift => Int(shift.cover.day)) {
    workdays[day] = workday_of(that_day)
  }

  workdays
}
