// Whether a claimed period fits with those that have been confirmed.
import json { Json }
import sql { Row }
import time { Date }

pub type Status = pending | confirmed | rejected
pub Status is Json
pub Status is Row

// One period that a substitute says they covered. It takes the minutes in `starts..ends`.
pub data Entry {
  id: Int,
  substitute_id: Int,
  teacher_id: Int,
  school_id: Int,
  day: Date,
  period: Int,
  starts: Int,
  ends: Int,
  status: Status,
} where 0 <= starts < ends < 24 * 60

pub Entry is Row

pub type Conflict = period_taken | two_places

fn is_same_period(a: Entry, b: Entry) -> Bool {
  a.teacher_id == b.teacher_id and a.day == b.day and a.period == b.period
}

spec fn is_there(entry: Entry, minute: Int) -> Bool { entry.starts <= minute < entry.ends }

// This goes by the clock, since two schools' periods needn't line up.
fn is_in_two_places(a: Entry, b: Entry) -> Bool {
  claim result
    == (a.substitute_id == b.substitute_id
      and a.day == b.day
      and any minute: Int { is_there(a, minute) and is_there(b, minute) })

  spec later_start = max(a.starts, b.starts)
  prove if a.starts < b.ends and b.starts < a.ends {
    is_there(a, later_start) and is_there(b, later_start)
  }

  a.substitute_id == b.substitute_id and a.day == b.day and a.starts < b.ends and b.starts < a.ends
}

// Returns why `entry` can't be confirmed beside those that already are.
pub fn conflict(entry: Entry, confirmed: [Entry]) -> Conflict? {
  claim (result is none) == every other in confirmed {
    not is_same_period(entry, other) and not is_in_two_places(entry, other)
  }

  // An absent period never gets a second substitute.
  claim if result is none {
    every other in confirmed {
      (other.teacher_id, other.day, other.period) != (entry.teacher_id, entry.day, entry.period)
    }
  }

  // Nobody is turned away from a period that's free.
  claim if result is some(:period_taken) {
    any other in confirmed {
      (other.teacher_id, other.day, other.period) == (entry.teacher_id, entry.day, entry.period)
    }
  }

  if confirmed.any(other => is_same_period(entry, other)) { return :period_taken }
  if confirmed.any(other => is_in_two_places(entry, other)) { return :two_places }
  none
}
