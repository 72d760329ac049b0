// Shows a substitute's runs to them and to the pay office. It reads what a close up to today would.
import json { Json }
import time
import server/db { Tx }
import server/http
import server/verbs { Verbs }
import ./access { User }
import ./excuses
import ./holidays
import ./matching
import ./rate_history
import ./run_summaries { Run }

pub fn add_routes(edit router: http.Router<Text>) {
  // The list isn't paged, and each of its runs may be followed across 1,000 excused days.
  router.with(http.Options { cpu: 10s }, group => group.query("GET /accounts/:id/runs", list_runs))
}

data Runs is Json { runs: List<Run> }

fn list_runs(user: User, edit tx: Tx, id: Int) -> Runs {
  work = access.visible_work(user, edit tx, id)
  today = time.date(Clock.now())
  history = rate_history.load(edit tx)
  covers = matching.load_covers(work, edit tx, history, today)
  excused = excuses.load(work, edit tx, history)
  calendar = holidays.load_calendar(edit tx)
  Runs { runs: run_summaries.list(calendar, excused, covers, today.day_number()) }
}
