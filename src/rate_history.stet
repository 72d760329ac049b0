// The pay office sets the rates. They may start in the past, as after a late contract, and the next
// payroll then has the difference as back pay.
import json { Json }
import server/db { Tx }
import server/http
import server/verbs { Verbs }
import ./access { PayOffice, User }
import ./inputs { Day }
import ./rates { Dated, Rates }

pub fn add_routes(edit router: http.Router<Text>) {
  router.change("PUT /rates/:first_day", set_rates)
  router.change("DELETE /rates/:first_day", remove_rates)
  router.query("GET /rates", list_rates)
}

pub fn load(edit tx: Tx) -> List<Dated> {
  tx.all<Dated>("select * from {access.rate_history()} order by first_day")
}

fn set_rates(office: PayOffice, edit tx: Tx, first_day: Day, new: Rates) {
  history = access.rate_history_for_office(office)
  tx.execute("delete from {history} where first_day = {first_day}")
  tx.insert(history, Dated { first_day, rates: new })
}

fn remove_rates(office: PayOffice, edit tx: Tx, first_day: Day) {
  tx.must_change(
    "delete from {access.rate_history_for_office(office)} where first_day = {first_day}"
  )
}

data Listed is Json { items: List<Dated> }

fn list_rates(_: User, edit tx: Tx) -> Listed { Listed { items: load(edit tx) } }
