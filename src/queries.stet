// Refuses a query with a name that its route doesn't take. The library would ignore that name.
import error
import format
import url
import server/db { Tx }
import server/http
import ./absences
import ./accounts
import ./closing
import ./excuses
import ./holidays
import ./pay_lines
import ./payrolls
import ./schools
import ./timesheets

// The names come from the inputs of each path's GET handler, so a filter only has to be added or
// removed there. A route that isn't here takes none, and no write has a query.
table names_read(path: Str) -> [Str] {
  "/schools"          => of_read(schools.list_schools)
  "/accounts"         => of_read(accounts.list_accounts)
  "/holidays"         => of_read(holidays.list_holidays)
  "/absences"         => of_read(absences.list_absences)
  "/entries"          => of_read(timesheets.list_entries)
  "/excuses"          => of_read(excuses.list_excuses)
  "/payrolls"         => of_read(payrolls.list_payrolls)
  "/payrolls/preview" => of_query(closing.preview)
  "/pay-lines"        => of_read(pay_lines.list_pay_lines)
  else                => []
}

// These take a handler of `router.read` or of `router.query`, only to learn its inputs' types.
fn of_read<W, A: record of http.Query, R, E>(_handler: fn(W, ..A) -> R fails E) -> [Str] {
  field_names<A>
}

fn of_query<W, A: record of http.Query, R, E>(_handler: fn(W, edit Tx, ..A) -> R fails E) -> [Str] {
  field_names<A>
}

const field_names<A: record of http.Query>: List<Str> = {
  var names = List<Str>()
  for _<Input> in A { names.extend(format.names_of<Input, http.InQuery>()) }
  names
}

// The usual order of a request's checks, with that one added. A health check doesn't come here.
pub data OnlyKnownNames {}

pub OnlyKnownNames is http.Order<Text> {
  fn answer(self, edit arrived: http.Arrived<Text>, steps: http.OrderSteps<Text>) -> http.Response {
    arrived.require_path()
    route = arrived.require_route()
    taken: [Str] = if route.writes { [] } else { names_read(arrived.pattern(route)) }
    check_names(arrived.request().target(), taken)
    arrived.run(steps, route)
  }
}

// The refusal is worded like that of an unknown field in a body.
fn check_names(target: Str, taken: [Str]) {
  query = target.cut('?').1 else return
  for param in url.parse_query(query) {
    if not taken.has(param.name) {
      unknown = error.bad_request("isn't a known field", code: "unknown_name")
      fail error.with_field(unknown, param.name)
    }
  }
}
