// Refuses a query with a name that its route doesn't take. The library would ignore that name.
import error
import url
import server/http

// These are the fields of the `http.Query` inputs of each path's GET. No write has a query.
table names_read(path: Str) -> [Str] {
  "/schools"          => ["limit", "after"]
  "/accounts"         => ["limit", "after", "role", "school_id"]
  "/holidays"         => ["limit", "after"]
  "/absences"         => ["limit", "after", "first_day", "last_day"]
  "/entries"          => ["limit", "after", "first_day", "last_day", "status"]
  "/excuses"          => ["limit", "after", "substitute_id"]
  "/payrolls"         => ["limit", "after"]
  "/payrolls/preview" => ["last_day"]
  "/pay-lines"        => ["limit", "after", "first_day", "last_day", "substitute_id"]
  else                => []
}

// The usual order of a request's checks, with that one added. A health check doesn't come here.
pub data OnlyKnownNames {}

pub OnlyKnownNames is http.Order<Text> {
  fn answer(self, edit arrived: http.Arrived<Text>, steps: http.OrderSteps<Text>) -> http.Response {
    arrived.require_path()
    route = arrived.require_route()
    taken: [Str] = if route.writes { [] } else { names_read(arrived.pattern(route)) }
    check_names(arrived.request().target(), taken)
    arrived.run(steps, route)
  }
}

// The refusal is worded like that of an unknown field in a body.
fn check_names(target: Str, taken: [Str]) {
  query = target.cut('?').1 else return
  for param in url.parse_query(query) {
    if not taken.has(param.name) {
      unknown = error.bad_request("isn't a known field", code: "unknown_name")
      fail error.with_field(unknown, param.name)
    }
  }
}
