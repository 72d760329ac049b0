// How a change that may take minutes shares the database with the everyday ones.
//
// Postgres may abort a serializable transaction for any write that overlaps it, even if all they
// share is the table of idempotency keys, so a long one may never finish. A long change therefore
// runs at read committed, and takes turns with just the writes that it depends on.
import backoff
import error
import serving
import sql
import type_parts
import server/db { Tx }
import server/http { Call, Input }
import server/marks
import server/repeats
import server/row_ids
import server/verbs { Caller, Outcome }
import ./access { PayOffice }

// ## Turns
// Each is a row's lock, so it lasts until the transaction ends. A long change takes one by updating
// the row. So if it commits after an everyday write's snapshot, that write conflicts when it comes
// to share the turn, and is run again.

// A long change has the turn.
pub type Busy {}

// Waits for any other close that's being saved.
pub fn take_payrolls(office: PayOffice, edit tx: Tx) {
  take_turn(edit tx, access.turns_to_take(office).where("name = 'payrolls'"))
}

// Waits for the reports and withdrawals that are under way, and holds up any others.
pub fn take_leaves(office: PayOffice, edit tx: Tx) {
  take_turn(edit tx, access.turns_to_take(office).where("name = 'leaves'"))
}

pub fn share_leaves(edit tx: Tx) {
  free = tx.one<Text>(
    "select name from {access.turns_to_share()} where name = 'leaves' for share skip locked"
  )
  if free is none { fail Busy {} }
}

// Waits for the school's timesheets and decisions that are under way, and holds up any others.
pub fn take_school(office: PayOffice, edit tx: Tx, id: Int) {
  take_turn(edit tx, access.schools_for_office(office).where("id = {id}"))
}

// The school has to exist.
pub fn share_school(edit tx: Tx, id: Int) {
  free =
    tx.one<Int>("select id from {access.schools_to_share()} where id = {id} for share skip locked")
  if free is none { fail Busy {} }
}

// A route that forgot `long_changes` would otherwise work until the district was large and busy.
fn take_turn<T: sql.Named>(edit tx: Tx, turn: sql.Writable<T, sql.Everyone>) {
  level = error.found(
    tx.execute_one<Text>(
      "update {turn} set name = name returning current_setting('transaction_isolation')"
    )
  )
  if level != "read committed" { panic("a turn is only taken as `add_long_change` shows") }
}

// ## Routes
// `router.change` can't choose its database or start again, so a route that takes or shares a turn
// is added by one of these. They don't call a caller's `enter`, which none of ours has.

// A method and a path, as in "POST /payrolls". W may call it, and A's fields are its inputs.
pub type Route<W: Caller<Text>, A> { planned: read http.Planned<http.Writes, W.By> }

pub Route<W: Caller<Text>, A: record of Input> is FromLiteral<()> {
  fn plan(pieces: [Str], _known: [type_parts.Nothing?]) -> http.Planned<http.Writes, W.By>
      fails type_parts.Refused {
    http.plan<http.Writes, Text, W.By>(pieces[0], W.checks, http.taken_by<A>, role: W.role)
  }

  fn fill(planned: http.Planned<http.Writes, W.By>, .._holes: ()) -> Route<W, A> {
    Route { planned }
  }
}

// Removing a long holiday can add millions of absences, and other requests wait for it.
const route_options = http.Options { time_limit: 10m }

// Adds a route whose handler shares a turn. It waits between transactions, or a few seconds of such
// requests would hold all of the connections.
pub inline fn add_change<W: Caller<Text>, A: record of Input, O: row_ids.Searchable + Outcome of db.Recorded>(
  edit router: http.Router<Text>,
  route: Route<W, A>,
  handler: pure fn(W, edit Tx, ..A) -> O fails Busy | error.Error allowing marks.InTx,
) {
  from handler

  router.with(
    route_options,
    group => group.writes(
      route.planned,
      call => wait_for_turn(() => run_change<W, A, O, Busy>(call, handler)),
      // Only `admit` tests this caller's role. Without this, the wrong role would have its body
      // read, and get 413 for a large one where `router.change` gives 403.
      before_body: call => {
        _ = W.Tx.by_itself(tx => W.admit(call.verified(), call.inputs<W.Given>(), edit tx))
      },
    ),
  )
}

// The reply of a handler whose inputs are A. It's how a long change's path is checked against them.
pub type Answer<A> { response: http.Response }

// Adds a route whose handler takes a turn. `steps` is always written as
//
//     call => with Db = long_changes { turns.run_long_change(call, handler) }
//
// That `with` can't move here, since it wouldn't apply to a handler that's passed in. There's no
// `before_body`, since the library itself tests for the pay office before it reads a body.
pub inline fn add_long_change<A: record of Input>(
  edit router: http.Router<Text>,
  route: Route<PayOffice, A>,
  steps: concurrent fn(Call<PayOffice>) -> Answer<A> fails error.Error,
) {
  from steps

  router.with(route_options, group => group.writes(route.planned, call => steps(call).response))
}

pub inline fn run_long_change<A: record of Input, O: row_ids.Searchable + Outcome of db.Recorded>(
  call: Call<PayOffice>,
  handler: pure fn(PayOffice, edit Tx, ..A) -> O fails error.Error allowing marks.InTx,
) -> Answer<A> {
  Answer { response: run_change<PayOffice, A, O, error.Error>(call, handler) }
}

// A long change has no draft yet, or one that's out of date.
pub data NeedsDraft {}

// Like `run_long_change`, for a change that's worked out from one snapshot before it takes its
// turn. `save` is tried with no draft first, so that a repeat or a refusal doesn't wait for one.
pub inline fn run_drafted_change<A: record of Input, D: Owned, O: row_ids.Searchable + Outcome of db.Recorded>(
  call: Call<PayOffice>,
  draft: readonly fn(PayOffice, edit Tx, ..A) -> D fails error.Error allowing serving.Reads,
  save: pure fn(
    PayOffice,
    edit Tx,
    D?,
    ..A,
  ) -> O fails NeedsDraft | error.Error allowing marks.InTx,
) -> Answer<A> {
  var drafted: D? = none
  loop {
    response = run_change<PayOffice, A, O, NeedsDraft>(call, (office, tx, ..inputs) => {
      save(office, edit tx, drafted, ..inputs)
    }) catch NeedsDraft(_) {
      drafted = db.snapshot(tx => draft(call.verified(), edit tx, ..call.inputs<A>()))
      continue
    }

    return Answer { response }
  }
}

// Runs the handler in one transaction, unless the request is a repeat under its idempotency key.
inline fn run_change<W: Caller<Text>, A: record of Input, O: row_ids.Searchable + Outcome of db.Recorded, E>(
  call: Call<W.By>,
  handler: pure fn(W, edit Tx, ..A) -> O fails E | error.Error allowing marks.InTx,
) -> http.Response {
  verbs.change_once<http.Router<Text>, W, A, O, E>(
    call,
    repeats.key_sent(call),
    :optional,
    (caller, tx) => handler(caller, edit tx, ..call.inputs<A>()),
  )
}

// Only the route's time limit ends the wait.
inline fn wait_for_turn(change: fn() -> http.Response fails Busy | error.Error) -> http.Response {
  var retries = backoff.Backoff.new(Int.max_value(), first_delay: 10ms, max_delay: 1s)
  loop {
    return change() catch Busy(_) {
      if not retries.wait() { fail error.unavailable() }
      continue
    }
  }
}
