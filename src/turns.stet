// How a change that may take minutes shares the database with the everyday ones.
//
// Postgres may abort a serializable transaction for any write that overlaps it, even if all they
// share is the table of idempotency keys, so a long one may never finish. A long change therefore
// runs at read committed, and takes turns with just the writes that it depends on.
import error
import type_parts
import server/db { Tx }
import server/http { Call, Input }
import server/marks
import server/repeats
import server/row_ids
import server/verbs { Caller, Outcome }
import ./access { PayOffice }

// ## Turns
// Each is a row's lock, so it lasts until the transaction ends.

// Waits for any other close that's being saved.
pub fn take_payrolls(office: PayOffice, edit tx: Tx) {
  tx.must_change("update {access.turns_to_take(office)} set name = name where name = 'payrolls'")
}

// ## Routes
// `router.change` can't choose its database or start again, so these are the parts that it has.

// A method and a path, as in "POST /payrolls". W may call it, and A's fields are its inputs.
pub type Route<W: Caller<Text>, A> { pub readonly planned: read http.Planned<http.Writes, W.By> }

pub Route<W: Caller<Text>, A: record of Input> is FromLiteral<()> {
  fn plan(pieces: [Str], _known: [type_parts.Nothing?]) -> http.Planned<http.Writes, W.By>
      fails type_parts.Refused {
    http.plan<http.Writes, Text, W.By>(pieces[0], W.checks, http.taken_by<A>, role: W.role)
  }

  fn fill(planned: http.Planned<http.Writes, W.By>, .._holes: ()) -> Route<W, A> {
    Route { planned }
  }
}

// Runs the handler in one transaction, unless the request is a repeat under its idempotency key.
pub inline fn run_change<W: Caller<Text>, A: record of Input, O: row_ids.Searchable + Outcome of db.Recorded, E>(
  call: Call<W.By>,
  handler: pure fn(W, edit Tx, ..A) -> O fails E | error.Error allowing marks.InTx,
) -> http.Response {
  verbs.change_once<http.Router<Text>, W, A, O, E>(
    call,
    repeats.key_sent(call),
    :optional,
    (caller, tx) => handler(caller, edit tx, ..call.inputs<A>()),
  )
}
