// Routes whose changes are logged. `router.change` can't serve, because its handler only runs
// inside the transaction, and the journal has a second step, between the commit and the reply. The
// library's one hook there is `Tx.log_after_commit`, which loses its line if the server is killed
// or the answer to the commit is lost. So this builds the same route from the library's parts, and
// has to answer just as `router.change` would.
import error
import type_parts
import uuid
import server/db { Tx }
import server/http { Input }
import server/marks
import server/repeats
import server/row_ids
import server/verbs { Caller, Outcome }
import ./journal { Change }

type Router = http.Router<Text>

// Like `router.change`, for a handler that also lists the changes that it makes. They're logged
// after the commit and before the reply.
pub fn add<W: Caller<Text>, A: record of Input, O: row_ids.Searchable + Outcome of db.Recorded>(
  edit router: Router,
  route: Route<W, A>,
  handler: pure fn(W, edit Tx, edit List<Change>, ..A) -> O fails error.Error allowing marks.InTx,
) {
  from handler

  keys = router.use_of_keys<O>(:optional)
  router.writes(route.planned, before_body: call => admit_early<W>(call), steps: call => {
    (id, key) = ("{uuid.v4(Random.bytes(16))}", repeats.key_sent(call, keys))
    response = verbs.change_once<Router, W, A, O, error.Error>(call, key, keys, (caller, tx) => {
      var changes = List<Change>()
      reply = handler(caller, edit tx, edit changes, ..call.inputs<A>())
      if not changes.is_empty() { journal.save(edit tx, id, changes) }
      reply
    })

    journal.log_promptly(id)
    response
  })
}

// Someone with the wrong role is refused before a large body is read, as on the other routes.
fn admit_early<W: Caller<Text>>(call: http.Call<W.By>) {
  W.Tx.by_itself(tx => {
    _ = W.admit(call.verified(), call.inputs<W.Given>(), edit tx)
  })
}

// A method and a path, which are checked against the handler as `router.change`'s are.
pub type Route<W: Caller<Text>, A> { planned: read http.Planned<http.Writes, W.By> }

pub Route<W: Caller<Text>, A: record of Input> is FromLiteral<()> {
  fn plan(pieces: [Str], _known: [type_parts.Nothing?]) -> http.Planned<http.Writes, W.By>
      fails type_parts.Refused {
    http.plan<http.Writes, Text, W.By>(
      pieces[0],
      W.checks,
      http.taken_by<A>,
      http.taken_by<W.Given>,
      W.role,
    )
  }

  fn fill(plan: http.Planned<http.Writes, W.By>, .._holes: ()) -> Route<W, A> {
    Route { planned: plan }
  }
}
