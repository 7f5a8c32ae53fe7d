// The route by which a clerk publishes a division's result.
import json { Json }
import server/db { Tx }
import server/http { Created }
import server/row
import server/verbs { Verbs }
import ./access { Clerk }
import ./counts { CountView }
import ./ledger
import ./terms { CastingVote }

pub fn add_routes(edit router: http.Router<Text>) {
  router.change("POST /divisions/:id/result", publish)
}

data Declaration is Json { casting_vote: CastingVote? }

fn publish(
  clerk: Clerk,
  edit tx: Tx,
  id: Int,
  body: http.Body,
  declaration: http.Later<Declaration>,
) -> Created<CountView> {
  casting_vote = if access.has_terms(edit tx, id) {
    if body.bytes.is_empty() { none } else { declaration.read().casting_vote }
  } else {
    casting_vote_without_terms(body, declaration)
  }

  ledger.update(edit tx, id, clerk.person, (division, actor, now) => {
    division.publish(actor, casting_vote, now)
  })

  Created(row.required(counts.published_count(edit tx, id)))
}

// The first two releases had no terms and ignored the body, so their clients may send anything. A
// division without terms still ignores it, unless it has a casting vote, which has to be refused.
fn casting_vote_without_terms(
  body: http.Body,
  declaration: http.Later<Declaration>,
) -> CastingVote? {
  sent = json.parse(body.bytes) catch _ { return none }
  if sent.at("casting_vote").has_value() { declaration.read().casting_vote } else { none }
}
