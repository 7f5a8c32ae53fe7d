// The routes by which members vote from wherever they are.
import error
import json { Json }
import sql { Row }
import server/db { Tx }
import server/http
import server/verbs { Verbs }
import ./access { Clerk, Member }
import ./ballots { Choice, Side }
import ./ledger

pub fn add_routes(edit router: http.Router<Text>) {
  router.change("PUT /divisions/:id/vote", cast_vote)
  router.query("GET /divisions/:id/vote", show_own_vote)
  router.query("GET /divisions/:id/remote-votes", list_remote_votes)
}

// A member sees what the tellers recorded for them too, since that is what will count.
data OwnVote is Row { remote: Side?, in_person: Side? }
OwnVote is Json { writes_null = true }

fn cast_vote(member: Member, edit tx: Tx, id: Int, choice: Choice) -> OwnVote {
  ledger.update(edit tx, id, member.person, (division, actor, now) => {
    division.cast_remotely(actor, choice.side, now)
  })

  show_own_vote(member, edit tx, id)
}

fn show_own_vote(member: Member, edit tx: Tx, id: Int) -> OwnVote {
  error.found(tx.one<OwnVote>("""
    select
      (select side from {access.own_remote_votes(member)} where division_id = {id}) as remote,
      (select side from {access.own_lobby_votes(member)} where division_id = {id}) as in_person
    from {access.divisions()} where id = {id}
    """))
}

data CastVote is Json, Row { member_id: Int, name: Text, side: Side, cast_at: Moment }
data CastVotes is Json { items: List<CastVote> }

// This includes the votes that the lobbies overrode, so that a clerk can answer a challenge.
fn list_remote_votes(clerk: Clerk, edit tx: Tx, id: Int) -> CastVotes {
  access.require_division(edit tx, id)
  votes = access.remote_votes(clerk).where("division_id = {id}")
  CastVotes { items: tx.all<CastVote>("select * from {votes} order by member_id") }
}
