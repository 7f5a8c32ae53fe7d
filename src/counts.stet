// The route that shows a clerk what would be published, or what was.
import error
import json { Json }
import sql { Row }
import server/db { Tx }
import server/http
import server/verbs { Verbs }
import ./access { Clerk }
import ./ballots { Ballots, LobbyVote, Opening, RemoteVote, Totals }
import ./ledger
import ./terms { Outcome }

pub fn add_routes(edit router: http.Router<Text>) {
  router.read("GET /divisions/:id/count", show_count)
}

pub data CountView is Json, Row { ayes: Int, noes: Int, abstentions: Int, outcome: Outcome? }

// The two kinds of vote, as they're read for a count. The ledger's way of loading a division only
// comes with a change: it locks the caller's entry, which would hold up the roll, and it can save.
data Cast is Row { member_id: Int, vote: RemoteVote }
data Recorded is Row { member_id: Int, vote: LobbyVote }

// This saves nothing, but a `query`'s snapshot couldn't wait for the division's lock.
fn show_count(clerk: Clerk, id: Int) -> CountView {
  db.beside_the_request(() => db.transaction(tx => final_count(clerk, edit tx, id)))
}

// This counts by the same code as publishing.
fn final_count(clerk: Clerk, edit tx: Tx, id: Int) -> CountView {
  // A count takes its turn at the division, and then finds that the window has closed. So it has
  // every vote whose turn came in time, and the ledger will refuse any other, or a longer window.
  claim before Ballots.count(counted) {
    access.lock_division(id: id) returned _
      and last ledger.database_time returned time
      and time >= counted.opening.closes_at
  }

  // The close and the votes are read after the wait, or they could be out of date.
  claim before Tx.all<Cast>(_, _) { access.lock_division(id: id) returned _ }
  claim before Tx.one<Opening>(_, _) { access.lock_division(id: id) returned _ }

  access.lock_division(edit tx, id)
  if published_count(edit tx, id) is some(published) { return published }
  opening = error.found(tx.one<Opening>("select * from {access.divisions()} where id = {id}"))
  if ledger.database_time(edit tx) < opening.closes_at { fail ledger.explain(:window_open) }

  remote = tx.all<Cast>("select * from {access.remote_votes(clerk)} where division_id = {id}")
  lobby = tx.all<Recorded>(
    "select * from {access.lobby_votes(clerk.as_officer())} where division_id = {id}"
  )
  count = Ballots {
    opening,
    remote: Map.of(remote, cast => (cast.member_id, cast.vote)),
    lobby: Map.of(lobby, recorded => (recorded.member_id, recorded.vote)),
  }.count()

  Totals { ayes, noes, abstentions } = count.totals
  CountView { ayes, noes, abstentions, outcome: count.outcome }
}

pub fn published_count(edit tx: Tx, id: Int) -> CountView? {
  tx.one<CountView>("select * from {access.results()} where division_id = {id}")
}
