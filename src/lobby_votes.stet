// The routes by which tellers record the members who pass through the lobbies.
import json { Json }
import sql { Row }
import server/db { Page, Tx }
import server/http
import server/owned
import server/verbs { Verbs }
import ./access { Officer, Teller }
import ./ballots { Choice, Side }
import ./certificates { Certifier }
import ./journal { Change }
import ./ledger
import ./logged_routes

pub fn add_routes(edit router: http.Router<Text>) {
  router.query("GET /members", list_members)
  router.change("PUT /divisions/:id/lobby-votes/:member_id", record_vote)
  logged_routes.add(edit router, "DELETE /divisions/:id/lobby-votes/:member_id", strike_vote)
  router.query("GET /divisions/:id/lobby-votes", list_lobby_votes)
}

data MemberName is Json, Row { id: Int, name: Text }

fn list_members(officer: Officer, edit tx: Tx, paging: owned.Wanted<1_000>) -> Page<MemberName> {
  tx.page<MemberName>(access.members(officer), "id", paging.page())
}

// The teller has seen the member, so it doesn't matter whether their address is confirmed.
fn record_vote(teller: Teller, edit tx: Tx, id: Int, member_id: Int, choice: Choice) {
  name = access.hold_member(edit tx, teller, id, member_id)
  ledger.update(edit tx, id, teller.officer.person, (division, actor, now) => {
    division.record_in_person(actor, member_id, name, choice.side, now)
  })
}

// The record is deleted, so the log keeps its side, and who struck it out.
fn strike_vote(teller: Teller, edit tx: Tx, edit changes: List<Change>, id: Int, member_id: Int) {
  person = teller.officer.person
  side = ledger.update(edit tx, id, person, (division, actor, _) => {
    division.strike_out(actor, member_id)
  })

  changes.push(:struck_out(person.id, id, member_id, side))
}

data RecordedVote is Json, Row {
  member_id: Int,
  name: Text,
  side: Side,
  teller_id: Int,
  recorded_at: Moment,
}

data RecordedVotes is Json { items: List<RecordedVote>, certified_by: List<Certifier>? }

fn list_lobby_votes(officer: Officer, edit tx: Tx, id: Int) -> RecordedVotes {
  certified_by = certificates.certified_by(edit tx, access.certificates(officer), id)
  votes = access.lobby_votes(officer).where("division_id = {id}")
  RecordedVotes {
    items: tx.all<RecordedVote>("select * from {votes} order by member_id"),
    certified_by,
  }
}
