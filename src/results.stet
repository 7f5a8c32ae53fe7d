// The route that shows anyone a published result, with its division list.
import error
import json { Json }
import sql { Row }
import unicode
import server/db { Tx }
import server/http { Anyone }
import server/verbs { Verbs }
import ./access
import ./ballots { Manner, Side, Totals }
import ./certificates { Certifier }
import ./terms { CastingVote, Outcome, Terms }

pub fn add_routes(edit router: http.Router<Text>) {
  router.query("GET /divisions/:id/result", show_result)
}

pub data ListedMember is Json, Row { member_id: Int, name: Text, manner: Manner }
pub data SideList is Json { total: Int, members: List<ListedMember> }

pub data DivisionList is Json {
  division_id: Int,
  question: Text,
  published_at: Moment,
  ayes: SideList,
  noes: SideList,
  abstentions: SideList,
  // A division without terms has none of these.
  outcome: Outcome?,
  terms: Terms?,
  seats: Int?,
  certified_by: List<Certifier>?,
  casting_vote: CastingVote?,
}

data Heading is Row {
  question: Text,
  published_at: Moment,
  totals: Totals,
  member_order: json.AsText<List<Int>>?,
  terms: json.AsText<Terms>?,
  seats: Int?,
  outcome: Outcome?,
  casting_vote: CastingVote?,
}

fn show_result(_: Anyone, edit tx: Tx, id: Int) -> DivisionList { published_list(edit tx, id) }

// This reads what was stored at publication, and counts nothing again. So a later change to the
// rules of counting or sorting can't alter the record.
pub fn published_list(edit tx: Tx, id: Int) -> DivisionList {
  certified_by = certificates.certified_by(edit tx, access.published_certificates(), id)
  heading = tx.one<Heading>("""
    select question, published_at, ayes, noes, abstentions, member_order,
      terms, seats, outcome, casting_vote
    from {access.divisions()} join {access.results()} on result.division_id = division.id
    where division.id = {id}
    """)
    else fail error.new(404, "The result hasn't been published.", code: "not_published")

  (totals, order) = (heading.totals, heading.member_order?.value)
  DivisionList {
    division_id: id,
    question: heading.question,
    published_at: heading.published_at,
    ayes: SideList { total: totals.ayes, members: listed_under(edit tx, id, :aye, order) },
    noes: SideList { total: totals.noes, members: listed_under(edit tx, id, :no, order) },
    abstentions: SideList {
      total: totals.abstentions,
      members: listed_under(edit tx, id, :abstain, order),
    },
    outcome: heading.outcome,
    terms: heading.terms?.value,
    seats: heading.seats,
    certified_by,
    casting_vote: heading.casting_vote,
  }
}

fn listed_under(
  edit tx: Tx,
  division_id: Int,
  side: Side,
  order: List<Int>?,
) -> List<ListedMember> {
  votes = access.listed_votes().where("division_id = {division_id} and side = {side}")
  members = tx.all<ListedMember>("select * from {votes} order by member_id")
  ids = order else return members.sorted_by(member => first_release_key(member.name))

  // Only another program could leave someone out of the order, and they'd still be listed.
  places = Map.of_pairs(List.filled_by(ids.size, place => (ids[place], place)))
  members.sorted_by(member => places.get(member.member_id) else ids.size)
}

// The order of the lists that were published with none saved, so it must never change.
fn first_release_key(name: Str) -> List<Char> {
  unicode.nfd(unicode.lower(name)).char_list().filter(c => c is not '\u{300}'..='\u{36f}')
}
