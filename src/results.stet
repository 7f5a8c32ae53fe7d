// The routes that count a division, publish its result, and show it to anyone.
import csv
import error
import json { Json }
import sql { Row }
import unicode
import server/db { Tx }
import server/http { Anyone, Created }
import server/row
import server/sheets
import server/verbs { Verbs }
import ./access { Clerk }
import ./ballots { Ballots, LobbyVote, Manner, Opening, RemoteVote, Side, Totals }
import ./certificates { Certifier }
import ./ledger
import ./terms { CastingVote, Outcome, Terms }

pub fn add_routes(edit router: http.Router<Text>) {
  router.read("GET /divisions/:id/count", show_count)
  router.change("POST /divisions/:id/result", publish)
  router.query("GET /divisions/:id/result", show_result)
  router.query("GET /divisions/:id/result.csv", download_sheet)
}

data CountView is Json, Row { ayes: Int, noes: Int, abstentions: Int, outcome: Outcome? }

// The two kinds of vote, as they're read for a count.
data Cast is Row { member_id: Int, vote: RemoteVote }
data Recorded is Row { member_id: Int, vote: LobbyVote }

// This saves nothing, but a `query`'s snapshot couldn't wait for the division's lock.
fn show_count(clerk: Clerk, id: Int) -> CountView {
  db.beside_the_request(() => db.transaction(tx => final_count(clerk, edit tx, id)))
}

// This counts by the same code as publishing.
fn final_count(clerk: Clerk, edit tx: Tx, id: Int) -> CountView {
  // A count takes its turn at the division, and then finds that the window has closed. So it has
  // every vote whose turn came in time, and the ledger will refuse any other, or a longer window.
  claim before Ballots.count(counted) {
    access.lock_division(id: id) returned _
      and last ledger.database_time returned time
      and time >= counted.opening.closes_at
  }

  // The close and the votes are read after the wait, or they could be out of date.
  claim before Tx.all<Cast>(_, _) { access.lock_division(id: id) returned _ }
  claim before Tx.one<Opening>(_, _) { access.lock_division(id: id) returned _ }

  access.lock_division(edit tx, id)
  if published_count(edit tx, id) is some(published) { return published }
  opening = error.found(tx.one<Opening>("select * from {access.divisions()} where id = {id}"))
  if ledger.database_time(edit tx) < opening.closes_at { fail ledger.explain(:window_open) }

  remote = tx.all<Cast>("select * from {access.remote_votes(clerk)} where division_id = {id}")
  lobby = tx.all<Recorded>(
    "select * from {access.lobby_votes(clerk.as_officer())} where division_id = {id}"
  )
  count = Ballots {
    opening,
    remote: Map.of(remote, cast => (cast.member_id, cast.vote)),
    lobby: Map.of(lobby, recorded => (recorded.member_id, recorded.vote)),
  }.count()

  Totals { ayes, noes, abstentions } = count.totals
  CountView { ayes, noes, abstentions, outcome: count.outcome }
}

fn published_count(edit tx: Tx, id: Int) -> CountView? {
  tx.one<CountView>("select * from {access.results()} where division_id = {id}")
}

data Declaration is Json { casting_vote: CastingVote? }

fn publish(
  clerk: Clerk,
  edit tx: Tx,
  id: Int,
  body: http.Body,
  declaration: http.Later<Declaration>,
) -> Created<CountView> {
  // Clients from before there were terms may send any body.
  is_read = if access.has_terms(edit tx, id) {
    not body.bytes.is_empty()
  } else {
    names_casting_vote(body)
  }

  casting_vote = if is_read { declaration.read().casting_vote } else { none }
  ledger.update(edit tx, id, clerk.person, (division, actor, now) => {
    division.publish(actor, casting_vote, now)
  })

  Created(row.required(published_count(edit tx, id)))
}

fn names_casting_vote(body: http.Body) -> Bool {
  sent = json.parse(body.bytes) catch _ { return false }
  sent.at("casting_vote").has_value()
}

data ListedMember is Json, Row { member_id: Int, name: Text, manner: Manner }
data SideList is Json { total: Int, members: List<ListedMember> }

data DivisionList is Json {
  division_id: Int,
  question: Text,
  published_at: Moment,
  ayes: SideList,
  noes: SideList,
  abstentions: SideList,
  // A division without terms has none of these.
  outcome: Outcome?,
  terms: Terms?,
  seats: Int?,
  certified_by: List<Certifier>?,
  casting_vote: CastingVote?,
}

data Heading is Row {
  question: Text,
  published_at: Moment,
  totals: Totals,
  member_order: json.AsText<List<Int>>?,
  terms: json.AsText<Terms>?,
  seats: Int?,
  outcome: Outcome?,
  casting_vote: CastingVote?,
}

fn show_result(_: Anyone, edit tx: Tx, id: Int) -> DivisionList { published_list(edit tx, id) }

// This reads what was stored at publication, and counts nothing again. So a later change to the
// rules of counting or sorting can't alter the record.
fn published_list(edit tx: Tx, id: Int) -> DivisionList {
  certified_by = certificates.certified_by(edit tx, access.published_certificates(), id)
  heading = tx.one<Heading>("""
    select question, published_at, ayes, noes, abstentions, member_order,
      terms, seats, outcome, casting_vote
    from {access.divisions()} join {access.results()} on result.division_id = division.id
    where division.id = {id}
    """)
    else fail error.new(404, "The result hasn't been published.", code: "not_published")

  (totals, order) = (heading.totals, heading.member_order?.value)
  DivisionList {
    division_id: id,
    question: heading.question,
    published_at: heading.published_at,
    ayes: SideList { total: totals.ayes, members: listed_under(edit tx, id, :aye, order) },
    noes: SideList { total: totals.noes, members: listed_under(edit tx, id, :no, order) },
    abstentions: SideList {
      total: totals.abstentions,
      members: listed_under(edit tx, id, :abstain, order),
    },
    outcome: heading.outcome,
    terms: heading.terms?.value,
    seats: heading.seats,
    certified_by,
    casting_vote: heading.casting_vote,
  }
}

fn listed_under(
  edit tx: Tx,
  division_id: Int,
  side: Side,
  order: List<Int>?,
) -> List<ListedMember> {
  votes = access.listed_votes().where("division_id = {division_id} and side = {side}")
  members = tx.all<ListedMember>("select * from {votes} order by member_id")
  ids = order else return members.sorted_by(member => first_release_key(member.name))

  // Only another program could leave someone out of the order, and they'd still be listed.
  places = Map.of_pairs(List.filled_by(ids.size, place => (ids[place], place)))
  members.sorted_by(member => places.get(member.member_id) else ids.size)
}

// The order of the lists that were published with none saved, so it must never change.
fn first_release_key(name: Str) -> List<Char> {
  unicode.nfd(unicode.lower(name)).char_list().filter(c => c is not '\u{300}'..='\u{36f}')
}

// The heading and the totals come first, and then a row for each member. Every row has four cells,
// since some readers refuse a ragged file.
fn download_sheet(_: Anyone, edit tx: Tx, id: Int) -> http.Response {
  list = published_list(edit tx, id)
  var sheet = csv.Writer.for_people(',', [:words, :words, :codes, :words])
  sheet.write_row(["Division", "{list.division_id}", "", ""])
  sheet.write_row(["Question", list.question, "", ""])
  sheet.write_row(["Published", "{list.published_at}", "", ""])
  sheet.write_row(["Ayes", "{list.ayes.total}", "", ""])
  sheet.write_row(["Noes", "{list.noes.total}", "", ""])
  sheet.write_row(["Abstentions", "{list.abstentions.total}", "", ""])
  write_decision(edit sheet, list)
  sheet.write_row(["", "", "", ""])

  sheet.write_row(["Side", "Name", "Member", "Voted"])
  write_members(edit sheet, :aye, list.ayes.members)
  write_members(edit sheet, :no, list.noes.members)
  write_members(edit sheet, :abstain, list.abstentions.members)
  sheets.download("division-{id}.csv", sheet)
}

fn write_decision(edit sheet: csv.Writer, list: DivisionList) {
  (some(outcome), some(agreed), some(seats)) = (list.outcome, list.terms, list.seats) else return
  sheet.write_row(["Outcome", outcome.name, "", ""])
  sheet.write_row(["Majority", agreed.majority.name, "", ""])
  sheet.write_row(["Quorum", "{agreed.quorum}", "", ""])
  sheet.write_row(["Seats", "{seats}", "", ""])
  if list.casting_vote is some(vote) { sheet.write_row(["Casting vote", vote.name, "", ""]) }
  for teller in list.certified_by else [] {
    sheet.write_row(["Certified by", teller.name, "{teller.teller_id}", ""])
  }
}

fn write_members(edit sheet: csv.Writer, side: Side, members: [ListedMember]) {
  for member in members {
    sheet.write_row([side.name, member.name, "{member.member_id}", in_words(member.manner)])
  }
}

table in_words(manner: Manner) -> Str {
  :in_person => "in person"
  :remotely  => "remotely"
}
