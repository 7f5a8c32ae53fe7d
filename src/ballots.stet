// One division's votes as a plain value, and what may be done to them. ledger.stet locks, loads and
// saves it.
import json { Json }
import sql { Row }
import ./access { Actor, Role }
import ./names
import ./terms { CastingVote, Outcome, Terms }

pub type Side = aye | no | abstain
pub Side is Json
pub Side is Row

// The body of a request to cast or record a vote.
pub data Choice { side: Side }
pub Choice is Json

const seconds_in_a_week = 604_800
pub type WindowSeconds = Int where 1 <= it <= seconds_in_a_week

// What was set when the division opened, of which only `closes_at` can change. It has `seats` just
// if it has `terms`.
pub data Opening { opened_at: Moment, closes_at: Moment, terms: json.AsText<Terms>?, seats: Int? }
pub Opening is Row

// A vote keeps the member's name, so that the record doesn't depend on the roll afterward.
pub data RemoteVote { name: Text, side: Side, cast_at: Moment }
pub RemoteVote is Row

pub data LobbyVote { name: Text, side: Side, teller_id: Int, recorded_at: Moment }
pub LobbyVote is Row

// A teller's word for the records as they now stand. It keeps their name, as a vote does.
pub data Certificate { name: Text }
pub Certificate is Row

pub type Manner = in_person | remotely
pub Manner is Json
pub Manner is Row

// The vote that counted.
pub data ListedVote { name: Text, side: Side, manner: Manner }
pub ListedVote is Row

pub data Totals { ayes: Int, noes: Int, abstentions: Int }
pub Totals is Json
pub Totals is Row

// Only a division with terms has an outcome.
pub data Count { totals: Totals, outcome: Outcome? }

// `member_order` has the listed members' ids. The first release didn't save it.
pub data Publication {
  totals: Totals,
  published_by: Int,
  published_at: Moment,
  member_order: json.AsText<List<Int>>?,
  outcome: Outcome?,
  casting_vote: CastingVote?,
}

pub Publication is Row

// Each Map's keys are ids on the roll.
pub data Ballots {
  opening: Opening = Opening {
    opened_at: Moment.epoch(),
    closes_at: Moment.epoch(),
    terms: none,
    seats: none,
  },
  remote: Map<Int, RemoteVote> = Map(),
  lobby: Map<Int, LobbyVote> = Map(),
  certificates: Map<Int, Certificate> = Map(),
  publication: Publication? = none,
  list: Map<Int, ListedVote> = Map(),  // It's empty until the result is published.
}

pub type Refusal =
  | wrong_role
  | unconfirmed
  | window_closed
  | recorded_otherwise
  | not_recorded
  | own_record
  | window_open
  | published
  | no_terms
  | has_voted
  | count_differs
  | uncertified
  | tied
  | not_tied
  | voted_later

// Today's routes have tested the role already. Testing it here too is what lets ledger.stet prove
// who may make each change, whichever route asks.
fn require_role(actor: Actor, role: Role) {
  if actor.role != role { fail Refusal.wrong_role }
}

// A member may be made a teller after they were recorded, and mustn't then undo their own record.
fn require_teller_for(actor: Actor, member_id: Int) {
  require_role(actor, :teller)
  if actor.id == member_id { fail Refusal.own_record }
}

fn Ballots.require_unpublished(self) {
  if @publication is not none { fail Refusal.published }
}

fn Ballots.require_terms(self) {
  if @opening.terms is none { fail Refusal.no_terms }
}

// `seconds` is the window's whole length, from the opening. Returns the close that it had before.
pub fn Ballots.move_close(edit self, clerk: Actor, seconds: WindowSeconds, now: Moment) -> Moment {
  // A clerk can always give a window the length that it has. Until publication they can give it any
  // other that has every remote vote in it, if it's shorter or the window has yet to close.
  spec wanted = (old @opening).opened_at + Duration.from_seconds(seconds)
  claim succeeds
    == (clerk.role == :clerk
      and (wanted == old @opening.closes_at
        or (@publication is none
          and (wanted < old @opening.closes_at
            or (now < old @opening.closes_at and @certificates.is_empty()))
          and every _, vote in @remote { vote.cast_at < wanted })))
  claim if succeeds {
    @opening.closes_at == wanted and result == old @opening.closes_at
  }

  claim if fails { self == old self }

  require_role(clerk, :clerk)
  old_close = @opening.closes_at
  new_close = @opening.opened_at + Duration.from_seconds(seconds)
  if new_close == old_close { return old_close }
  @require_unpublished()

  // A certificate shows that the window has closed, even if the clock has been put back.
  has_closed = now >= old_close or not @certificates.is_empty()
  if has_closed and new_close > old_close { fail Refusal.window_closed }
  if @remote.any((_, vote) => vote.cast_at >= new_close) { fail Refusal.voted_later }
  @opening.closes_at = new_close
  old_close
}

// A later vote replaces the member's earlier one.
pub fn Ballots.cast_remotely(edit self, member: Actor, side: Side, now: Moment) {
  // A confirmed member who hasn't certified can always vote while the window is open, and their
  // vote is kept as cast.
  claim succeeds
    == (member.role == :member
      and member.is_confirmed
      and now < @opening.closes_at
      and not @certificates.has(member.id)
      and @publication is none)
  claim if succeeds { @remote.get(member.id) is some(vote) and vote.side == side }

  // Voting remotely never undoes what the tellers recorded.
  claim @lobby == old @lobby

  require_role(member, :member)
  @require_unpublished()
  if not member.is_confirmed { fail Refusal.unconfirmed }
  if now >= @opening.closes_at { fail Refusal.window_closed }

  // They certified after the close, so the clock has been put back. No certifier may be listed.
  if @certificates.has(member.id) { fail Refusal.window_closed }
  @remote[member.id] = RemoteVote { name: member.name, side, cast_at: now }
}

// Tellers who disagree have to notice it, so a record is never overwritten.
pub fn Ballots.record_in_person(
  edit self,
  teller: Actor,
  member_id: Int,
  name: Str,
  side: Side,
  now: Moment,
) {
  // Nothing that the member cast remotely can stop the tellers from recording them.
  claim if teller.role == :teller
      and teller.id != member_id
      and @publication is none
      and not (old @lobby).has(member_id) {
    succeeds
  }

  claim if succeeds { @lobby.get(member_id) is some(vote) and vote.side == side }
  claim every other, vote in old @lobby { @lobby.get(other) == vote }
  claim every other: Int {
    other == member_id or @lobby.has(other) == (old @lobby).has(other)
  }

  claim @remote == old @remote

  require_teller_for(teller, member_id)
  @require_unpublished()
  if @lobby.get(member_id) is some(earlier) {
    if earlier.side != side { fail Refusal.recorded_otherwise }
    return
  }

  @lobby[member_id] = LobbyVote { name, side, teller_id: teller.id, recorded_at: now }
  @certificates.clear()
}

// Undoes a teller's mistake. The member's remote vote, if they cast one, then counts again.
// Returns the side that was recorded.
pub fn Ballots.strike_out(edit self, teller: Actor, member_id: Int) -> Side {
  // A teller can always correct someone else's record until the result is published.
  claim succeeds
    == (teller.role == :teller
      and teller.id != member_id
      and @publication is none
      and (old @lobby).has(member_id))
  claim if succeeds { not @lobby.has(member_id) }
  claim if succeeds {
    (old @lobby).get(member_id) is some(vote) and vote.side == result
  }

  claim every other: Int {
    other == member_id or @lobby.get(other) == (old @lobby).get(other)
  }

  claim @remote == old @remote

  require_teller_for(teller, member_id)
  @require_unpublished()
  struck = @lobby.swap_remove(member_id) else fail Refusal.not_recorded
  @certificates.clear()
  struck.side
}

// `counted` is what the teller counted in the lobbies, so it leaves out the remote votes.
pub fn Ballots.certify(edit self, teller: Actor, counted: Totals, now: Moment) {
  // Between the close and publication, a teller who didn't vote can certify just the right figures.
  claim succeeds
    == (teller.role == :teller
      and @opening.terms is not none
      and @publication is none
      and now >= @opening.closes_at
      and not @remote.has(teller.id)
      and not @lobby.has(teller.id)
      and counted.ayes == @lobby.count((_, vote) => vote.side == :aye)
      and counted.noes == @lobby.count((_, vote) => vote.side == :no)
      and counted.abstentions == @lobby.count((_, vote) => vote.side == :abstain))
  claim if succeeds { @certificates.has(teller.id) }

  require_role(teller, :teller)
  @require_terms()
  @require_unpublished()
  if now < @opening.closes_at { fail Refusal.window_open }
  if @remote.has(teller.id) or @lobby.has(teller.id) { fail Refusal.has_voted }
  if counted != totals_by(side => @lobby.count((_, vote) => vote.side == side)) {
    fail Refusal.count_differs
  }

  if not @certificates.has(teller.id) {
    @certificates[teller.id] = Certificate { name: teller.name }
  }
}

pub fn Ballots.publish(edit self, clerk: Actor, casting_vote: CastingVote?, now: Moment) {
  // A division whose window has closed can always be published, once, if it has the certificates
  // that any terms ask for. That takes a casting vote if it's tied, and none otherwise.
  claim succeeds
    == (clerk.role == :clerk
      and (old @publication) is none
      and now >= @opening.closes_at
      and @certificates.size >= (@opening.terms?.value.certificates else 0)
      and (casting_vote is not none)
        == (@opening.terms is not none and (old self).count().outcome == :tied))
  claim if succeeds {
    @publication is some(saved) and saved.casting_vote == casting_vote
  }

  require_role(clerk, :clerk)
  if casting_vote is not none { @require_terms() }
  @require_unpublished()
  if now < @opening.closes_at { fail Refusal.window_open }
  if @opening.terms is some(agreed) and @certificates.size < agreed.value.certificates {
    fail Refusal.uncertified
  }

  list = @counted_votes()
  count = @opening.count(list)
  @publication = Publication {
    totals: count.totals,
    published_by: clerk.id,
    published_at: now,
    member_order: json.AsText(alphabetical_ids(list)),
    outcome: break_tie(count.outcome, casting_vote),
    casting_vote,
  }

  @list = list
}

// What `publish` would save now, before any casting vote.
pub fn Ballots.count(self) -> Count { @opening.count(@counted_votes()) }

fn Opening.count(self, list: Map<Int, ListedVote>) -> Count {
  totals = totals_by(side => list.count((_, vote) => vote.side == side))
  agreed = @terms else return Count { totals, outcome: none }
  seats = @seats else panic("the table has seats wherever it has terms")
  Count { totals, outcome: agreed.value.outcome(seats, list.size, totals.ayes, totals.noes) }
}

fn break_tie(counted: Outcome?, casting_vote: CastingVote?) -> Outcome? {
  if counted != :tied {
    if casting_vote is not none { fail Refusal.not_tied }
    return counted
  }

  match (casting_vote else fail Refusal.tied) {
    :aye => :carried
    :no => :not_carried
  }
}

// Equal names go by id.
fn alphabetical_ids(list: Map<Int, ListedVote>) -> List<Int> {
  list.map((id, vote) => (names.sort_key(vote.name), id)).sorted().map(keyed => keyed.1)
}

fn Ballots.counted_votes(self) -> Map<Int, ListedVote> {
  claim every member: Int {
    result.get(member) == if @lobby.has(member) { @as_recorded(member) } else { @as_cast(member) }
  }

  var counted = Map<Int, ListedVote>()
  for member_id, vote in @remote {
    invariant every member: Int {
      counted.get(member) == if _rest.has(member) { none } else { @as_cast(member) }
    }

    counted[member_id] = ListedVote { name: vote.name, side: vote.side, manner: :remotely }
  }

  // These come second, so that each replaces its member's remote vote.
  for member_id, vote in @lobby {
    invariant every member: Int {
      counted.get(member)
        == if @lobby.has(member) and not _rest.has(member) {
          @as_recorded(member)
        } else {
          @as_cast(member)
        }
    }

    counted[member_id] = ListedVote { name: vote.name, side: vote.side, manner: :in_person }
  }

  counted
}

fn totals_by(total: fn(Side) -> Int) -> Totals {
  Totals { ayes: total(:aye), noes: total(:no), abstentions: total(:abstain) }
}

// How a member would be listed by each kind of vote, for the proof of `counted_votes`.
spec fn Ballots.as_cast(self, member: Int) -> ListedVote? {
  vote = try @remote.get(member)
  ListedVote { name: vote.name, side: vote.side, manner: :remotely }
}

spec fn Ballots.as_recorded(self, member: Int) -> ListedVote? {
  vote = try @lobby.get(member)
  ListedVote { name: vote.name, side: vote.side, manner: :in_person }
}
