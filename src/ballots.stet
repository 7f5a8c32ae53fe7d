// One division's votes as a plain value, and what may be done to them. ledger.stet locks, loads and
// saves it.
import json { Json }
import sql { Row }

pub type Side = aye | no | abstain
pub Side is Json
pub Side is Row

// The body of a request to cast or record a vote.
pub data Choice { side: Side }
pub Choice is Json

pub data Window { closes_at: Moment }
pub Window is Row

// A vote keeps the member's name, so that the record doesn't depend on the roll afterward.
pub data RemoteVote { name: Text, side: Side, cast_at: Moment }
pub RemoteVote is Row

pub data LobbyVote { name: Text, side: Side, teller_id: Int, recorded_at: Moment }
pub LobbyVote is Row

// Each Map's keys are members' ids on the roll.
pub data Ballots {
  window: Window = Window { closes_at: Moment.epoch() },
  remote: Map<Int, RemoteVote> = Map(),
  lobby: Map<Int, LobbyVote> = Map(),
}

// Whoever is making a change.
pub data Actor { id: Int, name: Text, is_confirmed: Bool }
pub Actor is Row

pub type Refusal = unconfirmed | window_closed | recorded_otherwise | not_recorded

// A later vote replaces the member's earlier one.
pub fn Ballots.cast_remotely(edit self, member: Actor, side: Side, now: Moment) {
  // A confirmed member can always vote while the window is open, and their vote is kept as cast.
  claim succeeds == (member.is_confirmed and now < @window.closes_at)
  claim if succeeds { @remote.get(member.id) is some(vote) and vote.side == side }

  if not member.is_confirmed { fail Refusal.unconfirmed }
  if now >= @window.closes_at { fail Refusal.window_closed }
  @remote[member.id] = RemoteVote { name: member.name, side, cast_at: now }
}

// Tellers who disagree have to notice it, so a record is never overwritten.
pub fn Ballots.record_in_person(
  edit self,
  teller: Actor,
  member_id: Int,
  name: Str,
  side: Side,
  now: Moment,
) {
  claim if succeeds { @lobby.get(member_id) is some(vote) and vote.side == side }

  if @lobby.get(member_id) is some(earlier) {
    if earlier.side != side { fail Refusal.recorded_otherwise }
    return
  }

  @lobby[member_id] = LobbyVote { name, side, teller_id: teller.id, recorded_at: now }
}

// Undoes a teller's mistake. The member's remote vote, if they cast one, then counts again.
pub fn Ballots.strike_out(edit self, member_id: Int) {
  _ = @lobby.swap_remove(member_id) else fail Refusal.not_recorded
}
