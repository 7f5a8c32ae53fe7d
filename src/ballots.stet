// One division's votes as a plain value, and what may be done to them. ledger.stet locks, loads and
// saves it.
import json { Json }
import sql { Row }

pub type Side = aye | no | abstain
pub Side is Json
pub Side is Row

pub data Window { closes_at: Moment }
pub Window is Row

// A vote keeps the member's name, so that the record doesn't depend on the roll afterward.
pub data RemoteVote { name: Text, side: Side, cast_at: Moment }
pub RemoteVote is Row

// Each Map's keys are members' ids on the roll.
pub data Ballots {
  window: Window = Window { closes_at: Moment.epoch() },
  remote: Map<Int, RemoteVote> = Map(),
}

// Whoever is making a change.
pub data Actor { id: Int, name: Text, is_confirmed: Bool }
pub Actor is Row

pub type Refusal = unconfirmed | window_closed

// A later vote replaces the member's earlier one.
pub fn Ballots.cast_remotely(edit self, member: Actor, side: Side, now: Moment) {
  // A confirmed member can always vote while the window is open, and their vote is kept as cast.
  claim succeeds == (member.is_confirmed and now < @window.closes_at)
  claim if succeeds { @remote.get(member.id) is some(vote) and vote.side == side }

  if not member.is_confirmed { fail Refusal.unconfirmed }
  if now >= @window.closes_at { fail Refusal.window_closed }
  @remote[member.id] = RemoteVote { name: member.name, side, cast_at: now }
}
