// The one way to change a division's votes. The claims on `keep_rules` are proved for every change
// that the program passes to `update`, including those of routes that are added later.
import error
import server/db { Tx }
import server/db_group
import server/row
import ./access
import ./ballots { Actor, Ballots, Refusal }

// Locks the division, applies `change` as `actor` at the present time, and saves the difference.
pub fn update(
  edit tx: Tx,
  division_id: Int,
  actor: Actor,
  change: pure fn(edit Ballots, Actor, Moment) fails Refusal,
) {
  // The time is read once the lock is held, so a vote can't be judged by the time at which it began
  // to wait. It's the database's, so that all copies of the server close a window together.
  access.lock_division(edit tx, division_id)
  now = row.required(tx.one<Moment>("select clock_timestamp()"))

  key = db_group.key(["{division_id}"])
  _ = db_group.update(
    edit tx,
    key,
    Ballots {},
    tables,
    _ => true,
    ballots => {
      keep_rules(edit ballots, actor, now, change) catch refusal { fail explain(refusal) }
    },
  )
}

fn tables(edit ballots: Ballots, edit group: db_group.Tables) {
  group.required_row("division (id)", edit ballots.window)
  group.rows("remote_vote (division_id, member_id)", edit ballots.remote)
  group.rows("lobby_vote (division_id, member_id)", edit ballots.lobby)
}

fn keep_rules(
  edit ballots: Ballots,
  actor: Actor,
  now: Moment,
  change: pure fn(edit Ballots, Actor, Moment) fails Refusal,
) {
  // A window is never moved.
  claim ballots.window == (old ballots).window

  // A remote vote is cast or changed only by its own member, with a confirmed address, before the
  // window closes.
  claim every member: Int {
    if ballots.remote.get(member) != (old ballots).remote.get(member) {
      member == actor.id and actor.is_confirmed and now < ballots.window.closes_at
    }
  }

  // A new table won't compile until it's listed here. Decide what its rules are then.
  Ballots { window: _, remote: _, lobby: _ } = ballots
  change(edit ballots, actor, now)
}

table explain(refusal: Refusal) -> error.Error {
  :unconfirmed        => error.forbidden("Your address isn't confirmed.", code: "unconfirmed")
  :window_closed      => error.conflict("The window has closed.", code: "window_closed")
  :recorded_otherwise => error.conflict("That member is recorded on another side.", code: "recorded_otherwise")
  :not_recorded       => error.new(404, "That member isn't recorded.", code: "not_recorded")
}
