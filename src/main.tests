// Whole divisions, under faults and in any order.
import keys { FakeKeys }
import sim
import server/scenarios { Reply, TestClient, anonymous, move_clock, wait }
import ./ballots { Side }
import ./scenes { record, sit, strike, try_publish, vote, with_server }

with scenarios, Keys, KeyChecks = FakeKeys.with_keys([("DATABASE_URL", "".bytes)])

// One simulation has time for only some of its faults, but each choice gets its own share. So each
// kind is tried alone, and then all of them together.
fn each_set_of_faults() -> List<sim.FaultKind> {
  // These can't happen to a server that writes no files, and only calls out over connections.
  absent: List<sim.FaultKind> = [:error, :disk_full, :late_request]
  alone: List<List<sim.FaultKind>> =
    sim.FaultKind.all.filter(kind => not absent.has(kind)).map(kind => [kind])
  each(alone + [copy sim.FaultKind.all])
}

test "whatever fails, a vote that was acknowledged is counted, and a result is whole" {
  set_time_limit(5m)
  kinds = each_set_of_faults()
  with_server(() => {
    chamber = sit()
    (ann, bo) = (chamber.members[0], chamber.members[1])
    _ = record(chamber.teller, chamber.division, bo.id, :no)
    (voted, published) = simulate(only: kinds, () => {
      reply = vote(ann.client, chamber.division, :aye)
      move_clock(8m)
      (reply, try_publish(chamber.clerk, chamber.division))
    })

    again = try_publish(chamber.clerk, chamber.division).status()
    if published.end is :status(201) { expect again == 409 }
    sides = chamber.listed_sides()
    expect sides.get(bo.id) == :no
    if voted.end is :status(200) { expect sides.get(ann.id) == :aye }
  })
}

test "whatever fails, a record that was acknowledged is kept, and overrides the remote vote" {
  set_time_limit(5m)
  kinds = each_set_of_faults()
  with_server(() => {
    chamber = sit()
    ann = chamber.members[0]
    _ = vote(ann.client, chamber.division, :aye)
    recorded = simulate(only: kinds, () => record(chamber.teller, chamber.division, ann.id, :no))

    move_clock(8m)
    expect try_publish(chamber.clerk, chamber.division).status() == 201
    side = chamber.listed_sides().get(ann.id)
    if chamber.clerk.get("{chamber.division}/lobby-votes").int_at("items.size") == 1 {
      expect side == :no
    } else {
      expect side == :aye and recorded.end is not :status(204)
    }
  })
}

// ## A model, written from SPEC.md and NOTES.md

type Seat = Int where 0 <= it <= 1
type Step = cast(Seat, Side) | pass_lobby(Seat, Side) | strike_out(Seat) | let_time_pass | publish

test "a division agrees with a plain model" (steps: [Step; 10]) {
  set_time_limit(5m)
  with_server(() => {
    chamber = sit()
    var remote = Map<Int, Side>(), lobby = Map<Int, Side>(), minutes = 0, is_published = false
    for step in steps {
      match step {
        :cast(seat, side) => {
          (member, is_allowed) = (chamber.members[seat], minutes < 8)
          expect vote(member.client, chamber.division, side).status()
            == if is_allowed { 200 } else { 409 }
          if is_allowed { remote[member.id] = side }
        }
        :pass_lobby(seat, side) => {
          id = chamber.members[seat].id
          is_allowed = not is_published and (lobby.get(id) else side) == side
          expect record(chamber.teller, chamber.division, id, side).status()
            == if is_allowed { 204 } else { 409 }
          if is_allowed { lobby[id] = side }
        }
        :strike_out(seat) => {
          id = chamber.members[seat].id
          expected = if is_published { 409 } else if lobby.has(id) { 204 } else { 404 }
          expect strike(chamber.teller, chamber.division, id).status() == expected
          if not is_published { _ = lobby.swap_remove(id) }
        }
        :let_time_pass => {
          move_clock(4m)
          minutes += 4
        }
        :publish => {
          is_allowed = minutes >= 8 and not is_published
          expect try_publish(chamber.clerk, chamber.division).status()
            == if is_allowed { 201 } else { 409 }
          if is_allowed { is_published = true }
        }
      }
    }

    move_clock(8m)
    _ = try_publish(chamber.clerk, chamber.division)
    sides = chamber.listed_sides()
    for member in chamber.members {
      expect sides.get(member.id) == (lobby.get(member.id) else remote.get(member.id))
    }
  })
}
