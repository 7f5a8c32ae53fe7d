// Whole divisions, with several people acting at once or in any order.
import keys { FakeKeys }
import tasks
import server/scenarios { Reply, TestClient, anonymous, move_clock, wait }
import ./ballots { Side }
import ./scenes {
  Joined, call_division, joined, record, signed_in, strike, try_publish, vote, with_server,
}

with scenarios, Keys, KeyChecks = FakeKeys.with_keys([("DATABASE_URL", "".bytes)])

data Chamber { clerk: TestClient, teller: TestClient, members: List<Joined>, division: Text }

fn sit() -> Chamber {
  clerk = signed_in("clerk")
  teller = joined(clerk, "tess", :teller).client
  members = [joined(clerk, "ann"), joined(clerk, "bo")]
  Chamber { clerk, teller, members: [members[0], members[1]], division: call_division(clerk) }
}

// Returns the side that each member is listed under, and checks the totals and that nobody is
// listed twice.
fn Chamber.listed_sides(self) -> Map<Int, Side> {
  list = anonymous().get("{@division}/result")
  var sides = Map<Int, Side>()
  for (field, side) in [("ayes", Side.aye), ("noes", Side.no), ("abstentions", Side.abstain)] {
    expect list.int_at("{field}.members.size") == list.int_at("{field}.total")
    for i in 0..list.int_at("{field}.total") {
      id = list.int_at("{field}.members.{i}.member_id")
      expect not sides.has(id)
      sides[id] = side
    }
  }

  sides
}

test "the lobby wins when a member votes remotely just as they are recorded" {
  with_server(() => {
    chamber = sit()
    (ann, bo) = (chamber.members[0], chamber.members[1])
    statuses = simulate(
      only: [],
      () => tasks.all(
        () => vote(ann.client, chamber.division, :aye).status(),
        () => record(chamber.teller, chamber.division, ann.id, :no).status(),
        () => vote(bo.client, chamber.division, :aye).status(),
      ),
    )

    expect statuses == (200, 204, 200)
    move_clock(8m)
    _ = try_publish(chamber.clerk, chamber.division)
    expect chamber.listed_sides() == Map.of_pairs([(ann.id, Side.no), (bo.id, Side.aye)])
  })
}

test "a record that races the publication is either counted or refused" {
  with_server(() => {
    chamber = sit()
    ann = chamber.members[0]
    move_clock(8m)
    (recorded, first, second) = simulate(
      only: [],
      () => tasks.all(
        () => record(chamber.teller, chamber.division, ann.id, :no).status(),
        () => try_publish(chamber.clerk, chamber.division).status(),
        () => try_publish(chamber.clerk, chamber.division).status(),
      ),
    )

    expect (first, second) is (201, 409) | (409, 201)
    expect (recorded, chamber.listed_sides().get(ann.id)) is (204, some(:no)) | (409, none)
  })
}

test "whatever fails, a vote that was acknowledged is counted, and a result is whole" {
  set_time_limit(5m)
  with_server(() => {
    chamber = sit()
    (ann, bo) = (chamber.members[0], chamber.members[1])
    _ = record(chamber.teller, chamber.division, bo.id, :no)
    (voted, published) = simulate(() => {
      reply = vote(ann.client, chamber.division, :aye)
      move_clock(8m)
      (reply, try_publish(chamber.clerk, chamber.division))
    })

    again = try_publish(chamber.clerk, chamber.division).status()
    if published.end is :status(201) { expect again == 409 }
    sides = chamber.listed_sides()
    expect sides.get(bo.id) == :no
    if voted.end is :status(200) { expect sides.get(ann.id) == :aye }
  })
}

// ## A model, written from SPEC.md and NOTES.md

type Seat = Int where 0 <= it <= 1
type Step = cast(Seat, Side) | pass_lobby(Seat, Side) | strike_out(Seat) | let_time_pass | publish

test "a division agrees with a plain model" (steps: [Step; 10]) {
  set_time_limit(5m)
  with_server(() => {
    chamber = sit()
    var remote = Map<Int, Side>(), lobby = Map<Int, Side>(), minutes = 0, is_published = false
    for step in steps {
      match step {
        :cast(seat, side) => {
          (member, is_allowed) = (chamber.members[seat], minutes < 8)
          expect vote(member.client, chamber.division, side).status()
            == if is_allowed { 200 } else { 409 }
          if is_allowed { remote[member.id] = side }
        }
        :pass_lobby(seat, side) => {
          id = chamber.members[seat].id
          is_allowed = not is_published and (lobby.get(id) else side) == side
          expect record(chamber.teller, chamber.division, id, side).status()
            == if is_allowed { 204 } else { 409 }
          if is_allowed { lobby[id] = side }
        }
        :strike_out(seat) => {
          id = chamber.members[seat].id
          expected = if is_published { 409 } else if lobby.has(id) { 204 } else { 404 }
          expect strike(chamber.teller, chamber.division, id).status() == expected
          if not is_published { _ = lobby.swap_remove(id) }
        }
        :let_time_pass => {
          move_clock(4m)
          minutes += 4
        }
        :publish => {
          is_allowed = minutes >= 8 and not is_published
          expect try_publish(chamber.clerk, chamber.division).status()
            == if is_allowed { 201 } else { 409 }
          if is_allowed { is_published = true }
        }
      }
    }

    move_clock(8m)
    _ = try_publish(chamber.clerk, chamber.division)
    sides = chamber.listed_sides()
    for member in chamber.members {
      expect sides.get(member.id) == (lobby.get(member.id) else remote.get(member.id))
    }
  })
}
