import keys { FakeKeys }
import tasks
import server/scenarios { move_clock }
import ./scenes { call_division, is_refused, joined, signed_in, vote, with_server }

with scenarios, Keys, KeyChecks = FakeKeys.with_keys([("DATABASE_URL", "".bytes)])

test "a member's last vote in the window is kept, and only in its own division" {
  with_server(() => {
    clerk = signed_in("clerk")
    (ann, bo) = (joined(clerk, "ann").client, joined(clerk, "bo").client)
    (division, other) = (call_division(clerk), call_division(clerk))
    for side in Side.all {
      expect vote(ann, division, side).text_at("remote") == side.name
    }

    expect ann.get("{division}/vote").text_at("remote") == "abstain"
    expect ann.get("{other}/vote").json_at("remote") == "null"
    expect bo.get("{division}/vote").json_at("remote") == "null"
    expect clerk.get("{division}/remote-votes").int_at("items.size") == 1
    expect clerk.get("{other}/remote-votes").int_at("items.size") == 0
  })
}

test "once the window has closed, a vote can't be cast or changed" {
  with_server(() => {
    clerk = signed_in("clerk")
    (ann, bo) = (joined(clerk, "ann").client, joined(clerk, "bo").client)
    division = call_division(clerk)
    move_clock(479s)
    expect vote(ann, division, :aye).status() == 200
    move_clock(1s)
    for member in [ann, bo] {
      expect is_refused(vote(member, division, :no), 409, "window_closed")
    }

    votes = clerk.get("{division}/remote-votes")
    expect votes.int_at("items.size") == 1 and votes.text_at("items.0.side") == "aye"
  })
}

test "a vote that's begun in the window, and whose body is held back until after it, is refused" {
  with_server(() => {
    clerk = signed_in("clerk")
    ann = joined(clerk, "ann").client
    division = call_division(clerk)
    move_clock(478s)
    expect is_refused(vote(ann.with_slow_body(5s), division, :aye), 409, "window_closed")
  })
}

test "a member who has an account but no confirmed address can't vote" {
  with_server(() => {
    clerk = signed_in("clerk")
    ann = joined(clerk, "ann").client
    division = call_division(clerk)

    // No route makes such an account today.
    scenes.run_sql("update person set confirmed_at = null")
    expect is_refused(vote(ann, division, :aye), 403, "unconfirmed")
    expect clerk.get("{division}/remote-votes").int_at("items.size") == 0
  })
}

test "a vote needs a side, and a division that exists" {
  with_server(() => {
    clerk = signed_in("clerk")
    ann = joined(clerk, "ann").client
    division = call_division(clerk)
    for body in [`{}`, `{"side":"maybe"}`, `{"side":"aye","member_id":1}`] {
      expect ann.put("{division}/vote", body).status() == 400
    }

    expect vote(ann, "/divisions/99", :aye).status() == 404
    expect ann.get("/divisions/99/vote").status() == 404
    expect clerk.get("/divisions/99/remote-votes").status() == 404
  })
}
