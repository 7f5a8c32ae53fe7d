// A clerk moving a division's close, which makes its window longer or shorter.
import keys { FakeKeys }
import tasks
import server/scenarios { Reply, TestClient, anonymous, checkpoint, move_clock, wait }
import ./scenes {
  call_division, certify, convene, enrol, is_refused, joined, move_close, record, run_sql_slowly,
  signed_in, terms_json, try_publish, vote, window_of, with_server,
}

with scenarios, Keys, KeyChecks = FakeKeys.with_keys([("DATABASE_URL", "".bytes)])

test "a longer window takes votes until its new close, and is published only then" {
  with_server(() => {
    house = convene()
    (clerk, division) = (house.clerk, call_division(house.clerk, 3))
    opened_at = anonymous().get(division).text_at("opened_at")
    _ = vote(house.ann.client, division, :aye)
    moved = move_close(clerk, division, 8)
    expect moved.status() == 200 and moved.body == anonymous().get(division).body
    expect moved.text_at("state") == "open" and moved.text_at("opened_at") == opened_at
    expect window_of(moved) == 8s

    move_clock(5s)
    expect anonymous().get(division).text_at("state") == "open"
    expect vote(house.bea.client, division, :no).status() == 200
    expect is_refused(try_publish(clerk, division), 409, "window_open")
    move_clock(4s)
    published = try_publish(clerk, division)
    expect published.status() == 201 and published.body == `{"ayes":1,"noes":1,"abstentions":0}`
  })
}

test "a shorter window takes no vote after its new close, and can be published then" {
  with_server(() => {
    house = convene()
    (clerk, division) = (house.clerk, call_division(house.clerk, 600))
    expect move_close(clerk, division, 4).status() == 200
    move_clock(2s)
    expect vote(house.ann.client, division, :aye).status() == 200
    move_clock(3s)
    expect anonymous().get(division).text_at("state") == "closed"
    expect is_refused(vote(house.bea.client, division, :no), 409, "window_closed")
    published = try_publish(clerk, division)
    expect published.status() == 201 and published.body == `{"ayes":1,"noes":0,"abstentions":0}`
  })
}

fn move_in_log(clerk_id: Int, before: Reply, after: Reply) -> Text {
  "clerk {clerk_id} moved the close of division {after.int_at("id")} "
    + "from {before.text_at("closes_at")} to {after.text_at("closes_at")}"
}

test "any clerk may change a window again, and each real change is logged" {
  with_server(() => {
    clerk = convene().clerk
    second = joined(clerk, "second", :clerk)
    (division, _other) = (call_division(clerk, 60), call_division(clerk, 60))
    (opened, since) = (clerk.get(division), checkpoint())
    replies = [
      move_close(clerk, division, 120),
      move_close(clerk, division, 120),
      move_close(second.client, division, 90),
    ]
    expect replies.all(reply => reply.status() == 200)
    expect replies.map(reply => window_of(reply)) == [120s, 120s, 90s]

    expect since.log_lines().count(line => line.contains("moved the close")) == 2
    expect since.was_logged(move_in_log(1, opened, replies[0]))
    expect since.was_logged(move_in_log(second.id, replies[1], replies[2]))
    page = anonymous().get("/divisions")
    expect window_of(page, "items.1.") == 90s and window_of(page, "items.0.") == 60s
  })
}

test "a change needs a clerk, a division, and a length of a second to a week with no other field" {
  with_server(() => {
    house = convene()
    (clerk, division) = (house.clerk, call_division(house.clerk, 60))
    for length in ["0", "-1", "604801", "1.5", `"90"`, "null"] {
      expect clerk.patch(division, `{"window_seconds":` + length + `}`).status() == 400
    }

    for body in [
      `{}`,
      `{"window_seconds":90,"question":"Another"}`,
      `{"window_seconds":90,"terms":{"majority":"simple","quorum":0,"certificates":0}}`,
      `{"window_seconds":90,"terms":null}`,
    ] {
      expect clerk.patch(division, body).status() == 400
    }

    for other in [house.ann, house.tess] {
      expect move_close(other.client, division, 90).status() == 403
    }

    expect move_close(anonymous(), division, 90).status() == 401
    expect move_close(clerk, "/divisions/99", 90).status() == 404
    expect window_of(anonymous().get(division)) == 60s
    expect window_of(move_close(clerk, division, 604_800)) == 168h
    expect window_of(move_close(clerk, division, 1)) == 1s
  })
}

test "a change keeps the terms, seats and records, and certifying waits for the new close" {
  with_server(() => {
    house = convene()
    (clerk, tess) = (house.clerk, house.tess.client)
    for id in [house.cy.id, house.di, house.ed] {
      _ = clerk.patch("/people/{id}", `{"is_active":false}`)
    }

    agreed = `{"majority":"simple","quorum":2,"certificates":1}`
    division = call_division(clerk, 3, agreed)
    _ = record(tess, division, house.flo, :aye)
    records = clerk.get("{division}/lobby-votes").body
    gil = enrol(clerk, "gil")
    moved = move_close(clerk, division, 6)
    expect moved.json_at("terms") == agreed and moved.int_at("seats") == 3
    expect clerk.get("{division}/lobby-votes").body == records

    move_clock(4s)
    expect record(tess, division, gil, :aye).status() == 204
    expect is_refused(certify(tess, division, 2, 0, 0), 409, "window_open")
    expect is_refused(clerk.get("{division}/count"), 409, "window_open")
    move_clock(3s)
    expect certify(tess, division, 2, 0, 0).status() == 204
    expect try_publish(clerk, division).text_at("outcome") == "carried"
    expect anonymous().get("{division}/result").int_at("seats") == 3
  })
}

// ## Changes that can't be made

fn expect_refusal(clerk: TestClient, division: Str, seconds: Int, code: Str) {
  (before, since) = (clerk.get(division).body, checkpoint())
  expect is_refused(move_close(clerk, division, seconds), 409, code)
  expect clerk.get(division).body == before and not since.was_logged("moved the close")
}

test "a window that has closed can't be lengthened, even to a time that has passed" {
  with_server(() => {
    house = convene()
    (clerk, division) = (house.clerk, call_division(house.clerk, 60))
    move_clock(59s)
    expect move_close(clerk, division, 120).status() == 200
    move_clock(61s)
    expect_refusal(clerk, division, 600, "window_closed")
    expect is_refused(vote(house.ann.client, division, :aye), 409, "window_closed")
    move_clock(1m)
    expect_refusal(clerk, division, 121, "window_closed")
    expect move_close(clerk, division, 120).text_at("state") == "closed"
  })
}

test "a close can be moved into the past, but not to before a remote vote" {
  with_server(() => {
    house = convene()
    (clerk, ann, division) = (house.clerk, house.ann, call_division(house.clerk, 3_600))
    _ = vote(ann.client, division, :aye)
    move_clock(12m)
    _ = vote(ann.client, division, :no)
    move_clock(3m)
    _ = record(house.tess.client, division, ann.id, :aye)  // Her vote counts if this is struck out.
    votes = clerk.get("{division}/remote-votes").body
    for seconds in [600, 720] { expect_refusal(clerk, division, seconds, "voted_later") }

    expect move_close(clerk, division, 721).text_at("state") == "closed"
    expect clerk.get("{division}/remote-votes").body == votes
    expect_refusal(clerk, division, 3_600, "window_closed")
  })
}

test "a vote at the very moment of the new close stops the change" {
  with_server(() => {
    house = convene()
    division = call_division(house.clerk)
    move_clock(2m)
    scenes.run_sql("""
      insert into remote_vote
      select 1, {house.ann.id}, 'Ann', 'aye', opened_at + interval '1 minute' from division
      """)

    expect_refusal(house.clerk, division, 60, "voted_later")
    expect move_close(house.clerk, division, 61).status() == 200
  })
}

test "a certified window keeps its certificates if it's shortened, and is never lengthened" {
  with_server(() => {
    house = convene()
    (clerk, division) =
      (house.clerk, call_division(house.clerk, terms: terms_json(:two_thirds, certificates: 1)))
    move_clock(8m)
    _ = certify(house.tess.client, division, 0, 0, 0)
    expect move_close(clerk, division, 420).status() == 200
    move_clock(-5m)
    expect_refusal(clerk, division, 600, "window_closed")
    expect house.certifiers(division) == ["Tess"]
  })
}

test "a published division's window can't be changed, even if the clock is put back" {
  with_server(() => {
    house = convene()
    (clerk, division) = (house.clerk, call_division(house.clerk))
    move_clock(8m)
    _ = try_publish(clerk, division)
    for change in [0s, -5m] {
      move_clock(change)
      for seconds in [60, 600] { expect_refusal(clerk, division, seconds, "published") }
      expect move_close(clerk, division, 480).text_at("state") == "published"
    }
  })
}

// ## Changes that are delayed or repeated

// Another transaction holds the division for two seconds first.
fn move_close_in_turn(clerk: TestClient, division: Str, seconds: Int) -> Reply {
  (_, reply) = tasks.all(
    () => run_sql_slowly("select id from division for update"),
    () => {
      wait(100ms)
      move_close(clerk, division, seconds)
    },
  )

  reply
}

test "a longer window that's still queued at the close is refused" {
  with_server(() => {
    clerk = signed_in("clerk")
    expect is_refused(move_close_in_turn(clerk, call_division(clerk, 1), 60), 409, "window_closed")
  })
}

test "the reply shows a window as closed if its new close passed while the change was queued" {
  with_server(() => {
    clerk = signed_in("clerk")
    expect move_close_in_turn(clerk, call_division(clerk, 60), 1).text_at("state") == "closed"
  })
}

test "a clerk's retry doesn't undo a later change" {
  with_server(() => {
    clerk = signed_in("clerk")
    (division, retrying) = (call_division(clerk), clerk.with_header("idempotency-key", "k"))
    first = move_close(retrying, division, 600)
    _ = move_close(clerk, division, 900)
    expect move_close(retrying, division, 600).body == first.body
    expect window_of(anonymous().get(division)) == 15m
  })
}
