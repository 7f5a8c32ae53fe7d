import keys { FakeKeys }
import server/scenarios { anonymous, kill, move_clock, start }
import ./scenes {
  call_division, convene, enrol, is_refused, joined, record, signed_in, strike, try_publish,
  try_publish_casting, vote, with_server,
}

with scenarios, Keys, KeyChecks = FakeKeys.with_keys([("DATABASE_URL", "".bytes)])

test "nothing is published or shown until the window has closed" {
  with_server(() => {
    clerk = signed_in("clerk")
    division = call_division(clerk)
    move_clock(479s)
    expect is_refused(try_publish(clerk, division), 409, "window_open")
    move_clock(1s)
    expect is_refused(anonymous().get("{division}/result"), 404, "not_published")
    expect try_publish(clerk, division).body == `{"ayes":0,"noes":0,"abstentions":0}`
    expect anonymous().get(division).text_at("state") == "published"
    expect anonymous().get(call_division(clerk)).text_at("state") == "open"
    expect try_publish(clerk, "/divisions/99").status() == 404
  })
}

test "a published result stays as it is, even if the clock is put back into the window" {
  with_server(() => {
    clerk = signed_in("clerk")
    teller = joined(clerk, "tess", :teller).client
    (ann, bo) = (joined(clerk, "ann"), enrol(clerk, "bo"))
    division = call_division(clerk)
    _ = record(teller, division, bo, :aye)
    move_clock(8m)
    _ = try_publish(clerk, division)
    published = anonymous().get("{division}/result").body

    move_clock(-5m)
    expect is_refused(vote(ann.client, division, :no), 409, "published")
    expect is_refused(record(teller, division, ann.id, :no), 409, "published")
    expect is_refused(strike(teller, division, bo), 409, "published")
    expect is_refused(try_publish(clerk, division), 409, "published")
    kill()
    start([])
    expect anonymous().get("{division}/result").body == published
  })
}

test "without terms, a casting vote is refused before any other 409, and any other body is ignored" {
  body = each("", `{}`, `{"casting_vote":null}`, `{"note":"read twice"}`, `[]`, "now")
  with_server(() => {
    house = convene()
    division = call_division(house.clerk)
    house.divide(division, 1, 1, 0)
    expect is_refused(try_publish_casting(house.clerk, division, "aye"), 409, "no_terms")
    move_clock(8m)
    expect is_refused(try_publish_casting(house.clerk, division, "no"), 409, "no_terms")
    expect try_publish_casting(house.clerk, division, "abstain").status() == 400

    expect house.clerk.get("{division}/count").body == `{"ayes":1,"noes":1,"abstentions":0}`
    published = house.clerk.post("{division}/result", body)
    expect published.status() == 201 and published.body == `{"ayes":1,"noes":1,"abstentions":0}`
    expect is_refused(try_publish_casting(house.clerk, division, "aye"), 409, "no_terms")
  })
}
