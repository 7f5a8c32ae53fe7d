// Tellers certifying what they counted in the lobbies.
import keys { FakeKeys }
import server/scenarios { anonymous, kill, move_clock, start }
import ./scenes {
  call_division, certify, convene, is_refused, record, strike, terms_json, try_publish,
  try_publish_casting, vote, with_server,
}

with scenarios, Keys, KeyChecks = FakeKeys.with_keys([("DATABASE_URL", "".bytes)])

test "a result is published once two tellers have certified the lobbies' figures" {
  with_server(() => {
    house = convene()
    (clerk, tess, tom) = (house.clerk, house.tess.client, house.tom.client)
    division = call_division(clerk, terms: terms_json(:simple, quorum: 4, certificates: 2))
    expect anonymous().get(division).int_at("seats") == 6
    for member in [house.ann, house.bea, house.cy] { _ = vote(member.client, division, :aye) }
    for id in [house.cy.id, house.di, house.ed] { _ = record(tess, division, id, :no) }
    expect is_refused(certify(tess, division, 0, 3, 0), 409, "window_open")
    expect is_refused(clerk.get("{division}/count"), 409, "window_open")
    expect is_refused(try_publish(clerk, division), 409, "window_open")

    move_clock(8m)
    count = `{"ayes":2,"noes":3,"abstentions":0,"outcome":"not_carried"}`
    expect clerk.get("{division}/count").body == count
    expect tess.get("{division}/count").status() == 403
    for _ in 0..2 { expect certify(tess, division, 0, 3, 0).status() == 204 }
    expect is_refused(try_publish(clerk, division), 409, "uncertified")
    expect is_refused(try_publish_casting(clerk, division, "aye"), 409, "uncertified")
    expect is_refused(certify(tom, division, 2, 3, 0), 409, "count_differs")
    expect certify(tom, division, 0, 3, 0).status() == 204

    published = try_publish(clerk, division)
    expect published.status() == 201 and published.body == count
    expect anonymous().get("{division}/result").json_at("certified_by")
      == `[{"teller_id":8,"name":"Tess"},{"teller_id":9,"name":"Tom"}]`
    expect is_refused(certify(tess, division, 0, 3, 0), 409, "published")
  })
}

test "a new record or a striking out ends every certificate, even if it's undone" {
  with_server(() => {
    house = convene()
    (clerk, tess, tom) = (house.clerk, house.tess.client, house.tom.client)
    division = call_division(clerk, terms: terms_json(:simple, certificates: 2))
    other = call_division(clerk, terms: terms_json(:simple, certificates: 2))
    house.divide(division, 1, 1, 0)
    move_clock(8m)
    for teller in [tom, tess] { expect certify(teller, division, 1, 1, 0).status() == 204 }

    expect record(tess, division, house.ann.id, :aye).status() == 204
    expect record(tess, division, house.ann.id, :no).status() == 409
    expect record(tess, other, house.cy.id, :no).status() == 204
    expect strike(tess, division, house.cy.id).status() == 404
    expect certify(tess, division, 2, 1, 0).status() == 409
    expect house.certifiers(division) == ["Tess", "Tom"] and house.certifiers(other).is_empty()

    expect strike(tess, division, house.ann.id).status() == 204
    expect house.certifiers(division).is_empty()
    expect certify(tom, division, 0, 1, 0).status() == 204
    expect record(tess, division, house.ann.id, :aye).status() == 204
    expect house.certifiers(division).is_empty()
    expect is_refused(try_publish(clerk, division), 409, "uncertified")
    expect is_refused(try_publish_casting(clerk, division, "no"), 409, "uncertified")

    for teller in [tom, tess] { expect certify(teller, division, 1, 1, 0).status() == 204 }
    expect try_publish_casting(clerk, division, "no").text_at("outcome") == "not_carried"
  })
}

test "a teller who voted can't certify, and a certificate outlasts its teller's name and role" {
  with_server(() => {
    house = convene()
    (clerk, tess) = (house.clerk, "/people/{house.tess.id}")
    division = call_division(clerk, terms: terms_json(:simple, quorum: 1, certificates: 1))
    _ = vote(house.ann.client, division, :aye)
    _ = clerk.patch("/people/{house.ann.id}", `{"role":"teller"}`)
    expect is_refused(certify(house.ann.client, division, 0, 0, 0), 409, "window_open")
    move_clock(8m)
    expect is_refused(certify(house.ann.client, division, 0, 0, 0), 403, "has_voted")
    expect is_refused(certify(clerk, division, 0, 0, 0), 403, "wrong_role")

    expect certify(house.tess.client, division, 0, 0, 0).status() == 204
    _ = clerk.patch(tess, `{"name":"Teresa"}`)
    expect certify(house.tess.client, division, 0, 0, 0).status() == 204
    _ = clerk.patch(tess, `{"is_active":false}`)
    kill()
    start([])
    expect try_publish(clerk, division).text_at("outcome") == "carried"
    expect anonymous().get("{division}/result").json_at("certified_by")
      == `[{"teller_id":8,"name":"Tess"}]`

    downloads = ["{division}/result", "{division}/result.csv"]
    published = downloads.map(path => anonymous().get(path).body)
    _ = clerk.patch(tess, `{"name":"Terry","role":"member","is_active":true}`)
    expect is_refused(record(house.tom.client, division, house.bea.id, :no), 409, "published")
    expect is_refused(certify(house.tom.client, division, 0, 0, 0), 409, "published")
    expect is_refused(certify(house.ann.client, division, 1, 0, 0), 409, "published")
    expect downloads.map(path => anonymous().get(path).body) == published
  })
}

test "a teller who is recorded loses their certificate, and can't give another until that's undone" {
  with_server(() => {
    house = convene()
    (ann, tess) = (house.ann, house.tess.client)
    division = call_division(house.clerk, terms: terms_json(:simple, certificates: 1))
    _ = house.clerk.patch("/people/{ann.id}", `{"role":"teller"}`)
    move_clock(8m)
    expect certify(ann.client, division, 0, 0, 0).status() == 204

    _ = record(tess, division, ann.id, :abstain)
    for abstentions in [0, 1] {
      expect is_refused(certify(ann.client, division, 0, 0, abstentions), 403, "has_voted")
    }

    expect is_refused(try_publish(house.clerk, division), 409, "uncertified")
    _ = strike(tess, division, ann.id)
    expect certify(ann.client, division, 0, 0, 0).status() == 204
  })
}

test "someone who has certified can't get onto the list, even if the clock is put back" {
  with_server(() => {
    house = convene()
    division = call_division(house.clerk, terms: terms_json(:two_thirds, certificates: 1))
    move_clock(8m)
    _ = certify(house.tess.client, division, 0, 0, 0)
    _ = house.clerk.patch("/people/{house.tess.id}", `{"role":"member"}`)
    move_clock(-5m)
    expect is_refused(vote(house.tess.client, division, :aye), 409, "window_closed")
    expect house.certifiers(division) == ["Tess"]
  })
}

test "all three figures have to be given, and each has to be right" {
  with_server(() => {
    house = convene()
    (tess, division) = (house.tess.client, call_division(house.clerk, terms: terms_json(:simple)))
    house.divide(division, 3, 2, 1)
    move_clock(8m)
    for (ayes, noes, abstentions) in [(2, 2, 1), (3, 3, 1), (3, 2, 0), (2, 3, 1), (3, 2, -1)] {
      expect is_refused(certify(tess, division, ayes, noes, abstentions), 409, "count_differs")
    }

    expect tess.put("{division}/certificate", `{"ayes":3,"noes":2}`).status() == 400
    expect certify(tess, "/divisions/99", 0, 0, 0).status() == 404
    expect try_publish(house.clerk, division).status() == 201
    expect anonymous().get("{division}/result").json_at("certified_by") == "[]"
  })
}

test "a division without terms takes no certificate at any time, and shows none" {
  with_server(() => {
    house = convene()
    (tess, division) = (house.tess.client, call_division(house.clerk))
    house.divide(division, 1, 1, 0)
    expect is_refused(certify(tess, division, 1, 1, 0), 409, "no_terms")
    move_clock(8m)
    expect is_refused(certify(tess, division, 1, 1, 0), 409, "no_terms")
    expect try_publish(house.clerk, division).status() == 201
    expect is_refused(certify(tess, division, 0, 0, 0), 409, "no_terms")
    for path in ["lobby-votes", "result"] {
      expect not tess.get("{division}/{path}").contains("certified_by")
    }
  })
}
