// Votes, records and results while connections, the database and the server fail. journal.tests
// does the same for the log.
import keys { FakeKeys }
import server/scenarios { anonymous, move_clock }
import ./scenes {
  call_division, certify, convene, each_set_of_faults, listed_sides, move_close, record, terms_json,
  try_publish, vote, window_of, with_server,
}

with scenarios, Keys, KeyChecks = FakeKeys.with_keys([("DATABASE_URL", "".bytes)])

test "whatever fails, a vote that was acknowledged is counted, and a result is whole" {
  set_time_limit(5m)
  kinds = each_set_of_faults()
  with_server(() => {
    house = convene()
    (ann, bea, division) = (house.ann, house.bea, call_division(house.clerk))
    _ = record(house.tess.client, division, bea.id, :no)
    (voted, published) = simulate(only: kinds, () => {
      reply = vote(ann.client, division, :aye)
      move_clock(8m)
      (reply, try_publish(house.clerk, division))
    })

    again = try_publish(house.clerk, division).status()
    if published.end is :status(201) { expect again == 409 }
    sides = listed_sides(division)
    expect sides.get(bea.id) == :no
    if voted.end is :status(200) { expect sides.get(ann.id) == :aye }
  })
}

test "whatever fails, a record that was acknowledged is kept, and overrides the remote vote" {
  set_time_limit(5m)
  kinds = each_set_of_faults()
  with_server(() => {
    house = convene()
    (ann, division) = (house.ann, call_division(house.clerk))
    _ = vote(ann.client, division, :aye)
    recorded = simulate(only: kinds, () => record(house.tess.client, division, ann.id, :no))

    move_clock(8m)
    expect try_publish(house.clerk, division).status() == 201
    side = listed_sides(division).get(ann.id)
    if house.clerk.get("{division}/lobby-votes").int_at("items.size") == 1 {
      expect side == :no
    } else {
      expect side == :aye and recorded.end is not :status(204)
    }
  })
}

test "whatever fails, a record is saved just if the certificates that it ends are deleted" {
  set_time_limit(5m)
  kinds = each_set_of_faults()
  with_server(() => {
    house = convene()
    division = call_division(house.clerk, terms: terms_json(:simple, certificates: 1))
    move_clock(8m)
    _ = certify(house.tess.client, division, 0, 0, 0)
    recorded = simulate(only: kinds, () => record(house.tess.client, division, house.ann.id, :no))

    records = house.clerk.get("{division}/lobby-votes")
    sizes = (records.int_at("items.size"), records.int_at("certified_by.size"))
    if sizes != (1, 0) { expect sizes == (0, 1) and recorded.end is not :status(204) }
  })
}

test "whatever fails, a new close that was acknowledged is kept, and votes go by the one shown" {
  set_time_limit(5m)
  kinds = each_set_of_faults()
  with_server(() => {
    house = convene()
    division = call_division(house.clerk)
    moved = simulate(only: kinds, () => move_close(house.clerk, division, 3_600))

    move_clock(8m)
    window = window_of(anonymous().get(division))
    voted = vote(house.ann.client, division, :aye).status()
    if window == 1h {
      expect voted == 200
    } else {
      expect window == 8m and voted == 409 and moved.end is not :status(200)
    }
  })
}
