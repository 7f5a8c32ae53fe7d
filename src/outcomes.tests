// The outcome that a division's terms give, as it's counted, published and shown.
import json
import keys { FakeKeys }
import server/scenarios { anonymous, move_clock }
import ./scenes {
  call_division, convene, is_refused, terms_json, try_publish, try_publish_casting, with_server,
}
import ./terms { Majority }

with scenarios, Keys, KeyChecks = FakeKeys.with_keys([("DATABASE_URL", "".bytes)])

// There are six seats.
const decided: List<(Majority, Int, (Int, Int, Int), Text)> = [
  (:simple, 5, (2, 1, 2), "carried"),
  (:simple, 5, (2, 3, 0), "not_carried"),
  (:simple, 6, (2, 2, 1), "no_quorum"),
  (:simple, 6, (5, 0, 0), "no_quorum"),
  (:two_thirds, 0, (4, 2, 0), "carried"),
  (:two_thirds, 0, (3, 2, 1), "not_carried"),
  (:two_thirds, 0, (0, 0, 1), "not_carried"),
  (:two_thirds, 0, (2, 2, 0), "not_carried"),
  (:absolute, 0, (4, 2, 0), "carried"),
  (:absolute, 0, (3, 3, 0), "not_carried"),
  (:absolute, 10_000, (6, 0, 0), "no_quorum"),
]

test "the outcome is what the terms give, and a casting vote is refused unless there's a tie" {
  (majority, quorum, (ayes, noes, abstentions), outcome) = each(decided)
  with_server(() => {
    house = convene()
    division = call_division(house.clerk, terms: terms_json(majority, quorum))
    house.divide(division, ayes, noes, abstentions)
    move_clock(8m)
    expect is_refused(try_publish_casting(house.clerk, division, "aye"), 409, "not_tied")
    count = json.object()
      .put("ayes", ayes)
      .put("noes", noes)
      .put("abstentions", abstentions)
      .put("outcome", outcome)
      .finish()
    expect house.clerk.get("{division}/count").body == count
    expect try_publish(house.clerk, division).body == count
    expect house.clerk.get("{division}/count").body == count

    result = anonymous().get("{division}/result")
    expect result.text_at("outcome") == outcome and not result.contains("casting_vote")
    expect result.json_at("terms") == anonymous().get(division).json_at("terms")
    expect result.int_at("seats") == 6
    expect anonymous()
      .get("{division}/result.csv").body
      .contains(
        "Abstentions,{abstentions},,\r\nOutcome,{outcome},,\r\nMajority,{majority.name},,\r\n"
          + "Quorum,{quorum},,\r\nSeats,6,,\r\n,,,\r\n"
      )
  })
}

test "a tie is decided by the casting vote, which is in no total and puts nobody on the list" {
  (casting_vote, outcome) = each(("aye", "carried"), ("no", "not_carried"))
  (quorum, each_side, abstentions) = each((5, 2, 1), (0, 0, 0))
  with_server(() => {
    house = convene()
    division = call_division(house.clerk, terms: terms_json(:simple, quorum))
    house.divide(division, each_side, each_side, abstentions)
    expect is_refused(try_publish_casting(house.clerk, division, casting_vote), 409, "window_open")
    move_clock(8m)
    expect house.clerk.get("{division}/count").text_at("outcome") == "tied"
    for body in ["", `{}`, `{"casting_vote":null}`] {
      expect is_refused(house.clerk.post("{division}/result", body), 409, "tied")
    }

    for body in [`{"casting_vote":"abstain"}`, `{"casting":"aye"}`, `{"casting_vote":"aye"`] {
      expect house.clerk.post("{division}/result", body).status() == 400
    }

    published = try_publish_casting(house.clerk, division, casting_vote)
    expect published.status() == 201 and published.text_at("outcome") == outcome
    expect house.clerk.get("{division}/count").body == published.body
    expect is_refused(try_publish_casting(house.clerk, division, "no"), 409, "published")

    result = anonymous().get("{division}/result")
    expect result.text_at("outcome") == outcome and result.text_at("casting_vote") == casting_vote
    for (side, total) in [("ayes", each_side), ("noes", each_side), ("abstentions", abstentions)] {
      expect published.int_at(side) == total and result.int_at("{side}.total") == total
      expect result.int_at("{side}.members.size") == total
    }

    expect anonymous()
      .get("{division}/result.csv").body
      .contains("Seats,6,,\r\nCasting vote,{casting_vote},,\r\n,,,\r\n")
  })
}

test "an absolute majority is of the seats at the opening" {
  with_server(() => {
    house = convene()
    (first, second) = (
      call_division(house.clerk, terms: terms_json(:absolute)),
      call_division(house.clerk, terms: terms_json(:absolute)),
    )
    _ = house.clerk.patch("/people/{house.flo}", `{"is_active":false}`)
    third = call_division(house.clerk, terms: terms_json(:absolute))
    house.divide(first, 3, 0, 1)
    house.divide(second, 4, 1, 0)
    house.divide(third, 3, 0, 1)
    move_clock(8m)

    divisions = [first, second, third]
    expect divisions.map(path => anonymous().get(path).int_at("seats")) == [6, 6, 5]
    expect divisions.map(path => try_publish(house.clerk, path).text_at("outcome"))
      == ["not_carried", "carried", "carried"]
  })
}
