// No route sends these statements, so the tests send them straight to the database.
import keys { FakeKeys }
import sql
import server/scenarios { anonymous, move_clock }
import ./ballots { Side }
import ./terms { Majority }
import ./scenes {
  call_division, certify, convene, enrol, joined, record, run_sql, signed_in, strike, terms_json,
  try_publish, vote, with_server,
}

with scenarios, Keys, KeyChecks = FakeKeys.with_keys([("DATABASE_URL", "".bytes)])

fn expect_to_break(rule: Str, statement: Sql) {
  expect run_sql(statement) fails e and "{e}" == "it broke the rule {rule}"
}

test "the database refuses to alter a published result" {
  with_server(() => {
    clerk = signed_in("clerk")
    (ann, bo) = (joined(clerk, "ann"), enrol(clerk, "bo"))
    division = call_division(clerk)
    _ = vote(ann.client, division, :aye)
    move_clock(8m)
    _ = try_publish(clerk, division)
    published = anonymous().get("{division}/result").body

    expect_to_break(
      "division_is_fixed_but_for_its_close",
      "update division set question = 'Another'",
    )
    expect_to_break("result_is_final", "update result set published_at = now() + '1 day'")
    expect_to_break("result_is_final", "update result set member_order = null")
    expect_to_break("listed_vote_is_final", "update listed_vote set name = 'bo'")
    expect_to_break("listed_vote_is_kept", "delete from listed_vote")
    expect run_sql("truncate result, listed_vote") fails _  // This refusal names no rule.
    for side in ["aye", "no", "abstain"] {
      expect_to_break(
        "totals_match_list",
        "insert into listed_vote values (1, {bo}, 'bo', {side}, 'remotely')",
      )
    }

    expect anonymous().get("{division}/result").body == published
  })
}

test "the database refuses to alter the votes behind a published result" {
  with_server(() => {
    clerk = signed_in("clerk")
    (teller, ann, bo) = (joined(clerk, "tess", :teller), joined(clerk, "ann"), joined(clerk, "bo"))
    (division, other) = (call_division(clerk), call_division(clerk))
    _ = vote(ann.client, division, :aye)
    _ = record(teller.client, division, bo.id, :no)
    move_clock(8m)
    _ = try_publish(clerk, division)
    lists = ["{division}/lobby-votes", "{division}/remote-votes"]
    published = lists.map(path => clerk.get(path).body)

    move_clock(-5m)  // Now only the result stands in the way, and not the window.
    expect_to_break(
      "record_precedes_result",
      "insert into lobby_vote values (1, {ann.id}, 'ann', 'no', {teller.id}, now())",
    )
    expect_to_break("record_is_not_overwritten", "update lobby_vote set side = 'aye'")
    expect_to_break("record_is_not_overwritten", "update lobby_vote set division_id = 2")
    expect_to_break("striking_out_precedes_result", "delete from lobby_vote")
    expect_to_break(
      "remote_vote_is_in_order",
      "insert into remote_vote values (1, {bo.id}, 'bo', 'aye', now())",
    )
    expect_to_break("changed_vote_is_in_order", "update remote_vote set side = 'no'")
    expect_to_break("remote_vote_is_not_moved", "update remote_vote set division_id = 2")
    expect_to_break("remote_vote_is_kept", "delete from remote_vote")
    expect run_sql("truncate lobby_vote") fails _
    expect run_sql("truncate remote_vote") fails _
    expect lists.map(path => clerk.get(path).body) == published

    // A division that's unpublished is as free to change as it was.
    for side in [Side.aye, Side.no] { expect vote(ann.client, other, side).status() == 200 }
    expect record(teller.client, other, bo.id, :no).status() == 204
    expect strike(teller.client, other, bo.id).status() == 204
    expect_to_break(
      "remote_vote_is_not_moved",
      "update remote_vote set member_id = {bo.id} where division_id = 2",
    )
  })
}

test "the database refuses to delete a result, even one with no names" {
  with_server(() => {
    clerk = signed_in("clerk")
    division = call_division(clerk)
    move_clock(8m)
    _ = try_publish(clerk, division)
    expect_to_break("result_is_kept", "delete from result")
  })
}

test "the database refuses a remote vote that's unconfirmed, or timed at the close or later" {
  with_server(() => {
    clerk = signed_in("clerk")
    (ann, bo) = (joined(clerk, "ann").id, enrol(clerk, "bo"))
    _ = call_division(clerk)
    expect_to_break(
      "remote_vote_is_in_order",
      "insert into remote_vote values (1, {bo}, 'bo', 'aye', now())",
    )
    expect_to_break(
      "remote_vote_is_in_order",
      "insert into remote_vote select 1, {ann}, 'ann', 'aye', closes_at from division",
    )
    run_sql("insert into remote_vote values (1, {ann}, 'ann', 'aye', now())")
    expect_to_break("changed_vote_is_in_order", "update remote_vote set cast_at = now() + '9 min'")
  })
}

test "the database refuses a remote vote that's cast or changed after the close, and backdated" {
  with_server(() => {
    clerk = signed_in("clerk")
    (ann, bo) = (joined(clerk, "ann"), joined(clerk, "bo").id)
    _ = vote(ann.client, call_division(clerk), :aye)
    move_clock(8m)
    expect_to_break(
      "remote_vote_is_in_order",
      "insert into remote_vote select 1, {bo}, 'bo', 'aye', opened_at from division",
    )
    expect_to_break("changed_vote_is_in_order", "update remote_vote set side = 'no'")
  })
}

test "the database refuses a new address that keeps the old one's confirmation or account" {
  with_server(() => {
    ann = joined(signed_in("clerk"), "ann").id
    cleared: List<Sql> = ["confirmed_at = null", "account_id = null"]
    for column in cleared {
      expect_to_break(
        "new_address_is_unclaimed",
        "update person set email = 'bo@chamber.example', {column} where id = {ann}",
      )
    }
  })
}

// Publishes division 1 with these rows as its list, and totals that match them.
fn publish_by_hand(
  list: Sql,
  published_at: Sql = "now()",
  outcome: Str? = none,
  casting_vote: Str? = none,
) {
  run_sql("""
    with list (member_id, name, side, manner) as ({list}),
    totals as (
      insert into result
      select 1, count(*) filter (where side = 'aye'), count(*) filter (where side = 'no'),
        count(*) filter (where side = 'abstain'), 1, {published_at}, null, {outcome}, {casting_vote}
      from list)
    insert into listed_vote select 1, * from list
    """)
}

fn expect_to_mismatch(list: Sql) {
  expect publish_by_hand(list) fails e and "{e}".contains("no longer match the list")
}

test "the database refuses a result that's early, or whose list isn't the votes" {
  with_server(() => {
    clerk = signed_in("clerk")
    (teller, ann, bo) = (joined(clerk, "tess", :teller), joined(clerk, "ann"), joined(clerk, "bo"))
    cy = enrol(clerk, "cy")
    (division, other) = (call_division(clerk), call_division(clerk))
    for member in [ann, bo] { _ = vote(member.client, division, :aye) }
    _ = record(teller.client, division, ann.id, :no)
    _ = record(teller.client, other, cy, :no)

    ann_recorded: Sql = "select {ann.id}::bigint, 'ann', 'no', 'in_person'"
    bo_cast: Sql = "select {bo.id}::bigint, 'bo', 'aye', 'remotely'"
    right: Sql = "{ann_recorded} union {bo_cast}"
    expect publish_by_hand(right, "now() + '1 day'") fails early
      and "{early}".contains("result_follows_window")
    move_clock(8m)
    expect publish_by_hand(right, "now() - interval '1 min'") fails backdated
      and "{backdated}".contains("result_follows_window")

    expect_to_mismatch(bo_cast)
    for (name, side, manner) in [
      ("ann", "aye", "remotely"),
      ("ann", "aye", "in_person"),
      ("ann", "no", "remotely"),
      ("eve", "no", "in_person"),
    ] {
      wrong: Sql = "select {ann.id}, {name}, {side}, {manner}"
      expect_to_mismatch("{bo_cast} union {wrong}")
    }

    expect_to_mismatch(ann_recorded)
    for (name, side, manner) in [
      ("bo", "no", "remotely"),
      ("bo", "aye", "in_person"),
      ("eve", "aye", "remotely"),
    ] {
      wrong: Sql = "select {bo.id}, {name}, {side}, {manner}"
      expect_to_mismatch("{ann_recorded} union {wrong}")
    }

    expect_to_mismatch("{right} union select {cy}, 'cy', 'no', 'in_person'")
    publish_by_hand(right)
    expect anonymous().get("{division}/result").int_at("noes.members.0.member_id") == ann.id
  })
}

const the_records: Sql = "select member_id, name, side, 'in_person' from lobby_vote"

test "the database refuses every outcome and casting vote but those that the terms give" {
  cases: List<(Majority?, Int, (Int, Int, Int), Text?, Text?)> = [
    (none, 0, (1, 1, 0), none, none),
    (:simple, 4, (1, 1, 1), "no_quorum", none),
    (:simple, 3, (1, 1, 1), "carried", "aye"),
    (:simple, 0, (2, 1, 0), "carried", none),
    (:two_thirds, 0, (2, 1, 0), "carried", none),
    (:two_thirds, 0, (0, 0, 1), "not_carried", none),
    (:absolute, 0, (3, 0, 0), "not_carried", none),
  ]

  (majority, quorum, (ayes, noes, abstentions), right, right_casting) = each(cases)
  with_server(() => {
    house = convene()
    division = match majority {
      some(needed) => call_division(house.clerk, terms: terms_json(needed, quorum))
      none => call_division(house.clerk)
    }

    house.divide(division, ayes, noes, abstentions)
    move_clock(8m)
    outcomes: List<Text?> = [none, "carried", "not_carried", "no_quorum"]
    casting_votes: List<Text?> = [none, "aye", "no"]
    for outcome in outcomes {
      for casting_vote in casting_votes {
        if (outcome, casting_vote) == (right, right_casting) { continue }
        if right_casting is not none and outcome == "not_carried" and casting_vote == "no" {
          continue
        }

        expect publish_by_hand(the_records, outcome: outcome, casting_vote: casting_vote) fails e
          and "{e}".contains("outcome_follows_terms")
      }
    }

    publish_by_hand(the_records, outcome: right, casting_vote: right_casting)
  })
}

fn expect_to_be_uncertified() {
  expect publish_by_hand(the_records, outcome: "carried") fails e
    and "{e}".contains("result_is_certified")
}

test "the database refuses a result without enough certificates from tellers who aren't listed" {
  with_server(() => {
    house = convene()
    division = call_division(house.clerk, terms: terms_json(:simple, certificates: 2))
    other = call_division(house.clerk, terms: terms_json(:simple))
    house.divide(division, 1, 0, 0)
    move_clock(8m)
    _ = certify(house.tess.client, division, 1, 0, 0)
    _ = certify(house.tom.client, other, 0, 0, 0)
    expect_to_be_uncertified()

    run_sql("insert into certificate values (1, {house.ann.id}, 'Ann')")
    expect_to_be_uncertified()
    run_sql("delete from certificate where teller_id = {house.ann.id}")
    _ = certify(house.tom.client, division, 1, 0, 0)
    publish_by_hand(the_records, outcome: "carried")
  })
}

test "the database refuses a certificate that's early, outlasts its records or alters a result" {
  with_server(() => {
    house = convene()
    (division, _plain) =
      (call_division(house.clerk, terms: terms_json(:simple)), call_division(house.clerk))
    house.divide(division, 1, 0, 0)
    by_tom: Sql = "insert into certificate values (1, {house.tom.id}, 'Tom')"
    expect_to_break("certificate_is_in_order", by_tom)
    expect_to_break(
      "division_is_fixed_but_for_its_close",
      "update division set seats = 1 where id = 1",
    )
    expect_to_break(
      "division_is_fixed_but_for_its_close",
      "update division set terms = null, seats = null",
    )
    move_clock(8m)
    expect_to_break(
      "certificate_is_in_order",
      "insert into certificate values (2, {house.tom.id}, 'Tom')",
    )

    _ = certify(house.tess.client, division, 1, 0, 0)
    expect_to_break("striking_out_ends_certificates", "delete from lobby_vote")
    expect_to_break(
      "record_ends_certificates",
      "insert into lobby_vote values (1, {house.bea.id}, 'Bea', 'no', {house.tom.id}, now())",
    )

    expect try_publish(house.clerk, division).status() == 201
    published = anonymous().get("{division}/result").body
    expect_to_break("certificate_is_in_order", by_tom)
    expect_to_break("certificate_is_not_altered", "update certificate set name = 'Tom'")
    expect_to_break("published_certificate_is_kept", "delete from certificate")
    expect_to_break("result_is_final", "update result set outcome = 'not_carried'")
    expect run_sql("truncate certificate") fails _
    expect anonymous().get("{division}/result").body == published
  })
}

fn new_length(length: Duration) -> Sql {
  "update division set closes_at = opened_at + {length} where id = 1"
}

test "the database lets a window be a second to a week, and keeps the rest of its division" {
  with_server(() => {
    house = convene()
    _ = call_division(house.clerk, terms: terms_json(:simple))
    changes: List<Sql> = [
      "id = 2",
      "question = 'Another'",
      "opened_at = opened_at - interval '1 second'",
      "opened_by = {house.ann.id}",
      "terms = jsonb_set(terms, array['quorum'], '1')",
      "seats = 1",
    ]

    for change in changes {
      expect_to_break("division_is_fixed_but_for_its_close", "update division set {change}")
    }

    for length in [999ms, 168h + 1ms] {
      // A constraint isn't named.
      expect run_sql(new_length(length)) fails e and "{e}".contains("a value is invalid")
    }

    for length in [168h, 1s] { run_sql(new_length(length)) }
  })
}

test "the database refuses a close that cuts off a vote, reopens a window or follows a result" {
  with_server(() => {
    house = convene()
    (division, other) =
      (call_division(house.clerk, terms: terms_json(:simple)), call_division(house.clerk))
    move_clock(2m)
    _ = vote(house.ann.client, division, :aye)
    expect_to_break(
      "new_close_is_in_order",
      "update division set closes_at = (select cast_at from remote_vote) where id = 1",
    )

    move_clock(5m)
    _ = vote(house.ann.client, other, :aye)
    run_sql(new_length(6m))
    expect_to_break("new_close_is_in_order", new_length(10m))

    _ = certify(house.tess.client, division, 0, 0, 0)
    move_clock(-4m)  // Now only the certificate stands in the way.
    expect_to_break("new_close_is_in_order", new_length(10m))
    move_clock(4m)
    run_sql(new_length(5m))

    expect try_publish(house.clerk, division).status() == 201
    expect_to_break("new_close_is_in_order", new_length(4m))
  })
}
