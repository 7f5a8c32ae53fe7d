// The log's lines for changes that a clerk may have to answer for.
import keys { FakeKeys }
import server/scenarios { Checkpoint, Reply, anonymous, becomes_true, checkpoint, move_clock, wait }
import server/test_db
import ./scenes {
  Chamber, each_set_of_faults, email_of, is_refused, record, resize, signed_in, sit, strike,
  try_enrol, try_readdress, window_of, with_server,
}

with scenarios, Keys, KeyChecks = FakeKeys.with_keys([("DATABASE_URL", "".bytes)])

test "a new close is logged though the database's answer is lost and the clerk sends it again" {
  set_time_limit(5m)
  with_server(() => {
    chamber = sit()
    (opened, since) = (anonymous().get(chamber.division), checkpoint())
    _ = simulate(only: [:lost_reply], () => resize(chamber.clerk, chamber.division, 600))
    again = resize(chamber.clerk, chamber.division, 600)
    expect window_of(again) == 10m

    line = "clerk 1 moved the close of division 1 "
      + "from {opened.text_at("closes_at")} to {again.text_at("closes_at")}"
    expect becomes_true(1m, () => since.was_logged(line))
  })
}

// Every request that has to be logged, and some words of its line. Ann is entry 3, and Bo is 4.
table Act   | words: Str {
  resize    | "clerk 1 moved the close of division 1 from"
  strike    | "teller 2 struck out member 3 in division 1, recorded as no"
  readdress | `clerk 1 changed the address of entry 4 from "bo@chamber.example" to "ed@chamber.example"`
}

fn Act.send(self, chamber: Chamber) -> Reply {
  match self {
    :resize => resize(chamber.clerk, chamber.division, 600)
    :strike => strike(chamber.teller, chamber.division, 3)
    :readdress => try_readdress(chamber.clerk, 4, email_of("ed"))
  }
}

fn saved_rows() -> List<List<Text?>> {
  test_db.rows("""
    select division::text from division union all select lobby_vote::text from lobby_vote
    union all select person::text from person order by 1
    """)
}

test "whatever fails, a change is in the log within a minute just if it was saved" {
  set_time_limit(5m)
  (act, kinds) = (each(Act.all), each_set_of_faults())
  with_server(() => {
    chamber = sit()
    _ = record(chamber.teller, chamber.division, 3, :no)
    (before, since) = (saved_rows(), checkpoint())
    _ = simulate(only: kinds, () => act.send(chamber))

    if saved_rows() != before {
      expect becomes_true(1m, () => since.was_logged(act.words))
    } else {
      move_clock(1m)
      wait(2s)
      expect not since.was_logged(act.words)
    }
  })
}

test "if nothing fails, a change is logged before its reply, and never again" {
  act = each(Act.all)
  with_server(() => {
    var chamber = sit()
    _ = record(chamber.teller, chamber.division, 3, :no)
    chamber.clerk = chamber.clerk.with_header("idempotency-key", "once")
    chamber.teller = chamber.teller.with_header("idempotency-key", "once")
    since = checkpoint()
    first = act.send(chamber)
    expect since.was_logged(act.words)

    again = act.send(chamber)
    expect again.status() == first.status() and again.body == first.body
    wait(1m)
    expect since.log_lines().count(line => line.contains(act.words)) == 1
  })
}

// The lines since then that a clerk is the subject of.
fn clerks_lines(since: Checkpoint) -> List<Text> {
  since.log_lines().filter_map(line => line.cut_text("clerk ").1.map(rest => "clerk {rest}"))
}

test "an enrolment is logged, and so is each real change to the entry" {
  with_server(() => {
    (clerk, since) = (signed_in("clerk"), checkpoint())
    gil = "/people/{try_enrol(clerk, "Gil", email_of("gil"), :member).int_at("id")}"
    for _ in 0..2 {
      expect clerk.patch(gil, `{"is_active":false}`).status() == 200
    }

    expect clerk.patch(gil, `{"name":"Gil Grey","role":"teller","is_active":true}`).status() == 200
    taken = clerk.patch(gil, `{"name":"Gil Green","email":"clerk@chamber.example"}`)
    expect is_refused(taken, 409, "email_taken")

    expect clerks_lines(since) == [
      `clerk 1 enrolled entry 2, named Gil, with the address "gil@chamber.example" and the role member`,
      "clerk 1 changed is_active of entry 2 from true to false",
      `clerk 1 changed the name of entry 2 from Gil to "Gil Grey"`,
      "clerk 1 changed the role of entry 2 from member to teller",
      "clerk 1 changed is_active of entry 2 from false to true",
    ]
  })
}
