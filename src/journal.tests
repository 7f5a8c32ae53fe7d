// The log's lines for changes that a clerk may have to answer for.
import keys { FakeKeys }
import sim
import server/scenarios {
  Checkpoint, PeerResponse, Reply, TestClient, anonymous, becomes_true, checkpoint, move_clock,
  set_peer, wait,
}
import server/test_db
import ./access { Role }
import ./scenes {
  House, call_division, convene, each_set_of_faults, email_of, is_refused, move_close, record,
  signed_in, strike, try_enrol, try_readdress, window_of, with_server,
}

with scenarios, Keys, KeyChecks = FakeKeys.with_keys([("DATABASE_URL", "".bytes)])

test "a new close is logged though the database's answer is lost and the clerk sends it again" {
  set_time_limit(5m)
  with_server(() => {
    house = convene()
    division = call_division(house.clerk)
    (opened, since) = (anonymous().get(division), checkpoint())
    _ = simulate(only: [:lost_reply], () => move_close(house.clerk, division, 600))
    again = move_close(house.clerk, division, 600)
    expect window_of(again) == 10m

    line = "clerk 1 moved the close of division 1 "
      + "from {opened.text_at("closes_at")} to {again.text_at("closes_at")}"
    expect becomes_true(1m, () => since.was_logged(line))
  })
}

// Every request that has to be logged.
type Act = move_close | strike | readdress | enrol | dismiss

fn Act.send(self, house: House, division: Str) -> Reply {
  match self {
    :move_close => move_close(house.clerk, division, 600)
    :strike => strike(house.tess.client, division, house.ann.id)
    :readdress => try_readdress(house.clerk, house.bea.id, email_of("heir"))
    :enrol => try_enrol(house.clerk, "Gil", email_of("gil"), :member)
    :dismiss => house.clerk.patch("/people/{house.bea.id}", `{"is_active":false}`)
  }
}

// Some words of its line.
fn Act.words(self, house: House) -> Text {
  (tess, ann, bea) = (house.tess.id, house.ann.id, house.bea.id)
  match self {
    :move_close => "clerk 1 moved the close of division 1 from"
    :strike => "teller {tess} struck out member {ann} in division 1, recorded as no"
    :readdress => "clerk 1 changed the address of entry {bea} "
      + `from "bea@chamber.example" to "heir@chamber.example"`
    :enrol => "clerk 1 enrolled entry {house.tom.id + 1}, named Gil,"
    :dismiss => "clerk 1 changed is_active of entry {bea} from true to false"
  }
}

fn saved_rows() -> List<List<Text?>> {
  test_db.rows("""
    select division::text from division union all select lobby_vote::text from lobby_vote
    union all select person::text from person order by 1
    """)
}

fn check_log_under_faults(act: Act, kinds: [sim.FaultKind]) {
  with_server(() => {
    house = convene()
    division = call_division(house.clerk)
    _ = record(house.tess.client, division, house.ann.id, :no)
    (before, since) = (saved_rows(), checkpoint())
    _ = simulate(only: kinds, () => act.send(house, division))

    // A request whose client was cut off may yet be saved, and a wrong line may yet fall due.
    if saved_rows() == before {
      move_clock(1m)
      wait(2s)
    }

    was_logged = since.was_logged(act.words(house))
    if saved_rows() == before {
      expect not was_logged
    } else {
      expect becomes_true(1m, () => since.was_logged(act.words(house)))
    }
  })
}

test "whatever fails, a new close is in the log within a minute just if it was saved" {
  set_time_limit(5m)
  check_log_under_faults(:move_close, each_set_of_faults())
}

// They all share the code that saves and writes their lines.
test "so is every other change, if an answer is lost or the server is killed" {
  set_time_limit(5m)
  act = each(Act.all.filter(other => other != :move_close))
  check_log_under_faults(act, [each(sim.FaultKind.lost_reply, sim.FaultKind.crash)])
}

test "if nothing fails, a change is logged before its reply, and never again" {
  act = each(Act.all)
  with_server(() => {
    var house = convene()
    division = call_division(house.clerk)
    _ = record(house.tess.client, division, house.ann.id, :no)
    house.clerk = house.clerk.with_header("idempotency-key", "once")
    house.tess.client = house.tess.client.with_header("idempotency-key", "once")
    since = checkpoint()
    first = act.send(house, division)
    expect since.was_logged(act.words(house))

    again = act.send(house, division)
    expect again.status() == first.status() and again.body == first.body
    wait(1m)
    expect since.log_lines().count(line => line.contains(act.words(house))) == 1
  })
}

// The lines since then that a clerk is the subject of.
fn clerks_lines(since: Checkpoint) -> List<Text> {
  since.log_lines().filter_map(line => line.cut_text("clerk ").1.map(rest => "clerk {rest}"))
}

test "an enrolment is logged, and so is each real change to the entry" {
  with_server(() => {
    (clerk, since) = (signed_in("clerk"), checkpoint())
    gil = "/people/{try_enrol(clerk, "Gil", email_of("gil"), :member).int_at("id")}"
    for _ in 0..2 {
      expect clerk.patch(gil, `{"is_active":false}`).status() == 200
    }

    expect clerk.patch(gil, `{"name":"Gil Grey","role":"teller","is_active":true}`).status() == 200
    taken = clerk.patch(gil, `{"name":"Gil Green","email":"clerk@chamber.example"}`)
    expect is_refused(taken, 409, "email_taken")

    expect clerks_lines(since) == [
      `clerk 1 enrolled entry 2, named Gil, with the address "gil@chamber.example" and the role member`,
      "clerk 1 changed is_active of entry 2 from true to false",
      `clerk 1 changed the name of entry 2 from Gil to "Gil Grey"`,
      "clerk 1 changed the role of entry 2 from member to teller",
      "clerk 1 changed is_active of entry 2 from false to true",
    ]
  })
}

test "an enrolment that's sent again is done and logged once, and its key can't enrol another" {
  with_server(() => {
    (clerk, since) = (signed_in("clerk").with_header("idempotency-key", "once"), checkpoint())
    first = try_enrol(clerk, "Gil", email_of("gil"), :member)
    again = try_enrol(clerk, "Gil", email_of("gil"), :member)
    expect first.status() == 201 and again.status() == 201 and again.body == first.body
    expect is_refused(try_enrol(clerk, "Hal", email_of("hal"), :member), 409, "key_reused")
    expect not signed_in("clerk").get("/people").contains("Hal")
    expect since.log_lines().count(line => line.contains("enrolled entry")) == 1
  })
}

type Value = Int where 0 <= it <= 2

// The first clerk's address is taken, and a name can't be blank, so some of these are refused.
data Request { name: Value?, email: Value?, role: Role?, is_active: Bool? }

fn Request.body(self) -> Text {
  var body = json.object()
  if @name is some(i) { body = body.put("name", ["Gil", "Grey", ""][i]) }
  if @email is some(i) {
    body = body.put("email", email_of(["gil", "grey", "clerk"][i]))
  }

  if @role is some(role) { body = body.put("role", role) }
  if @is_active is some(is_active) { body = body.put("is_active", is_active) }
  body.finish()
}

// Each field of entry 2, as the log names it and as it shows the value.
fn fields(clerk: TestClient) -> List<(Text, Text)> {
  roll = clerk.get("/people")
  [
    ("the address", roll.json_at("items.1.email")),
    ("the name", roll.text_at("items.1.name")),
    ("the role", roll.text_at("items.1.role")),
    ("is_active", roll.json_at("items.1.is_active")),
  ]
}

test "whatever a clerk asks for, the log has each difference in the roll, and nothing else" (
  requests: [Request; 12],
) {
  set_time_limit(5m)
  with_server(() => {
    clerk = signed_in("clerk")
    _ = try_enrol(clerk, "Gil", email_of("gil"), :member)
    for request in requests {
      (before, since) = (fields(clerk), checkpoint())
      _ = clerk.patch("/people/2", request.body())
      var expected = List<Text>()
      for i, (field, value) in fields(clerk) {
        if value != before[i].1 {
          expected.push("clerk 1 changed {field} of entry 2 from {before[i].1} to {value}")
        }
      }

      expect clerks_lines(since) == expected
    }
  })
}

test "the longest names are logged whole, and can't pass for a line of their own" {
  with_server(() => {
    (clerk, since) = (signed_in("clerk"), checkpoint())
    (first, second) = ("🏛".repeat(199) + "Y", "\u{200e}".repeat(199) + "Z")
    _ = try_enrol(clerk, first, email_of("gil"), :member)
    for name in [second, `A" to "B`] {
      _ = clerk.patch("/people/2", json.object().put("name", name).finish())
    }

    expect since.was_logged("named \"{first}\", with")
    [_, renamed, forged] = clerks_lines(since) else panic("there were three changes")
    expect renamed.contains(first) and renamed.ends_with(`Z"`)
    expect forged.ends_with(`Z" to "A\x22 to \x22B"`)
  })
}

test "a line that was left behind comes within a minute of the end of a long outage" {
  set_time_limit(5m)
  outage = each(PeerResponse.down, PeerResponse.stall)
  with_server(() => {
    (line, since) = ("teller 2 struck out member 3 in division 1, recorded as no", checkpoint())
    with db.Pool = db.new_pool(), db.Db = test_db.of_scene() {
      db.transaction(tx => save(edit tx, "left behind", [:struck_out(2, 1, 3, :no)]))
    }

    set_peer("sql", outage)
    wait(20m)
    expect not since.was_logged(line)
    set_peer("sql", :ok)
    expect becomes_true(1m, () => since.was_logged(line))
  })
}
