// Helpers for the tests that run the real server beside an empty database, on a simulated network
// and clock.
import json
import sim
import sql
import time
import server/db { Schema }
import server/scenarios {
  Reply, TestClient, anonymous, as_user, becomes_true, checkpoint, last_as_reply,
  mail_relay_address, wait,
}
import server/test_db
import ./access { Role }
import ./ballots { Side }
import ./database
import ./main
import ./terms { Majority }

pub fn with_server(scene: fn()) { start_on(database.Migrations.steps, [], scene) }

// The releases that README.md lists, with the number of migrations that each one had.
pub table Release | migrations: Size {
  first           | 36
  second          | 39
  third           | 49
  fourth          | 53
  fifth           | 56
}

// Starts on the tables of an earlier release, with `rows` in them.
pub fn with_upgraded_server(rows: [Sql], release: Release = :first, scene: fn()) {
  start_on(database.Migrations.steps[..release.migrations], rows, scene)
}

fn start_on(migrations: [db.Step], inserts: [Sql], scene: fn()) {
  test_db.run(
    main.main,
    migrations,
    settings: [
      "CLERK_EMAIL={email_of("clerk")}",
      "CLERK_PASSWORD={password_of("clerk")}",
      "MAIL_FROM=divisions@chamber.example",
      "SMTP={mail_relay_address("smtp")}",
    ],
    inserts: inserts,
    scene,
  )
}

pub fn email_of(name: Str) -> Text { "{name}@chamber.example" }
pub fn password_of(name: Str) -> Text { "{name}'s long password" }

// Twenty of the ways to write émile@müller.example.
pub fn spellings_of_emile() -> List<Text> {
  names: List<Text> = ["émile", "Émile", "ÉMILE", "e\u{301}mile"]
  hosts: List<Text> = ["müller", "MÜLLER", "mu\u{308}ller", "xn--mller-kva", "XN--MLLER-KVA"]
  names.flat_map(name => hosts.map(host => "{name}@{host}.example"))
}

pub fn try_login(email: Str, password: Str) -> Reply {
  anonymous().post("/login", json.object().put("email", email).put("password", password).finish())
}

pub fn signed_in(name: Str) -> TestClient {
  as_user(name).with_login(try_login(email_of(name), password_of(name)))
}

pub fn try_enrol(clerk: TestClient, name: Str, email: Str, role: Role) -> Reply {
  clerk.post(
    "/people",
    json.object().put("name", name).put("email", email).put("role", role).finish(),
  )
}

// Returns their id on the roll.
pub fn enrol(clerk: TestClient, name: Str, role: Role = :member) -> Int {
  try_enrol(clerk, name, email_of(name), role).int_at("id")
}

pub fn try_readdress(clerk: TestClient, id: Int, email: Str) -> Reply {
  clerk.patch("/people/{id}", json.object().put("email", email).finish())
}

// Changes the address of someone who has joined. It waits for the notice to the old one, so that
// this can't be mistaken for a later mail.
pub fn readdress(clerk: TestClient, id: Int, old_email: Str, new_email: Str) {
  since = checkpoint()
  entry = try_readdress(clerk, id, new_email)
  expect entry.status() == 200 and entry.int_at("id") == id and entry.text_at("email") == new_email
  expect not entry.contains("confirmed_at")
  expect becomes_true(20s, () => since.outgoing_calls("MAIL {old_email}").size == 1)
}

pub fn ask_for_code(email: Str, path: Str = "/join/code") -> Reply {
  anonymous().post(path, json.object().put("email", email).finish())
}

// Asks for a code, and reads it from the mail. Pass `to` if the envelope spells the address another
// way, as it does when it can put the domain in punycode.
pub fn mailed_code(email: Str, path: Str = "/join/code", to: Str? = none) -> Text {
  since = checkpoint()
  expect ask_for_code(email, path).status() == 202
  expect becomes_true(20s, () => not since.outgoing_calls("MAIL").is_empty())
  mail = last_as_reply(since.outgoing_calls("MAIL {to else email.lower_ascii()}"))
  mail.body.cut('\n').0.trim()
}

pub fn try_join(email: Str, code: Str, password: Str) -> Reply {
  form = json.object().put("email", email).put("code", code).put("password", password)
  anonymous().post("/join", form.finish())
}

pub fn try_reset(code: Str, password: Str) -> Reply {
  anonymous().post("/password", json.object().put("code", code).put("password", password).finish())
}

// Confirms the address of someone who has been enrolled, and returns them signed in.
pub fn confirmed(name: Str) -> TestClient {
  email = email_of(name)
  as_user(name).with_login(try_join(email, mailed_code(email), password_of(name)))
}

pub data Joined { id: Int, client: TestClient }

pub fn joined(clerk: TestClient, name: Str, role: Role = :member) -> Joined {
  id = enrol(clerk, name, role)
  Joined { id, client: confirmed(name) }
}

pub fn terms_json(majority: Majority, quorum: Int = 0, certificates: Int = 0) -> Text {
  sent = json.object().put("majority", majority).put("quorum", quorum)
  sent.put("certificates", certificates).finish()
}

// `terms` is sent as it is, so it can be JSON that the server should refuse.
pub fn try_open(
  clerk: TestClient,
  seconds: Int = 480,
  terms: Str? = none,
  question: Str = "That the Bill be read a second time",
) -> Reply {
  body = json.object().put("question", question).put("window_seconds", seconds).finish()
  sent = terms else return clerk.post("/divisions", body)
  clerk.post("/divisions", body.trim_suffix("}") + `,"terms":` + sent + "}")
}

// Returns the new division's path. Its window is eight minutes, unless you say otherwise.
pub fn call_division(clerk: TestClient, seconds: Int = 480, terms: Str? = none) -> Text {
  "/divisions/{try_open(clerk, seconds, terms).int_at("id")}"
}

pub fn move_close(clerk: TestClient, division: Str, window_seconds: Int) -> Reply {
  clerk.patch(division, json.object().put("window_seconds", window_seconds).finish())
}

// The length of the window that a reply shows. For one in a list, pass a `prefix` like "items.0.".
pub fn window_of(reply: Reply, prefix: Str = "") -> Duration {
  time_at(reply, "{prefix}closes_at") - time_at(reply, "{prefix}opened_at")
}

fn time_at(reply: Reply, path: Str) -> Moment {
  time.parse(reply.text_at(path)) else panic("the server sends its times in RFC 3339")
}

pub fn vote(member: TestClient, division: Str, side: Side) -> Reply {
  member.put("{division}/vote", json.object().put("side", side).finish())
}

pub fn record(teller: TestClient, division: Str, member_id: Int, side: Side) -> Reply {
  teller.put("{division}/lobby-votes/{member_id}", json.object().put("side", side).finish())
}

pub fn strike(teller: TestClient, division: Str, member_id: Int) -> Reply {
  teller.delete("{division}/lobby-votes/{member_id}")
}

pub fn certify(teller: TestClient, division: Str, ayes: Int, noes: Int, abstentions: Int) -> Reply {
  figures = json.object().put("ayes", ayes).put("noes", noes).put("abstentions", abstentions)
  teller.put("{division}/certificate", figures.finish())
}

pub fn try_publish(clerk: TestClient, division: Str) -> Reply {
  clerk.post("{division}/result", "")
}

pub fn try_publish_casting(clerk: TestClient, division: Str, casting_vote: Str) -> Reply {
  clerk.post("{division}/result", json.object().put("casting_vote", casting_vote).finish())
}

// Returns the names under one side, each with how it was cast, and checks the side's total.
pub fn names_under(list: Reply, side: Str) -> List<Text> {
  size = list.int_at("{side}.members.size")
  expect list.int_at("{side}.total") == size
  List.filled_by(size, i => {
    "{list.text_at("{side}.members.{i}.name")} {list.text_at("{side}.members.{i}.manner")}"
  })
}

// Returns the side that each member is listed under, and checks the totals and that nobody is
// listed twice.
pub fn listed_sides(division: Str) -> Map<Int, Side> {
  list = anonymous().get("{division}/result")
  var sides = Map<Int, Side>()
  for (field, side) in [("ayes", Side.aye), ("noes", Side.no), ("abstentions", Side.abstain)] {
    expect list.int_at("{field}.members.size") == list.int_at("{field}.total")
    for i in 0..list.int_at("{field}.total") {
      id = list.int_at("{field}.members.{i}.member_id")
      expect not sides.has(id)
      sides[id] = side
    }
  }

  sides
}

// Sends a statement straight to the database, as another program might.
pub fn run_sql(statement: Sql) {
  with db.Pool = db.new_pool(), db.Db = test_db.of_scene() {
    db.transaction(tx => tx.execute(db.unchecked(statement)))
  }
}

// Like `run_sql`, but keeps its locks for two seconds before it commits, as a slow request would.
pub fn run_sql_slowly(statement: Sql) {
  with db.Pool = db.new_pool(), db.Db = test_db.of_scene() {
    db.transaction_no_retry(tx => {
      _ = tx.execute_and_count(db.unchecked(statement))
      wait(2s)
    })
  }
}

// One simulation has time for only some of its faults, but each choice gets its own share. So each
// kind is tried alone, and then all of them together.
pub fn each_set_of_faults() -> List<sim.FaultKind> {
  // These can't happen to a server that writes no files, and only calls out over connections.
  absent: List<sim.FaultKind> = [:error, :disk_full, :late_request]
  alone: List<List<sim.FaultKind>> =
    sim.FaultKind.all.filter(kind => not absent.has(kind)).map(kind => [kind])
  each(alone + [copy sim.FaultKind.all])
}

pub fn after<T: Owned>(delay: Duration, call: fn() -> T) -> T {
  if delay > 0s { wait(delay) }
  call()
}

// The ids on a page of a list.
pub fn ids_on(page: Reply) -> List<Int> {
  List.filled_by(page.int_at("items.size"), i => page.int_at("items.{i}.id"))
}

pub fn is_refused(reply: Reply, status: Int, code: Str) -> Bool {
  reply.status() == status and reply.text_at("code") == code
}

// ## A house that's quick to set up
// A simulation repeats its whole test for each case, and tries fewer cases if that's long. Most of
// the time would go on waiting for mail.

// Like `joined`, but writes the rows itself. Call it before anyone else is enrolled.
pub fn seated(people: [(Str, Role)]) -> List<Joined> {
  write_roll(people, unjoined: [])
  List.filled_by(people.size, i => seat(i + 2, people[i].0))
}

// Their ids follow the first clerk's, which is 1. Those who have joined get that clerk's password.
fn write_roll(people: [(Str, Role)], unjoined: [Text]) {
  (names, roles) = (people.map(person => "{person.0}"), people.map(person => person.1.name))
  emails = names.map(name => email_of(name.lower_ascii()))
  run_sql("""
    with new (name, email, role, place) as (
      select * from unnest({names}::text[], {emails}::text[], {roles}::text[]) with ordinality),
    accounts as (
      insert into st_member (id, name, login_name, confirmed_name, stamp)
      select name, email, email, email, (select stamp from st_member)
      from new where name <> all({unjoined}::text[])
      returning id, now() as confirmed_at)
    insert into person (name, email, role, account_id, confirmed_at)
    select name, email, role, id, confirmed_at from new left join accounts on id = name order by place
    """)
}

fn seat(id: Int, name: Str) -> Joined {
  Joined { id, client: as_user(name).with_login(try_login(email_of(name), password_of("clerk"))) }
}

// A clerk, six members and two tellers. Di, Ed and Flo haven't joined, so they only have ids.
pub data House {
  clerk: TestClient,
  ann: Joined,
  bea: Joined,
  cy: Joined,
  di: Int,
  ed: Int,
  flo: Int,
  tess: Joined,
  tom: Joined,
}

pub fn convene() -> House {
  members = ["Ann", "Bea", "Cy", "Di", "Ed", "Flo"].map(name => (name, Role.member))
  write_roll(members + [("Tess", :teller), ("Tom", :teller)], unjoined: ["Di", "Ed", "Flo"])
  House {
    clerk: signed_in("clerk"),
    ann: seat(2, "ann"),
    bea: seat(3, "bea"),
    cy: seat(4, "cy"),
    di: 5,
    ed: 6,
    flo: 7,
    tess: seat(8, "tess"),
    tom: seat(9, "tom"),
  }
}

// Has Tess record the members in order, with the ayes first.
pub fn House.divide(self, division: Str, ayes: Int, noes: Int, abstentions: Int) {
  ids = [@ann.id, @bea.id, @cy.id, @di, @ed, @flo]
  sides = List.filled(ayes, Side.aye)
    + List.filled(noes, Side.no)
    + List.filled(abstentions, Side.abstain)
  for i, side in sides {
    expect record(@tess.client, division, ids[i], side).status() == 204
  }
}

// The names on the certificates that stand.
pub fn House.certifiers(self, division: Str) -> List<Text> {
  records = @clerk.get("{division}/lobby-votes")
  List.filled_by(records.int_at("certified_by.size"), i => records.text_at("certified_by.{i}.name"))
}
