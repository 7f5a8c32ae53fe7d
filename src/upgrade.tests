// The server on rows that earlier releases saved.
import keys { FakeKeys }
import sql
import server/scenarios { anonymous, kill, move_clock, start }
import ./scenes {
  Joined, Release, call_division, certify, confirmed, is_refused, joined, move_close, record,
  signed_in, try_publish, try_publish_casting, vote, window_of, with_upgraded_server,
}

with scenarios, Keys, KeyChecks = FakeKeys.with_keys([("DATABASE_URL", "".bytes)])

const old_division: Sql = """
  insert into division (question, opened_at, closes_at, opened_by)
  values ('Q', now() - interval '1 hour', now() - interval '1 minute', 1)
  """

test "in an old division, a member who leaves can be recorded, unless they left before the upgrade" {
  people: Sql = """
    insert into person (name, email, role, is_active) values
      ('Left', 'left@chamber.example', 'member', false),
      ('Teller', 'teller@chamber.example', 'teller', true),
      ('Leaving', 'leaving@chamber.example', 'member', true)
    """

  with_upgraded_server([people, old_division], () => {
    clerk = signed_in("clerk")
    tess = joined(clerk, "tess", :teller).client
    for id in 1..=3 {
      expect clerk.patch("/people/{id}", `{"is_active":false}`).status() == 200
    }

    expect [1, 2, 3].map(id => record(tess, "/divisions/1", id, :aye).status()) == [404, 404, 204]
  })
}

test "a name that would now be refused stays, and its owner can vote, be recorded and be amended" {
  name = each("Ann\nAbara", "  Lead", "\u{3164}")
  person: Sql =
    "insert into person (name, email, role) values ({name}, 'ann@chamber.example', 'member')"

  with_upgraded_server([person], () => {
    clerk = signed_in("clerk")
    (tess, ann) =
      (joined(clerk, "tess", :teller).client, Joined { id: 1, client: confirmed("ann") })
    division = call_division(clerk)
    expect vote(ann.client, division, :aye).status() == 200
    expect record(tess, division, ann.id, :no).status() == 204
    for change in [`{"is_active":false}`, `{"role":"teller"}`, `{"email":"a@chamber.example"}`] {
      expect clerk.patch("/people/{ann.id}", change).text_at("name") == name
    }

    move_clock(8m)
    _ = try_publish(clerk, division)
    expect anonymous().get("{division}/result").text_at("noes.members.0.name") == name
    expect clerk.patch("/people/{ann.id}", `{"name":"Ann Abara"}`).text_at("name") == "Ann Abara"
  })
}

const two_members: Sql = """
  insert into person (name, email, role)
  values ('Zed', 'zed@chamber.example', 'member'), ('Ørsted', 'orsted@chamber.example', 'member')
  """

test "a division from before there were terms is counted and published as one without them" {
  records: Sql = """
    insert into lobby_vote values (1, 1, 'Zed', 'aye', 1, now()), (1, 2, 'Ørsted', 'no', 1, now())
    """

  with_upgraded_server([two_members, old_division, records], release: each(Release.all), () => {
    (clerk, division) = (signed_in("clerk"), "/divisions/1")
    expect not clerk.get(division).contains("terms")
    expect clerk.get("{division}/count").body == `{"ayes":1,"noes":1,"abstentions":0}`
    tess = joined(clerk, "tess", :teller).client
    expect is_refused(certify(tess, division, 1, 1, 0), 409, "no_terms")
    expect is_refused(try_publish_casting(clerk, division, "aye"), 409, "no_terms")
    published = try_publish(clerk, division)
    expect published.status() == 201 and published.body == `{"ayes":1,"noes":1,"abstentions":0}`
  })
}

test "a window that an earlier release opened can be lengthened, and stays so after a restart" {
  division: Sql = """
    insert into division (question, opened_at, closes_at, opened_by)
    values ('Q', now() + interval '59 minutes', now() + interval '119 minutes', 1)
    """

  // The rows are added an hour before the scene begins, so it opened a minute ago.
  with_upgraded_server([two_members, division], release: each(Release.all), () => {
    moved = move_close(signed_in("clerk"), "/divisions/1", 7_200)
    expect moved.text_at("state") == "open" and window_of(moved) == 2h
    kill()
    start([])
    expect anonymous().get("/divisions/1").body == moved.body
  })
}

// ## Published lists

// The rows of division 1, published with all of `names` recorded on one side. Their ids are from 1.
// Leave out `order` for a list from the first release, which had no column for it.
fn published_rows(names: [Text], side: Str, order: Str? = none) -> List<Sql> {
  (ayes, noes) = if side == "aye" { (names.size, 0) } else { (0, names.size) }
  saved_order: Sql = if order is some(ids) { ", {ids}::text::jsonb" } else { "" }
  [
    """
      insert into person (name, email, role)
      select name, id || '@chamber.example', 'member'
      from unnest({names}::text[]) with ordinality as new (name, id)
      """,
    """
      insert into division (question, opened_at, closes_at, opened_by)
      values ('Q', '2027-01-04 10:00Z', '2027-01-04 10:08Z', 1)
      """,
    "insert into lobby_vote select 1, id, name, {side}, 1, now() from person",
    """
      with totals as (
        insert into result values (1, {ayes}, {noes}, 0, 1, '2027-01-04 10:10Z' {saved_order}))
      insert into listed_vote select 1, id, name, {side}, 'in_person' from person
      """,
  ]
}

// The bytes are spelled out here, so they owe nothing to the code or the libraries that write them.
fn expect_downloads(ayes: [(Int, Text)] = [], noes: [(Int, Text)] = []) {
  expect anonymous().get("/divisions/1/result").body
    == `{"division_id":1,"question":"Q","published_at":"2027-01-04T10:10:00.000Z",`
      + `"ayes":`
      + side_as_json(ayes)
      + `,"noes":`
      + side_as_json(noes)
      + `,"abstentions":{"total":0,"members":[]}}`
  expect anonymous().get("/divisions/1/result.csv").body
    == "\u{feff}Division,1,,\r\nQuestion,Q,,\r\nPublished,2027-01-04T10:10:00.000Z,,\r\n"
      + "Ayes,{ayes.size},,\r\nNoes,{noes.size},,\r\nAbstentions,0,,\r\n"
      + ",,,\r\nSide,Name,Member,Voted\r\n"
      + ayes.map(((id, name)) => "aye,{name},{id},in person\r\n").join("")
      + noes.map(((id, name)) => "no,{name},{id},in person\r\n").join("")
}

fn side_as_json(listed: [(Int, Text)]) -> Text {
  members = listed.map(((id, name)) => {
    "\{\"member_id\":{id},\"name\":\"{name}\",\"manner\":\"in_person\"}"
  })

  "\{\"total\":{listed.size},\"members\":[{members.join(",")}]}"
}

test "a list that the first release published downloads as it did, byte for byte" {
  rows = published_rows(["Zed", "Ørsted", "Olsen", "Owen", "Łukasz", "Lund"], "aye")
  with_upgraded_server(rows, release: :first, () => {
    expect_downloads(ayes: [
      (6, "Lund"),
      (3, "Olsen"),
      (4, "Owen"),
      (1, "Zed"),
      (2, "Ørsted"),
      (5, "Łukasz"),
    ])
  })
}

test "a list that the second release published downloads as it did, byte for byte" {
  with_upgraded_server(published_rows(["Zed", "Ørsted"], "no", "[2, 1]"), release: :second, () => {
    expect_downloads(noes: [(2, "Ørsted"), (1, "Zed")])
    expect signed_in("clerk").get("/divisions/1/count").body
      == `{"ayes":0,"noes":2,"abstentions":0}`
  })
}

test "a list that was published with its marks out of order downloads as it did, byte for byte" {
  names: List<Text> = ["Oakes", "Owen", "O\u{2019}Brien", "Zed", "\u{200e}Adam"]
  order: Text? = each(some("[1, 2, 3, 4, 5]"), none)
  with_upgraded_server(published_rows(names, "aye", order), release: :fourth, () => {
    expect_downloads(ayes: List.filled_by(5, i => (i + 1, copy names[i])))
  })
}

test "a list with terms that the fifth release published downloads as it did, byte for byte" {
  question = "That this House:\n- notes the report"
  agreed = `{"majority":"simple","quorum":2,"certificates":1}`

  // The rows are added an hour before the scene begins. The database takes a remote vote only in
  // the window, and a result only after it, so the close is moved in between.
  rows: List<Sql> = [
    """
      insert into person (name, email, role, confirmed_at)
      select name, lower(name) || '@chamber.example', role, now()
      from (values ('Kim', 'clerk'), ('Tess', 'teller'), ('True', 'member'), ('Bo', 'member')) new (name, role)
      """,
    """
      insert into division (question, opened_at, closes_at, opened_by, terms, seats)
      values ({question}, now() - interval '1 day', now() + interval '1 day', 1, {agreed}::text::jsonb, 2)
      """,
    "insert into remote_vote select 1, 3, 'True', 'aye', opened_at from division",
    "insert into lobby_vote values (1, 4, 'Bo', 'no', 2, now())",
    "update division set closes_at = opened_at + interval '8 minutes'",
    "insert into certificate values (1, 2, 'Tess')",
    """
      with totals as (
        insert into result values (1, 1, 1, 0, 1, '2027-03-01 07:00Z', '[4, 3]', 'not_carried', 'no'))
      insert into listed_vote values (1, 3, 'True', 'aye', 'remotely'), (1, 4, 'Bo', 'no', 'in_person')
      """,
  ]

  with_upgraded_server(rows, release: :fifth, () => {
    expect anonymous().get("/divisions/1/result").body
      == `{"division_id":1,"question":"That this House:\n- notes the report",`
        + `"published_at":"2027-03-01T07:00:00.000Z",`
        + `"ayes":{"total":1,"members":[{"member_id":3,"name":"True","manner":"remotely"}]},`
        + `"noes":{"total":1,"members":[{"member_id":4,"name":"Bo","manner":"in_person"}]},`
        + `"abstentions":{"total":0,"members":[]},"outcome":"not_carried",`
        + `"terms":{"majority":"simple","quorum":2,"certificates":1},"seats":2,`
        + `"certified_by":[{"teller_id":2,"name":"Tess"}],"casting_vote":"no"}`
    expect anonymous().get("/divisions/1/result.csv").body
      == "\u{feff}Division,1,,\r\n"
        + "\"Question\",\"That this House:\n'- notes the report\",\"\",\"\"\r\n"
        + "Published,2027-03-01T07:00:00.000Z,,\r\n"
        + "Ayes,1,,\r\nNoes,1,,\r\nAbstentions,0,,\r\n"
        + "Outcome,not_carried,,\r\nMajority,simple,,\r\nQuorum,2,,\r\nSeats,2,,\r\n"
        + "Casting vote,no,,\r\nCertified by,Tess,2,\r\n"
        + ",,,\r\nSide,Name,Member,Voted\r\n"
        + "\"aye\",\"'True\",\"3\",\"remotely\"\r\nno,Bo,4,in person\r\n"
  })
}
