// The server on rows that earlier releases saved.
import json
import keys { FakeKeys }
import sql
import server/scenarios { anonymous, kill, move_clock, start }
import ./scenes {
  Joined, Release, call_division, certify, confirmed, joined, record, signed_in, try_publish, vote,
  is_refused, resize, window_of, try_publish_casting, with_upgraded_server,
}

with scenarios, Keys, KeyChecks = FakeKeys.with_keys([("DATABASE_URL", "".bytes)])

const old_division: Sql = """
  insert into division (question, opened_at, closes_at, opened_by)
  values ('Q', now() - interval '1 hour', now() - interval '1 minute', 1)
  """

test "in an old division, a member who leaves can be recorded, unless they left before the upgrade" {
  people: Sql = """
    insert into person (name, email, role, is_active) values
      ('Left', 'left@chamber.example', 'member', false),
      ('Teller', 'teller@chamber.example', 'teller', true),
      ('Leaving', 'leaving@chamber.example', 'member', true)
    """

  with_upgraded_server([people, old_division], () => {
    clerk = signed_in("clerk")
    tess = joined(clerk, "tess", :teller).client
    for id in 1..=3 {
      expect clerk.patch("/people/{id}", `{"is_active":false}`).status() == 200
    }

    expect [1, 2, 3].map(id => record(tess, "/divisions/1", id, :aye).status()) == [404, 404, 204]
  })
}

test "a name that would now be refused stays, and its owner can vote, be recorded and be amended" {
  name = each("Ann\nAbara", "  Lead", "\u{3164}")
  person: Sql =
    "insert into person (name, email, role) values ({name}, 'ann@chamber.example', 'member')"

  with_upgraded_server([person], () => {
    clerk = signed_in("clerk")
    (tess, ann) =
      (joined(clerk, "tess", :teller).client, Joined { id: 1, client: confirmed("ann") })
    division = call_division(clerk)
    expect vote(ann.client, division, :aye).status() == 200
    expect record(tess, division, ann.id, :no).status() == 204
    for change in [`{"is_active":false}`, `{"role":"teller"}`, `{"email":"a@chamber.example"}`] {
      expect clerk.patch("/people/{ann.id}", change).text_at("name") == name
    }

    move_clock(8m)
    _ = try_publish(clerk, division)
    expect anonymous().get("{division}/result").text_at("noes.members.0.name") == name
    expect clerk.patch("/people/{ann.id}", `{"name":"Ann Abara"}`).text_at("name") == "Ann Abara"
  })
}

test "a list that the first release published downloads as it did, byte for byte" {
  people: Sql = """
    insert into person (name, email, role)
    select name, id || '@chamber.example', 'member'
    from unnest(array['Zed', 'Ørsted', 'Olsen', 'Owen', 'Łukasz', 'Lund']) with ordinality as new (name, id)
    """

  division: Sql = """
    insert into division (question, opened_at, closes_at, opened_by)
    values ('Q', '2027-01-04 10:00Z', '2027-01-04 10:08Z', 1)
    """

  records: Sql = "insert into lobby_vote select 1, id, name, 'aye', 1, now() from person"
  publication: Sql = """
    with totals as (insert into result values (1, 6, 0, 0, 1, '2027-01-04 10:10Z'))
    insert into listed_vote select 1, id, name, 'aye', 'in_person' from person
    """

  with_upgraded_server([people, division, records, publication], () => {
    listed = [(6, "Lund"), (3, "Olsen"), (4, "Owen"), (1, "Zed"), (2, "Ørsted"), (5, "Łukasz")]
    members = listed.map(((id, name)) => {
      json.object().put("member_id", id).put("name", name).put("manner", "in_person").finish()
    })

    expect anonymous().get("/divisions/1/result").body
      == `{"division_id":1,"question":"Q","published_at":"2027-01-04T10:10:00.000Z",`
        + `"ayes":{"total":6,"members":[`
        + members.join(",")
        + `]},`
        + `"noes":{"total":0,"members":[]},"abstentions":{"total":0,"members":[]}}`
    expect anonymous().get("/divisions/1/result.csv").body
      == "\u{feff}Division,1,,\r\nQuestion,Q,,\r\nPublished,2027-01-04T10:10:00.000Z,,\r\n"
        + "Ayes,6,,\r\nNoes,0,,\r\nAbstentions,0,,\r\n,,,\r\nSide,Name,Member,Voted\r\n"
        + listed.map(((id, name)) => "aye,{name},{id},in person\r\n").join("")
  })
}

const two_members: Sql = """
  insert into person (name, email, role)
  values ('Zed', 'zed@chamber.example', 'member'), ('Ørsted', 'orsted@chamber.example', 'member')
  """

test "a division from before there were terms is counted and published as one without them" {
  records: Sql = """
    insert into lobby_vote values (1, 1, 'Zed', 'aye', 1, now()), (1, 2, 'Ørsted', 'no', 1, now())
    """

  with_upgraded_server([two_members, old_division, records], release: each(Release.all), () => {
    (clerk, division) = (signed_in("clerk"), "/divisions/1")
    expect not clerk.get(division).contains("terms")
    expect clerk.get("{division}/count").body == `{"ayes":1,"noes":1,"abstentions":0}`
    tess = joined(clerk, "tess", :teller).client
    expect is_refused(certify(tess, division, 1, 1, 0), 409, "no_terms")
    expect is_refused(try_publish_casting(clerk, division, "aye"), 409, "no_terms")
    published = try_publish(clerk, division)
    expect published.status() == 201 and published.body == `{"ayes":1,"noes":1,"abstentions":0}`
  })
}

test "a list that the second release published downloads as it did, byte for byte" {
  division: Sql = """
    insert into division (question, opened_at, closes_at, opened_by)
    values ('Q', '2027-01-04 10:00Z', '2027-01-04 10:08Z', 1)
    """

  records: Sql = "insert into lobby_vote select 1, id, name, 'no', 1, now() from person"
  publication: Sql = """
    with totals as (insert into result values (1, 0, 2, 0, 1, '2027-01-04 10:10Z', '[2, 1]'))
    insert into listed_vote select 1, id, name, 'no', 'in_person' from person
    """

  with_upgraded_server([two_members, division, records, publication], release: :second, () => {
    expect anonymous().get("/divisions/1/result").body
      == `{"division_id":1,"question":"Q","published_at":"2027-01-04T10:10:00.000Z",`
        + `"ayes":{"total":0,"members":[]},"noes":{"total":2,"members":[`
        + `{"member_id":2,"name":"Ørsted","manner":"in_person"},`
        + `{"member_id":1,"name":"Zed","manner":"in_person"}]},`
        + `"abstentions":{"total":0,"members":[]}}`
    expect anonymous().get("/divisions/1/result.csv").body
      == "\u{feff}Division,1,,\r\nQuestion,Q,,\r\nPublished,2027-01-04T10:10:00.000Z,,\r\n"
        + "Ayes,0,,\r\nNoes,2,,\r\nAbstentions,0,,\r\n,,,\r\nSide,Name,Member,Voted\r\n"
        + "no,Ørsted,2,in person\r\nno,Zed,1,in person\r\n"
    expect signed_in("clerk").get("/divisions/1/count").body
      == `{"ayes":0,"noes":2,"abstentions":0}`
  })
}

test "a window that an earlier release opened can be lengthened, and stays so after a restart" {
  division: Sql = """
    insert into division (question, opened_at, closes_at, opened_by)
    values ('Q', now() + interval '59 minutes', now() + interval '119 minutes', 1)
    """

  // The rows are added an hour before the scene begins, so it opened a minute ago.
  with_upgraded_server([two_members, division], release: each(Release.all), () => {
    resized = resize(signed_in("clerk"), "/divisions/1", 7_200)
    expect resized.text_at("state") == "open" and window_of(resized) == 2h
    kill()
    start([])
    expect anonymous().get("/divisions/1").body == resized.body
  })
}

test "a list that was published with its marks out of order downloads as it did, byte for byte" {
  names: List<Text> = ["Oakes", "Owen", "O\u{2019}Brien", "Zed", "\u{200e}Adam"]
  people: Sql = """
    insert into person (name, email, role)
    select name, id || '@chamber.example', 'member'
    from unnest({names}::text[]) with ordinality as new (name, id)
    """

  division: Sql = """
    insert into division (question, opened_at, closes_at, opened_by)
    values ('Q', '2027-01-04 10:00Z', '2027-01-04 10:08Z', 1)
    """

  // The first release saved no order.
  order: Text? = each(some("[1, 2, 3, 4, 5]"), none)
  records: Sql = "insert into lobby_vote select 1, id, name, 'aye', 1, now() from person"
  publication: Sql = """
    with totals as (insert into result values (1, 5, 0, 0, 1, '2027-01-04 10:10Z', {order}::text::jsonb))
    insert into listed_vote select 1, id, name, 'aye', 'in_person' from person
    """

  with_upgraded_server([people, division, records, publication], release: :fourth, () => {
    members = List.filled_by(5, i => {
      json.object()
        .put("member_id", i + 1)
        .put("name", names[i])
        .put("manner", "in_person")
        .finish()
    })

    expect anonymous().get("/divisions/1/result").body
      == `{"division_id":1,"question":"Q","published_at":"2027-01-04T10:10:00.000Z",`
        + `"ayes":{"total":5,"members":[`
        + members.join(",")
        + `]},`
        + `"noes":{"total":0,"members":[]},"abstentions":{"total":0,"members":[]}}`
    expect anonymous().get("/divisions/1/result.csv").body
      == "\u{feff}Division,1,,\r\nQuestion,Q,,\r\nPublished,2027-01-04T10:10:00.000Z,,\r\n"
        + "Ayes,5,,\r\nNoes,0,,\r\nAbstentions,0,,\r\n,,,\r\nSide,Name,Member,Voted\r\n"
        + List.filled_by(5, i => "aye,{names[i]},{i + 1},in person\r\n").join("")
  })
}
