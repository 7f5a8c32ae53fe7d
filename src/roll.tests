import keys { FakeKeys }
import server/scenarios { anonymous, checkpoint, move_clock }
import ./scenes {
  call_division, confirmed, email_of, enrol, is_refused, joined, mailed_code, password_of, record,
  run_sql, signed_in, try_enrol, try_join, try_publish, try_readdress, vote, with_server,
}

with scenarios, Keys, KeyChecks = FakeKeys.with_keys([("DATABASE_URL", "".bytes)])

test "a clerk enrols people, and strangers can't read the roll" {
  with_server(() => {
    clerk = signed_in("clerk")
    ann = enrol(clerk, "ann")
    roll = clerk.get("/people")
    expect roll.int_at("items.size") == 2 and roll.text_at("items.0.role") == "clerk"
    expect roll.int_at("items.1.id") == ann and roll.text_at("items.1.role") == "member"
    expect anonymous().get("/people").status() == 401
    expect try_enrol(anonymous(), "Eve", "eve@chamber.example", :member).status() == 401
  })
}

test "members and tellers can't read the roll, or add to it" {
  with_server(() => {
    clerk = signed_in("clerk")
    for role in [Role.member, Role.teller] {
      _ = enrol(clerk, role.name, role)
      caller = confirmed(role.name)
      expect is_refused(caller.get("/people"), 403, "wrong_role")
      expect is_refused(try_enrol(caller, "Eve", email_of("eve"), :clerk), 403, "wrong_role")
    }
  })
}

test "the roll and the members come in pages of 1,000" {
  with_server(() => {
    run_sql("""
      insert into person (name, email, role)
      select 'A member', number || '@chamber.example', 'member' from generate_series(1, 1001) number
      """)

    clerk = signed_in("clerk")
    for (path, rest) in [("/people", 2), ("/members", 1)] {
      first = clerk.get(path)
      last = clerk.get("{path}?after={first.text_at("next")}")
      expect first.int_at("items.size") == 1_000 and last.int_at("items.size") == rest
      expect not last.contains("next")
      expect clerk.get("{path}?limit=1001").status() == 400
    }
  })
}

test "an entry needs a name and an address that can be mailed" {
  with_server(() => {
    clerk = signed_in("clerk")
    for email in ["", "ann", "ann@chamber", "ann%evil.example@chamber.example"] {
      expect try_enrol(clerk, "Ann", email, :member).status() == 400
    }

    for name in [" ".repeat(2), "a".repeat(201), "A\u{0}nn".repeat(1)] {
      expect try_enrol(clerk, name, "ann@chamber.example", :member).status() == 400
    }
  })
}

test "someone who has left can't join, vote or be recorded in a later division, and counts once if they come back" {
  with_server(() => {
    clerk = signed_in("clerk")
    (teller, ann, bo) =
      (joined(clerk, "tess", :teller).client, joined(clerk, "ann"), enrol(clerk, "bo"))
    (division, code) = (call_division(clerk), mailed_code(email_of("bo")))
    _ = vote(ann.client, division, :aye)
    for id in [ann.id, bo] {
      expect clerk.patch("/people/{id}", `{"is_active":false}`).status() == 200
    }

    expect is_refused(vote(ann.client, division, :no), 403, "not_on_roll")
    expect record(teller, call_division(clerk), ann.id, :no).status() == 404
    expect is_refused(try_join(email_of("bo"), code, password_of("bo")), 403, "not_on_roll")

    _ = clerk.patch("/people/{ann.id}", `{"is_active":true}`)
    expect vote(ann.client, division, :abstain).status() == 200
    move_clock(8m)
    expect try_publish(clerk, division).body == `{"ayes":0,"noes":0,"abstentions":1}`
  })
}

test "a change to the roll doesn't reach a vote that has been cast" {
  with_server(() => {
    clerk = signed_in("clerk")
    (ann, division) = (joined(clerk, "ann"), call_division(clerk))
    _ = vote(ann.client, division, :aye)
    expect clerk.patch("/people/{ann.id}", `{"role":"teller"}`).text_at("role") == "teller"
    move_clock(8m)
    expect try_publish(clerk, division).int_at("ayes") == 1

    published = anonymous().get("{division}/result").body
    amended = clerk.patch("/people/{ann.id}", `{"name":"Lady Ann","is_active":false}`)
    expect amended.text_at("name") == "Lady Ann"
    expect anonymous().get("{division}/result").body == published
  })
}

test "the last clerk who has joined can't be given another role" {
  with_server(() => {
    clerk = signed_in("clerk")
    _ = enrol(clerk, "never-joins", :clerk)
    expect clerk.patch("/people/1", `{"role":"member"}`).status() == 409
  })
}

test "an amendment that's refused or empty changes nothing, and isn't logged" {
  with_server(() => {
    (clerk, since) = (signed_in("clerk"), checkpoint())
    expect try_readdress(clerk, 999, email_of("clerk")).status() == 404
    expect clerk.patch("/people/1", `{"name":null}`).status() == 400
    expect clerk.patch("/people/1", `{}`).status() == 200
    expect clerk.patch("/people/1", `{"name":"New","is_active":false}`).status() == 409
    expect clerk.get("/people").text_at("items.0.name") == "Clerk"
    expect not since.was_logged("clerk 1 changed")
  })
}

test "a clerk who isn't the last can make themselves inactive, and that's logged" {
  with_server(() => {
    (kim, since) = (joined(signed_in("clerk"), "kim", :clerk), checkpoint())
    expect kim.client.patch("/people/{kim.id}", `{"is_active":false}`).status() == 200
    expect since.was_logged("clerk 2 changed is_active of entry 2 from true to false")
    expect is_refused(kim.client.get("/people"), 403, "not_on_roll")
  })
}
