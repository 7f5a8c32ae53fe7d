// A clerk changing an entry's address, before or after its owner has joined.
import keys { FakeKeys }
import server/scenarios {
  anonymous, as_user, becomes_true, checkpoint, consistently, kill, move_clock, set_peer, start,
  wait,
}
import ./access { Role }
import ./scenes {
  call_division, confirmed, email_of, enrol, is_refused, joined, mailed_code, password_of,
  readdress, signed_in, try_enrol, try_join, try_login, try_publish, try_readdress, try_reset, vote,
  with_server,
}

with scenarios, Keys, KeyChecks = FakeKeys.with_keys([("DATABASE_URL", "".bytes)])

test "an address can be corrected, and the old one's code is then no use" {
  with_server(() => {
    clerk = signed_in("clerk")
    entry = "/people/{enrol(clerk, "typo")}"
    old_code = mailed_code(email_of("typo"))
    expect is_refused(clerk.patch(entry, `{"email":"clerk@chamber.example"}`), 409, "email_taken")
    expect clerk.patch(entry, `{"email":"Ann@chamber.example"}`).text_at("email") == email_of("ann")
    expect is_refused(try_join(email_of("typo"), old_code, password_of("typo")), 403, "not_on_roll")

    _ = confirmed("ann")
    expect clerk.patch(entry, `{"email":"eve@chamber.example"}`).text_at("email") == email_of("eve")
    expect clerk.patch("/people/99", `{}`).status() == 404
  })
}

test "a wrong address is put right after its owner has voted, and the member is listed once" {
  with_server(() => {
    (clerk, wrong, password) = (signed_in("clerk"), "bea@elsewhere.example", password_of("other"))
    id = try_enrol(clerk, "Bea Brown", wrong, :member).int_at("id")
    other = as_user("other").with_login(try_join(wrong, mailed_code(wrong), password))
    division = call_division(clerk)
    expect vote(other, division, :aye).status() == 200
    reset_code = mailed_code(wrong, "/password/code")

    since = checkpoint()
    readdress(clerk, id, wrong, email_of("bea"))
    expect since.was_logged(
      "clerk 1 changed the address of entry {id} from \"{wrong}\" to \"bea@chamber.example\""
    )
    expect vote(other, division, :abstain).status() == 401
    expect other.get("{division}/vote").status() == 401
    for email in [wrong, email_of("bea")] { expect try_login(email, password).status() == 401 }
    expect try_reset(reset_code, "another password").status() == 403

    expect vote(confirmed("bea"), division, :no).status() == 200
    expect vote(other, division, :aye).status() == 401
    move_clock(8m)
    expect try_publish(clerk, division).body == `{"ayes":0,"noes":1,"abstentions":0}`
    expect anonymous().get("{division}/result").int_at("noes.members.0.member_id") == id
  })
}

test "a vote stands when its member's address changes, and stays with the entry" {
  with_server(() => {
    clerk = signed_in("clerk")
    (cy, division) = (joined(clerk, "cy"), call_division(clerk))
    _ = vote(cy.client, division, :aye)
    readdress(clerk, cy.id, email_of("cy"), email_of("cyril"))
    move_clock(8m)
    expect try_publish(clerk, division).body == `{"ayes":1,"noes":0,"abstentions":0}`
    expect anonymous().get("{division}/result").json_at("ayes.members")
      == `[{"member_id":2,"name":"cy","manner":"remotely"}]`

    id = try_enrol(clerk, "Di", email_of("cy"), :member).int_at("id")
    di = try_join(email_of("cy"), mailed_code(email_of("cy")), password_of("di"))
    expect di.int_at("id") == id and id != cy.id
    expect as_user("di").with_login(di).get("{division}/vote").body
      == `{"remote":null,"in_person":null}`
  })
}

test "the old sessions, password and codes stay ended when the address comes back to the roll" {
  (role, is_same_entry) = (each(Role.all), each(true, false))
  with_server(() => {
    (clerk, email, password) = (signed_in("clerk"), email_of("ann"), password_of("ann"))
    id = enrol(clerk, "ann", role)
    (used_code, spare_code) = (mailed_code(email), mailed_code(email))
    joining = try_join(email, used_code, password)
    sessions = [joining, try_login(email, password)].map(login => as_user("ann").with_login(login))
    reset_code = mailed_code(email, "/password/code")

    readdress(clerk, id, email, email_of("bo"))
    back = if is_same_entry {
      try_readdress(clerk, id, email)
    } else {
      try_enrol(clerk, "Another", email, role)
    }

    for code in [used_code, spare_code] {
      expect is_refused(try_join(email, code, password), 403, "bad_code")
    }

    expect try_join(email, mailed_code(email), "a new password").int_at("id") == back.int_at("id")
    expect is_refused(try_reset(reset_code, password), 403, "bad_code")
    expect try_login(email, password).status() == 401
    for session in sessions { expect session.get("/members").status() == 401 }
  })
}

test "a code that went to an entry's earlier address is no use when that comes back to the roll" {
  is_same_entry = each(true, false)
  with_server(() => {
    (clerk, email) = (signed_in("clerk"), email_of("typo"))
    id = enrol(clerk, "typo")
    code = mailed_code(email)
    _ = try_readdress(clerk, id, email_of("ann"))
    _ = confirmed("ann")
    readdress(clerk, id, email_of("ann"), if is_same_entry { email } else { email_of("bo") })
    if not is_same_entry { _ = enrol(clerk, "typo") }
    expect is_refused(try_join(email, code, password_of("typo")), 403, "bad_code")
  })
}

test "a clerk can change their own address while another has joined, and is signed out" {
  with_server(() => {
    first = signed_in("clerk")
    _ = joined(first, "second", :clerk)
    since = checkpoint()
    readdress(first.with_header("idempotency-key", "once"), 1, email_of("clerk"), email_of("flo"))
    expect since.was_logged("clerk 1 changed the address of entry 1")
    expect first.get("/people").status() == 401
    expect confirmed("flo").get("/people").status() == 200
  })
}

test "a change that's refused, or only a respelling, signs nobody out and mails no notice" {
  with_server(() => {
    (clerk, email) = (signed_in("clerk"), "mu@müller.example")
    id = try_enrol(clerk, "Mu", email, :member).int_at("id")
    code = mailed_code(email, to: "mu@xn--mller-kva.example")
    mu = as_user("mu").with_login(try_join(email, code, password_of("mu")))
    (entry, since) = (clerk.get("/people").json_at("items.1"), checkpoint())
    for spelling in [email, "MU@müller.example", "mu@MÜLLER.example", "mu@xn--mller-kva.example"] {
      expect try_readdress(clerk, id, spelling).body == entry
    }

    expect is_refused(try_readdress(clerk, id, email_of("clerk")), 409, "email_taken")
    expect try_readdress(clerk, 1, email_of("flo")).status() == 409
    expect vote(mu, call_division(clerk), :aye).status() == 200
    expect consistently(5s, () => since.outgoing_calls("MAIL").is_empty())
    expect not since.was_logged("changed the address")
  })
}

test "someone who has yet to join is respelled, and needs a new code" {
  with_server(() => {
    (clerk, password) = (signed_in("clerk"), password_of("mu"))
    (plain, in_punycode) = ("mu@müller.example", "mu@xn--mller-kva.example")
    id = try_enrol(clerk, "Mu", plain, :member).int_at("id")
    (code, since) = (mailed_code(plain, to: in_punycode), checkpoint())
    respelled = try_readdress(clerk, id, in_punycode)
    expect respelled.status() == 200 and respelled.text_at("email") == in_punycode
    expect since.was_logged("the address of entry {id} from \"{plain}\" to \"{in_punycode}\"")

    for email in [plain, in_punycode] {
      expect is_refused(try_join(email, code, password), 403, "bad_code")
    }

    expect try_join(plain, mailed_code(plain, to: in_punycode), password).status() == 201
  })
}

test "the notice outlasts a relay that's down and a restart, and doesn't give the new address" {
  with_server(() => {
    clerk = signed_in("clerk")
    ann = joined(clerk, "ann").id
    set_peer("smtp", :down)
    expect try_readdress(clerk, ann, email_of("heir")).status() == 200
    wait(5s)
    kill()
    set_peer("smtp", :ok)
    since = checkpoint()
    start([])
    expect becomes_true(1m, () => since.outgoing_calls("MAIL {email_of("ann")}").size == 1)
    expect not since.outgoing_calls("MAIL").any(mail => mail.contains("heir"))
  })
}
