import keys { FakeKeys }
import server/scenarios { anonymous, checkpoint, move_clock }
import ./access { Role }
import ./scenes {
  call_division, enrol, is_refused, joined, record, seated, signed_in, strike, try_publish, vote,
  with_server,
}

with scenarios, Keys, KeyChecks = FakeKeys.with_keys([("DATABASE_URL", "".bytes)])

test "a teller records a member who has never joined, even after the window has closed" {
  with_server(() => {
    clerk = signed_in("clerk")
    (teller, ann) = (joined(clerk, "tess", :teller), enrol(clerk, "ann"))
    division = call_division(clerk)
    move_clock(10m)
    expect record(teller.client, division, ann, :no).status() == 204

    votes = clerk.get("{division}/lobby-votes")
    expect votes.int_at("items.size") == 1 and votes.text_at("items.0.name") == "ann"
    expect votes.text_at("items.0.side") == "no" and votes.int_at("items.0.teller_id") == teller.id
    expect clerk.get("{call_division(clerk)}/lobby-votes").int_at("items.size") == 0
  })
}

test "a mistake has to be struck out before the member is recorded on another side" {
  with_server(() => {
    clerk = signed_in("clerk")
    (teller, ann) = (joined(clerk, "tess", :teller).client, joined(clerk, "ann"))
    division = call_division(clerk)
    for _ in 0..2 {
      expect record(teller, division, ann.id, :aye).status() == 204
    }

    expect is_refused(record(teller, division, ann.id, :no), 409, "recorded_otherwise")
    expect vote(ann.client, division, :abstain).text_at("in_person") == "aye"

    since = checkpoint()
    expect strike(teller, division, ann.id).status() == 204
    expect since.was_logged("teller 2 struck out member {ann.id} in division 1")
    expect is_refused(strike(teller, division, ann.id), 404, "not_recorded")
    expect record(teller, division, ann.id, :no).status() == 204
    expect ann.client.get("{division}/vote").body == `{"remote":"abstain","in_person":"no"}`
  })
}

test "a member who is made a teller can't strike out their own record, but another teller can" {
  with_server(() => {
    clerk = signed_in("clerk")
    (teller, ann) = (joined(clerk, "tess", :teller).client, joined(clerk, "ann"))
    division = call_division(clerk)
    _ = record(teller, division, ann.id, :no)
    expect clerk.patch("/people/{ann.id}", `{"role":"teller"}`).status() == 200
    expect is_refused(strike(ann.client, division, ann.id), 403, "own_record")
    expect clerk.get("{division}/lobby-votes").int_at("items.size") == 1
    expect strike(teller, division, ann.id).status() == 204
  })
}

test "only members can be recorded, and tellers see just their ids and names" {
  with_server(() => {
    clerk = signed_in("clerk")
    (teller, ann) = (joined(clerk, "tess", :teller), enrol(clerk, "ann"))
    division = call_division(clerk)
    expect teller.client.get("/members").json_at("items") == "[\{\"id\":{ann},\"name\":\"ann\"}]"
    for id in [1, teller.id, 99] {
      expect record(teller.client, division, id, :aye).status() == 404
    }

    expect record(teller.client, "/divisions/99", ann, :aye).status() == 404
    expect teller.client.get("/divisions/99/lobby-votes").status() == 404
  })
}

test "a wrong record can be put right after its member has been made a teller" {
  with_server(() => {
    clerk = signed_in("clerk")
    (tess, ann) = (joined(clerk, "tess", :teller).client, joined(clerk, "ann"))
    division = call_division(clerk)
    _ = vote(ann.client, division, :aye)
    _ = record(tess, division, ann.id, :abstain)
    _ = clerk.patch("/people/{ann.id}", `{"role":"teller"}`)

    since = checkpoint()
    expect strike(tess, division, ann.id).status() == 204
    expect is_refused(record(ann.client, division, ann.id, :no), 403, "own_record")
    expect record(tess, division, ann.id, :no).status() == 204
    expect since.was_logged("struck out member {ann.id} in division 1, recorded as abstain")
    expect record(tess, call_division(clerk), ann.id, :no).status() == 404

    move_clock(8m)
    expect try_publish(clerk, division).body == `{"ayes":0,"noes":1,"abstentions":0}`
    expect anonymous().get("{division}/result").text_at("noes.members.0.manner") == "in_person"
    expect is_refused(record(tess, division, ann.id, :no), 409, "published")
  })
}

test "a member who has left can be recorded in a division that opened before, and no later one" {
  with_server(() => {
    clerk = signed_in("clerk")
    (tess, ed) = (joined(clerk, "tess", :teller).client, enrol(clerk, "ed"))
    earlier = call_division(clerk)
    _ = clerk.patch("/people/{ed}", `{"is_active":false}`)
    later = call_division(clerk)
    expect record(tess, earlier, ed, :aye).status() == 204
    expect record(tess, later, ed, :aye).status() == 404
    for division in [earlier, later] { expect record(tess, division, 1, :aye).status() == 404 }
  })
}

// ## A model of who may be recorded, written from NOTES.md

type Event = become_member | give_role(Role) | set_active(Bool) | open_division | put_clock_back

test "tellers may record just those who were active members at some time since a division opened" (
  first_role: Role,
  events: [Event; 10],
) {
  set_time_limit(5m)
  with_server(() => {
    (tess, clerk) = (seated([("tess", :teller)])[0].client, signed_in("clerk"))
    var was_member = Map.of_pairs([(call_division(clerk), false)])
    var role = first_role, is_active = true
    id = enrol(clerk, "ann", role)
    for event in events {
      for _, edit has_been in was_member { has_been = has_been or (role == :member and is_active) }
      var change = json.object()
      match event {
        :become_member => {
          (role, is_active) = (Role.member, true)
          change = change.put("role", role).put("is_active", true)
        }
        :give_role(next) => {
          role = next
          change = change.put("role", role)
        }
        :set_active(next) => {
          is_active = next
          change = change.put("is_active", is_active)
        }
        :open_division => was_member[call_division(clerk)] = false
        :put_clock_back => move_clock(-1m)
      }

      expect clerk.patch("/people/{id}", change.finish()).status() == 200
    }

    for division, has_been in was_member {
      is_allowed = has_been or (role == :member and is_active)
      expect record(tess, division, id, :aye).status() == if is_allowed { 204 } else { 404 }
    }
  })
}
