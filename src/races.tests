// Several people acting at once.
import keys { FakeKeys }
import tasks
import server/scenarios { anonymous, checkpoint, move_clock, wait }
import ./ballots { Side }
import ./scenes {
  after, call_division, certify, convene, email_of, enrol, is_refused, listed_sides, mailed_code,
  move_close, password_of, record, run_sql, run_sql_slowly, seated, signed_in, strike, terms_json,
  try_enrol, try_join, try_login, try_publish, try_readdress, vote, window_of, with_server,
}

with scenarios, Keys, KeyChecks = FakeKeys.with_keys([("DATABASE_URL", "".bytes)])

// A scene gets only about ten orders of its tasks. But each choice gets its own ten, so a race is
// tried with many head starts, up to about the time that a whole call takes.
fn each_lead() -> Duration { 12ms * each(-8..9) }

// `first` starts `lead` before `second`, or after it if that's negative.
fn race<T: Owned + Copy>(
  lead: Duration,
  first: concurrent fn() -> T,
  second: concurrent fn() -> T,
) -> (T, T) {
  simulate(only: [], () => tasks.all(() => after(-lead, first), () => after(lead, second)))
}

test "the lobby wins when a member votes remotely just as they are recorded" {
  lead = each_lead()
  with_server(() => {
    house = convene()
    (ann, bea, division) = (house.ann, house.bea, call_division(house.clerk))
    statuses = simulate(
      only: [],
      () => tasks.all(
        () => after(-lead, () => vote(ann.client, division, :aye).status()),
        () => after(lead, () => record(house.tess.client, division, ann.id, :no).status()),
        () => vote(bea.client, division, :aye).status(),
      ),
    )

    expect statuses == (200, 204, 200)
    move_clock(8m)
    _ = try_publish(house.clerk, division)
    expect listed_sides(division) == Map.of_pairs([(ann.id, Side.no), (bea.id, Side.aye)])
  })
}

test "a record that races the publication is either counted or refused" {
  lead = each_lead()
  with_server(() => {
    house = convene()
    (ann, division) = (house.ann, call_division(house.clerk))
    move_clock(8m)
    (recorded, first, second) = simulate(
      only: [],
      () => tasks.all(
        () => after(-lead, () => record(house.tess.client, division, ann.id, :no).status()),
        () => after(lead, () => try_publish(house.clerk, division).status()),
        () => after(lead, () => try_publish(house.clerk, division).status()),
      ),
    )

    expect (first, second) is (201, 409) | (409, 201)
    side = listed_sides(division).get(ann.id)

    // With an expect for each ending, the summary says so if no run reaches one.
    if recorded == 204 { expect side == :no } else { expect recorded == 409 and side is none }
  })
}

test "when two tellers record a member on different sides at once, one of them is told" {
  lead = each_lead()
  with_server(() => {
    people = seated([("tess", :teller), ("tom", :teller), ("ann", :member)])
    clerk = signed_in("clerk")
    (ann, division) = (people[2].id, call_division(clerk))
    statuses = race(
      lead,
      () => record(people[0].client, division, ann, :aye).status(),
      () => record(people[1].client, division, ann, :no).status(),
    )

    side = clerk.get("{division}/lobby-votes").text_at("items.0.side")
    if side == "aye" {
      expect statuses == (204, 409)
    } else {
      expect side == "no" and statuses == (409, 204)
    }
  })
}

test "a clerk remains, even if the last two remove each other at once" {
  lead = each_lead()
  with_server(() => {
    (first, second) = (signed_in("clerk"), seated([("second", :clerk)])[0])
    _ = enrol(first, "never-joins", :clerk)
    (by_first, by_second) = race(
      lead,
      () => first.patch("/people/{second.id}", `{"is_active":false}`).status(),
      () => second.client.patch("/people/1", `{"is_active":false}`).status(),
    )

    expect (by_first == 200) != (by_second == 200)
    expect [first, second.client].count(clerk => clerk.get("/people").status() == 200) == 1
  })
}

test "a record that's struck out as the result is published is in both or neither" {
  lead = each_lead()
  with_server(() => {
    house = convene()
    (ann, division) = (house.ann, call_division(house.clerk))
    _ = vote(ann.client, division, :aye)
    _ = record(house.tess.client, division, ann.id, :no)
    move_clock(8m)
    statuses = race(
      lead,
      () => strike(house.tess.client, division, ann.id).status(),
      () => try_publish(house.clerk, division).status(),
    )

    records = house.clerk.get("{division}/lobby-votes").int_at("items.size")
    side = listed_sides(division).get(ann.id)
    if records == 0 {
      expect statuses == (204, 201) and side == :aye
    } else {
      expect statuses == (409, 201) and side == :no
    }
  })
}

test "a vote that races the close and the publication is either counted or refused" {
  lead = each_lead()
  with_server(() => {
    house = convene()
    (ann, division) = (house.ann, call_division(house.clerk))
    (voted, published) = race(
      lead,
      () => vote(ann.client, division, :aye).status(),
      () => {
        move_clock(8m)
        try_publish(house.clerk, division).status()
      },
    )

    expect published == 201
    side = listed_sides(division).get(ann.id)
    if voted == 200 { expect side == :aye } else { expect voted == 409 and side is none }
  })
}

// A delete takes no lock on the division, so only the database's rules keep these two apart.
test "a record that's deleted by hand during the publication can't leave the list unsupported" {
  lead = each_lead()
  with_server(() => {
    house = convene()
    (ann, division) = (house.ann, call_division(house.clerk))
    _ = record(house.tess.client, division, ann.id, :no)
    move_clock(8m)
    statuses = race(
      lead,
      () => {
        run_sql("delete from lobby_vote") catch _ { return 500 }
        204
      },
      () => try_publish(house.clerk, division).status(),
    )

    if statuses.1 == 409 { expect try_publish(house.clerk, division).status() == 201 }

    side = listed_sides(division).get(ann.id)
    if house.clerk.get("{division}/lobby-votes").int_at("items.size") == 0 {
      expect statuses is (204, 201) | (204, 409) and side is none
    } else {
      expect statuses == (500, 201) and side == :no
    }
  })
}

test "an address that's corrected as its owner joins is never taken as confirmed" {
  lead = each_lead()
  with_server(() => {
    clerk = signed_in("clerk")
    entry = "/people/{enrol(clerk, "ann")}"
    code = mailed_code(email_of("ann"))
    statuses = race(
      lead,
      () => try_join(email_of("ann"), code, password_of("ann")).status(),
      () => clerk.patch(entry, `{"email":"bo@chamber.example"}`).status(),
    )

    roll = clerk.get("/people")
    expect roll.text_at("items.1.email") == email_of("bo") and not roll.contains("confirmed_at")
    expect try_login(email_of("ann"), password_of("ann")).status() == 401
    if statuses.0 == 201 { expect statuses.1 == 200 } else { expect statuses == (403, 200) }
  })
}

test "a clerk who is dismissed can't make themselves active again" {
  lead = each_lead()
  with_server(() => {
    (first, second) = (signed_in("clerk"), seated([("second", :clerk)])[0])
    entry = "/people/{second.id}"
    (dismissed, _) = race(
      lead,
      () => first.patch(entry, `{"is_active":false}`).status(),
      () => second.client.patch(entry, `{"is_active":true}`).status(),
    )

    expect dismissed == 200
    expect is_refused(second.client.get("/people"), 403, "not_on_roll")
  })
}

test "once a teller or a member has been made inactive, a record that was queued doesn't appear" {
  with_server(() => {
    house = convene()
    division = call_division(house.clerk)
    (clerk, ann, records) = (house.clerk, house.ann.id, "{division}/lobby-votes")
    leaver = each(house.tess.id, ann)
    (_, _, seen) = tasks.all(
      () => run_sql_slowly("select id from division for update"),
      () => after(500ms, () => record(house.tess.client, division, ann, :no).status()),
      () => after(1s, () => {
        expect clerk.patch("/people/{leaver}", `{"is_active":false}`).status() == 200
        clerk.get(records).int_at("items.size")
      }),
    )

    expect clerk.get(records).int_at("items.size") == seen
  })
}

test "when two clerks enrol two spellings of an address at once, one of them is told" {
  lead = each_lead()
  with_server(() => {
    (first, second) = (signed_in("clerk"), seated([("second", :clerk)])[0].client)
    statuses = race(
      lead,
      () => try_enrol(first, "Ann", "ann@müller.example", :member).status(),
      () => try_enrol(second, "Ann", "ann@MÜLLER.example", :member).status(),
    )

    expect statuses is (201, 409) | (409, 201)
  })
}

test "once an address has been changed, a vote by its old sign-in doesn't appear" {
  lead = each_lead()
  with_server(() => {
    house = convene()
    division = call_division(house.clerk)
    (ann, votes) = (house.ann, "{division}/remote-votes")
    (voted, seen) = race(
      lead,
      () => vote(ann.client, division, :aye).status(),
      () => {
        expect try_readdress(house.clerk, ann.id, email_of("heir")).status() == 200
        house.clerk.get(votes).int_at("items.size")
      },
    )

    expect house.clerk.get(votes).int_at("items.size") == seen
    if voted == 200 { expect seen == 1 } else { expect voted is 401 | 403 and seen == 0 }
  })
}

test "a clerk can still sign in, even if the last two change each other's address at once" {
  lead = each_lead()
  with_server(() => {
    (first, second) = (signed_in("clerk"), seated([("second", :clerk)])[0])
    (by_first, by_second) = race(
      lead,
      () => try_readdress(first, second.id, email_of("ann")).status(),
      () => try_readdress(second.client, 1, email_of("bo")).status(),
    )

    expect (by_first == 200) != (by_second == 200)
    expect [first, second.client].count(clerk => clerk.get("/people").status() == 200) == 1
  })
}

test "when two clerks change one member's address at once, both are done, and one notice is sent" {
  lead = each_lead()
  with_server(() => {
    people = seated([("second", :clerk), ("ann", :member)])
    (first, second, ann) = (signed_in("clerk"), people[0].client, people[1].id)
    since = checkpoint()
    statuses = race(
      lead,
      () => try_readdress(first, ann, email_of("bo")).status(),
      () => try_readdress(second, ann, email_of("cy")).status(),
    )

    expect statuses == (200, 200)
    wait(2s)
    expect since.outgoing_calls("MAIL").size == 1
  })
}

test "two members who were made tellers can record each other at once, without a deadlock" {
  lead = each_lead()
  with_server(() => {
    house = convene()
    (ann, bea, division) = (house.ann, house.bea, call_division(house.clerk))
    for id in [ann.id, bea.id] { _ = house.clerk.patch("/people/{id}", `{"role":"teller"}`) }
    since = checkpoint()
    statuses = race(
      lead,
      () => record(ann.client, division, bea.id, :aye).status(),
      () => record(bea.client, division, ann.id, :no).status(),
    )

    expect statuses == (204, 204) and not since.was_logged("deadlock")
  })
}

test "a record that races a certified publication either stops it or is refused" {
  lead = each_lead()
  with_server(() => {
    house = convene()
    division = call_division(house.clerk, terms: terms_json(:simple, certificates: 1))
    house.divide(division, 2, 0, 0)
    move_clock(8m)
    _ = certify(house.tess.client, division, 2, 0, 0)
    (recorded, published) = race(
      lead,
      () => record(house.tom.client, division, house.cy.id, :no),
      () => try_publish(house.clerk, division),
    )

    if recorded.status() == 204 {
      expect is_refused(published, 409, "uncertified")
    } else {
      expect is_refused(recorded, 409, "published") and published.status() == 201
      expect published.body == `{"ayes":2,"noes":0,"abstentions":0,"outcome":"carried"}`
    }
  })
}

test "a certificate that races a new record or a striking out never outlasts it" {
  (lead, is_struck) = (each_lead(), each(false, true))
  with_server(() => {
    house = convene()
    (tom, division) =
      (house.tom.client, call_division(house.clerk, terms: terms_json(:simple, certificates: 1)))
    house.divide(division, 1, 0, 0)
    move_clock(8m)
    (certified, changed) = race(
      lead,
      () => certify(house.tess.client, division, 1, 0, 0),
      () => if is_struck {
        strike(tom, division, house.ann.id)
      } else {
        record(tom, division, house.cy.id, :no)
      },
    )

    expect changed.status() == 204 and house.certifiers(division).is_empty()
    if certified.status() != 204 { expect is_refused(certified, 409, "count_differs") }
  })
}

test "a certificate that races the publication is either in the result or refused" {
  lead = each_lead()
  with_server(() => {
    house = convene()
    division = call_division(house.clerk, terms: terms_json(:two_thirds))
    move_clock(8m)
    (certified, first_download) = race(
      lead,
      () => certify(house.tess.client, division, 0, 0, 0),
      () => {
        expect try_publish(house.clerk, division).status() == 201
        anonymous().get("{division}/result")
      },
    )

    expect anonymous().get("{division}/result").body == first_download.body
    if first_download.int_at("certified_by.size") == 1 {
      expect certified.status() == 204
    } else {
      expect is_refused(certified, 409, "published")
    }
  })
}

test "a vote that races a close in the past either stops it or is refused" {
  lead = each_lead()
  with_server(() => {
    house = convene()
    division = call_division(house.clerk)
    move_clock(2m)
    (voted, moved) = race(
      lead,
      () => vote(house.ann.client, division, :aye),
      () => move_close(house.clerk, division, 60),
    )

    if voted.status() == 200 {
      expect is_refused(moved, 409, "voted_later")
    } else {
      expect is_refused(voted, 409, "window_closed") and moved.status() == 200
    }
  })
}

test "a longer window that races the close and the publication either stops them or is refused" {
  lead = each_lead()
  with_server(() => {
    second = seated([("second", :clerk)])[0].client
    first = signed_in("clerk")
    division = call_division(first)
    (moved, published) = race(
      lead,
      () => move_close(second, division, 3_600),
      () => {
        move_clock(8m)
        try_publish(first, division)
      },
    )

    window = window_of(anonymous().get(division))
    if moved.status() == 200 {
      expect is_refused(published, 409, "window_open") and window == 1h
    } else {
      expect is_refused(moved, 409, "window_closed") or is_refused(moved, 409, "published")
      expect published.status() == 201 and window == 8m
    }
  })
}

test "when two clerks give a window the same length at once, one change is logged" {
  lead = each_lead()
  with_server(() => {
    (first, second) = (signed_in("clerk"), seated([("second", :clerk)])[0].client)
    (division, since) = (call_division(first), checkpoint())
    windows = race(
      lead,
      () => window_of(move_close(first, division, 600)),
      () => window_of(move_close(second, division, 600)),
    )

    expect windows == (10m, 10m)
    expect since.log_lines().count(line => line.contains("moved the close")) == 1
  })
}
