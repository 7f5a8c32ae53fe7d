import keys { FakeKeys }
import tasks
import server/scenarios { anonymous, move_clock, served_routes, wait }
import server/two_worlds
import ./scenes {
  ask_for_code, call_division, certify, convene, email_of, is_refused, joined, record, run_sql,
  run_sql_slowly, seated, signed_in, terms_json, try_enrol, try_join, try_login, try_readdress,
  vote, with_server,
}

with scenarios, Keys, KeyChecks = FakeKeys.with_keys([("DATABASE_URL", "".bytes)])

// `status` is what those roles get, for a request with no body. `body` is one that the route takes.
data Route { method: Text, pattern: Text, roles: List<Role>, status: Int, body: Text = "" }

const private_routes: List<Route> = [
  Route {
    method: "POST",
    pattern: "/people",
    roles: [:clerk],
    status: 400,
    body: `{"name":"Eve","email":"eve@chamber.example","role":"clerk"}`,
  },
  Route { method: "GET", pattern: "/people", roles: [:clerk], status: 200 },
  Route {
    method: "PATCH",
    pattern: "/people/:id",
    roles: [:clerk],
    status: 400,
    body: `{"role":"clerk"}`,
  },
  Route { method: "GET", pattern: "/members", roles: [:teller, :clerk], status: 200 },
  Route {
    method: "POST",
    pattern: "/divisions",
    roles: [:clerk],
    status: 400,
    body: `{"question":"Q","window_seconds":60}`,
  },
  Route {
    method: "PATCH",
    pattern: "/divisions/:id",
    roles: [:clerk],
    status: 400,
    body: `{"window_seconds":600}`,
  },
  Route {
    method: "PUT",
    pattern: "/divisions/:id/vote",
    roles: [:member],
    status: 400,
    body: `{"side":"aye"}`,
  },
  Route { method: "GET", pattern: "/divisions/:id/vote", roles: [:member], status: 200 },
  Route { method: "GET", pattern: "/divisions/:id/remote-votes", roles: [:clerk], status: 200 },
  Route {
    method: "PUT",
    pattern: "/divisions/:id/lobby-votes/:member_id",
    roles: [:teller],
    status: 400,
    body: `{"side":"aye"}`,
  },
  Route {
    method: "DELETE",
    pattern: "/divisions/:id/lobby-votes/:member_id",
    roles: [:teller],
    status: 404,
  },
  Route {
    method: "GET",
    pattern: "/divisions/:id/lobby-votes",
    roles: [:teller, :clerk],
    status: 200,
  },
  Route {
    method: "PUT",
    pattern: "/divisions/:id/certificate",
    roles: [:teller],
    status: 400,
    body: `{"ayes":0,"noes":0,"abstentions":0}`,
  },
  Route { method: "GET", pattern: "/divisions/:id/count", roles: [:clerk], status: 409 },
  Route { method: "POST", pattern: "/divisions/:id/result", roles: [:clerk], status: 409 },
]

test "each route that isn't public admits its own roles, and nobody else" {
  with_server(() => {
    clerk = signed_in("clerk")
    callers = Role.all.map(role => (role, joined(clerk, "a-{role.name}", role).client))
    _ = call_division(clerk)
    for route in private_routes {
      path = route.pattern.replace(":id", "1").replace(":member_id", "2")
      expect anonymous().call(route.method, path, "").status() == 401
      for (role, caller) in callers {
        status = caller.call(route.method, path, "").status()
        expect status == if route.roles.has(role) { route.status } else { 403 }
        if not route.roles.has(role) {
          expect caller.call(route.method, path, "x".repeat(140_000)).status() == 403
        }
      }
    }
  })
}

test "a clerk's body that's too large is refused" {
  with_server(() => {
    (clerk, body) = (signed_in("clerk"), " ".repeat(140_000))
    for path in ["/people", "/divisions"] {
      expect clerk.post(path, body).status() == 413
      expect clerk.patch("{path}/1", body).status() == 413
    }
  })
}

// The request is admitted by the entry as it was, since the loss has yet to be committed.
test "no route makes a change for a caller who is losing the right to it" {
  route = each(private_routes.filter(route => route.method != "GET"))
  (role, stays_active) = (each(route.roles), each(false, true))
  with_server(() => {
    caller = seated([("ann", :member), ("caller", role)])[1]
    _ = call_division(signed_in("clerk"))
    path = route.pattern.replace(":id", "1").replace(":member_id", "2")
    next_role = each(Role.all.filter(other => (other != role) == stays_active))
    _ = tasks.all(
      () => run_sql_slowly(
        "update person set role = {next_role}, is_active = {stays_active} where id = {caller.id}"
      ),
      () => {
        wait(1s)
        reply = caller.client.call(route.method, path, route.body)
        expect is_refused(reply, 403, if stays_active { "wrong_role" } else { "not_on_roll" })
      },
    )
  })
}

// The entry has the same id and role throughout, and is confirmed both before and after.
test "no route makes a change for a caller whose entry is passing to another account" {
  route = each(private_routes.filter(route => route.method != "GET"))
  role = each(route.roles)
  with_server(() => {
    caller = seated([("ann", :member), ("caller", role)])[1]
    _ = call_division(signed_in("clerk"))
    path = route.pattern.replace(":id", "1").replace(":member_id", "2")
    run_sql("insert into st_member (id, name, login_name, stamp) values ('heir', 'h', 'h', '')")
    _ = tasks.all(
      () => run_sql_slowly("update person set account_id = 'heir' where id = {caller.id}"),
      () => {
        wait(1s)
        expect is_refused(caller.client.call(route.method, path, route.body), 403, "not_on_roll")
      },
    )
  })
}

test "no route serves a sign-in whose address has been changed" {
  role = each(Role.all)
  with_server(() => {
    (caller, clerk) = (seated([("ann", :member), ("caller", role)])[1], signed_in("clerk"))
    _ = call_division(clerk)
    expect try_readdress(clerk, caller.id, email_of("heir")).status() == 200
    for route in private_routes {
      path = route.pattern.replace(":id", "1").replace(":member_id", "2")
      expect caller.client.call(route.method, path, route.body).status() == 401
    }
  })
}

// The routes that need no role. /logout needs only a session.
const open_routes: List<Text> = [
  "POST /join/code",
  "POST /join",
  "POST /login",
  "POST /logout",
  "POST /password/code",
  "POST /password",
  "GET /divisions",
  "GET /divisions/:id",
  "GET /divisions/:id/result",
  "GET /divisions/:id/result.csv",
  "GET /healthz",
]

test "a new route has to be listed here, as open or with its roles" {
  with_server(() => {
    private = private_routes.map(route => "{route.method} {route.pattern}")
    served = served_routes().map(((method, pattern)) => "{method} {pattern}")
    expect served.sorted() == (open_routes + private).sorted()
  })
}

test "until it's published, only a member and the clerks can tell that they voted remotely" {
  set_time_limit(5m)
  two_worlds.run(with_server, worlds => {
    house = convene()
    division = call_division(house.clerk)
    (ann, bea) = (house.ann.client, house.bea.client)
    with_terms = call_division(house.clerk, terms: terms_json(:simple, quorum: 1, certificates: 1))
    _ = worlds.secretly(owner: ann, outsiders: [bea, house.tess.client, anonymous()], () => {
      _ = vote(ann, with_terms, :aye)
      vote(ann, division, :aye)
    })

    // A teller's figures would be right in just one world if they took in the remote votes.
    move_clock(8m)
    for ayes in [1, 0] { _ = certify(house.tess.client, with_terms, ayes, 0, 0) }
    move_clock(-8m)
  })
}

test "until it's published, other members and strangers can't tell that a member was recorded" {
  set_time_limit(5m)
  two_worlds.run(with_server, worlds => {
    house = convene()
    division = call_division(house.clerk)
    (ann, bea) = (house.ann, house.bea.client)
    _ = worlds.secretly(
      owner: ann.client,
      outsiders: [bea, anonymous()],
      () => record(house.tess.client, division, ann.id, :no),
    )
  })
}

test "a stranger can't tell whether an address is on the roll" {
  set_time_limit(5m)
  two_worlds.run(with_server, worlds => {
    clerk = signed_in("clerk")
    email = email_of("ann")
    _ = worlds.secretly(
      owner: clerk,
      outsiders: [anonymous()],
      () => try_enrol(clerk, "ann", email, :member),
    )
    for path in ["/join/code", "/password/code"] { _ = ask_for_code(email, path) }
    _ = try_login(email, "a guess at it")
    _ = try_join(email, "k7qm-2x9d-ht4b", "a guess at it")
  })
}
