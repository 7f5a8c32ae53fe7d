import keys { FakeKeys }
import server/scenarios { anonymous }
import ./scenes { call_division, joined, signed_in, with_server }

with scenarios, Keys, KeyChecks = FakeKeys.with_keys([("DATABASE_URL", "".bytes)])

// `status` is what those roles get, for a request with no body.
data Route { method: Text, path: Text, roles: List<Role>, status: Int }

const private_routes: List<Route> = [
  Route { method: "POST", path: "/people", roles: [:clerk], status: 400 },
  Route { method: "GET", path: "/people", roles: [:clerk], status: 200 },
  Route { method: "PATCH", path: "/people/2", roles: [:clerk], status: 400 },
  Route { method: "GET", path: "/members", roles: [:teller, :clerk], status: 200 },
  Route { method: "POST", path: "/divisions", roles: [:clerk], status: 400 },
  Route { method: "PUT", path: "/divisions/1/vote", roles: [:member], status: 400 },
  Route { method: "GET", path: "/divisions/1/vote", roles: [:member], status: 200 },
  Route { method: "GET", path: "/divisions/1/remote-votes", roles: [:clerk], status: 200 },
  Route { method: "PUT", path: "/divisions/1/lobby-votes/2", roles: [:teller], status: 400 },
  Route { method: "DELETE", path: "/divisions/1/lobby-votes/2", roles: [:teller], status: 404 },
  Route { method: "GET", path: "/divisions/1/lobby-votes", roles: [:teller, :clerk], status: 200 },
  Route { method: "POST", path: "/divisions/1/result", roles: [:clerk], status: 409 },
]

test "each route that isn't public admits its own roles, and nobody else" {
  with_server(() => {
    clerk = signed_in("clerk")
    callers = Role.all.map(role => (role, joined(clerk, "a-{role.name}", role).client))
    _ = call_division(clerk)
    for route in private_routes {
      expect anonymous().call(route.method, route.path, "").status() == 401
      for (role, caller) in callers {
        status = caller.call(route.method, route.path, "").status()
        expect status == if route.roles.has(role) { route.status } else { 403 }
      }
    }
  })
}
