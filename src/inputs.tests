import keys
import server/scenarios { Reply, TestClient, anonymous, served_routes }
import server/test_db
import ./scenes { admin, installed_building, test_keys, with_sample_ids, with_server }

with scenarios
with Keys, keys.KeyChecks = test_keys()

test "a parameter or a body that the route doesn't take is refused, and saves nothing" {
  with_server(() => {
    crew = installed_building()
    aino = crew.engineer
    draft = aino.get("/buildings/1/draft").body

    for_one_car = "/buildings/1/floors/4?car=1"
    for (refused, name) in [
      (aino.delete(for_one_car), "car"),
      (aino.post("/buildings/1/copies?revision=1", `{"name":"B"}`), "revision"),
      (aino.get("/buildings/1/tables?cra=1"), "cra"),
      (aino.get("/buildings/1/work?since=1"), "since"),
    ] {
      expect refused.status() == 400 and refused.text_at("field") == name
      expect refused.text_at("error").contains(name)
    }

    expect aino.call("DELETE", "/buildings/1/floors/4", `{"car": 1}`).status() == 400
    expect aino.put("/buildings/1/cars/1/landings/1/rear", `{"button": 9}`).status() == 400
    expect anonymous().delete(for_one_car).status() == 401
    expect crew.installer.delete(for_one_car).status() == 403

    expect aino.get("/buildings/1/draft").body == draft
    expect aino.get("/buildings").int_at("items.size") == 1
  })
}

test "a route's own parameters are taken, even if they're empty, and so is an empty object" {
  with_server(() => {
    aino = installed_building().engineer
    for path in [
      "/buildings?limit=1",
      "/work?after=&limit=5",
      "/buildings/1/tables?car=",
      "/buildings/1/tables?",
      "/buildings/1/tables?c%61r=1&",
      "/buildings/1/installations?car=1&limit=1",
      "/healthz?x=1",
    ] {
      expect aino.get(path).status() == 200
    }

    door = "/buildings/1/cars/2/landings/1/rear"
    for body in [`{}`, " \{ }\n", ""] {
      expect aino.put(door, body).status() == 200
      expect aino.delete(door).status() == 200
    }
  })
}

// ## Every route, including any that's added later

// These are the parameters that README.md gives.
fn parameters_of(route: Str) -> List<Text> {
  match route {
    "GET /accounts" | "GET /buildings" | "GET /work" | "GET /buildings/:building/revisions" => [
      "after", "limit",
    ]
    "GET /buildings/:building/installations" => ["after", "limit", "car"]
    "GET /buildings/:building/work" => ["car"]
    else => if route.ends_with("/tables") { ["car", "since"] } else { [] }
  }
}

// Runs `try_route` on each route, as a caller whom it admits, and expects nothing to be saved.
fn for_every_route(try_route: fn(TestClient, Str, Str)) {
  with_server(() => {
    crew = installed_building()
    before = test_db.read_rows()
    for (method, pattern) in served_routes() {
      if pattern == "/healthz" { continue }
      admitted = [crew.engineer, crew.reviewer, crew.installer, admin()].first_where(caller => {
        caller.call(method, "{with_sample_ids(pattern)}?stray", "stray").status() != 403
      }) else panic("nobody may call it")

      try_route(admitted, method, pattern)
    }

    expect test_db.read_rows() == before
  })
}

test "every route refuses each parameter but its own, by name" {
  set_time_limit(2m)
  for_every_route((caller, method, pattern) => {
    (path, own) = (with_sample_ids(pattern), parameters_of("{method} {pattern}"))
    allowed = own.map(name => if name == "limit" { "limit=1" } else { "{name}=" }).join("&")
    if method == "GET" { expect caller.get("{path}?{allowed}").status() == 200 }

    for name in ["after", "limit", "car", "since", "building", "name", "Car", "car_"] {
      if own.has(name) { continue }
      for query in ["{name}=1", "{name}=&{allowed}", "{allowed}&{name}"] {
        refused = caller.call(method, "{path}?{query}", "")
        expect refused.status() == 400 and refused.text_at("field") == name
      }
    }

    for nameless in ["=1", "%ff=1", "%zz"] {
      expect caller.call(method, "{path}?{nameless}", "").status() == 400
    }
  })
}

test "every route refuses a body that it has no use for" {
  set_time_limit(2m)
  for_every_route((caller, method, pattern) => {
    for body in [`{"stray":1}`, `{"stray":null}`, `{}{}`, "[]", "null", "0", `""`, " ", "car=1"] {
      expect caller.call(method, with_sample_ids(pattern), body).status() == 400
    }
  })
}
