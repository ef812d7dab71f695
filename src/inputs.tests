import keys
import server/scenarios { Reply, TestClient, anonymous, close, served_routes, write }
import server/test_db
import ./access { Role }
import ./scenes {
  admin, hire, installed_building, send_report, submit_draft, test_keys, with_sample_ids,
  with_server,
}

with scenarios
with Keys, keys.KeyChecks = test_keys()

test "a parameter or a body that the route doesn't take is refused, and saves nothing" {
  with_server(() => {
    crew = installed_building()
    aino = crew.engineer
    draft = aino.get("/buildings/1/draft").body

    for_one_car = "/buildings/1/floors/4?car=1"
    for (refused, name) in [
      (aino.delete(for_one_car), "car"),
      (aino.post("/buildings/1/copies?revision=1", `{"name":"B"}`), "revision"),
      (aino.get("/buildings/1/tables?cra=1"), "cra"),
      (aino.get("/buildings/1/work?since=1"), "since"),
    ] {
      expect refused.status() == 400 and refused.text_at("field") == name
      expect refused.text_at("error").contains(name)
    }

    expect aino.call("DELETE", "/buildings/1/floors/4", `{"car": 1}`).status() == 400
    expect aino.put("/buildings/1/cars/1/landings/1/rear", `{"button": 9}`).status() == 400
    expect anonymous().delete(for_one_car).status() == 401
    expect crew.installer.delete(for_one_car).status() == 403

    expect aino.get("/buildings/1/draft").body == draft
    expect aino.get("/buildings").int_at("items.size") == 1
  })
}

test "a route's own parameters are taken, even if they're empty, and so is an empty object" {
  with_server(() => {
    aino = installed_building().engineer
    for path in [
      "/buildings?limit=1",
      "/work?after=&limit=5",
      "/buildings/1/tables?car=",
      "/buildings/1/tables?",
      "/buildings/1/tables?c%61r=1&",
      "/buildings/1/installations?car=1&limit=1",
      "/healthz?x=1",
    ] {
      expect aino.get(path).status() == 200
    }

    door = "/buildings/1/cars/2/landings/1/rear"
    for body in [`{}`, " \{ }\n", ""] {
      expect aino.put(door, body).status() == 200
      expect aino.delete(door).status() == 200
    }
  })
}

test "a stray parameter is refused first, then a body, an id in the path and a parameter's value" {
  with_server(() => {
    aino = installed_building().engineer
    for route in ["tables", "draft/tables", "revisions/1/tables", "work", "installations"] {
      bad_id = "/buildings/x/{route}?car=x"
      expect aino.call("GET", "{bad_id}&stray", "[]").text_at("field") == "stray"
      expect aino.call("GET", bad_id, "[]").text_at("error") == "This route takes no body."
      expect aino.get(bad_id).status() == 404

      // A value is judged before the building is looked for.
      expect aino.get("/buildings/9/{route}?car=x").text_at("field") == "car"
    }

    for route in ["revisions", "installations"] {
      expect aino.get("/buildings/x/{route}?limit=0").status() == 404
      expect aino.get("/buildings/9/{route}?limit=0").text_at("field") == "limit"
    }

    for paging in ["limit=0", "after=%ff"] {
      expect aino.get("/buildings/1/installations?{paging}&car=x").text_at("field") == "car"
    }
  })
}

// ## Bodies that are too large

// This is the limit that README.md gives.
const largest_body = 1_048_576

fn too_large(body: Str) -> Text { body.pad_end(largest_body + 1) }

fn is_too_large(reply: Reply) -> Bool {
  reply.status() == 413 and reply.body == `{"error":"the request is too large"}`
}

// An announced body is never sent: the caller only gives its size, and waits for 100 Continue.
type Sending = whole | in_chunks | announced

fn send_body(caller: TestClient, method: Str, path: Str, body: Str, sending: Sending) -> Reply {
  request = match sending {
    :whole => return caller.call(method, path, body)
    :in_chunks => head_of(caller, method, path, chunked) + chunks_of(body)
    :announced =>
      head_of(caller, method, path, "content-length: {body.size}\r\nexpect: 100-continue")
  }

  replies = write("raw", request, 5s)
  close("raw")
  expect replies.size == 1
  replies[0]
}

const chunked: Str = "transfer-encoding: chunked"

fn head_of(caller: TestClient, method: Str, path: Str, framing: Str) -> Text {
  var head = "{method} {path} HTTP/1.1\r\nhost: 127.0.0.1\r\ncontent-type: application/json\r\n"
  for (name, value) in caller.headers { head.add("{name}: {value}\r\n") }
  "{head}{framing}\r\n\r\n"
}

fn chunks_of(body: Str) -> Text {
  var sent = ""
  for chunk in body.bytes.chunks(60_000) {
    sent.add("{chunk.size.hex(1)}\r\n{chunk.utf8_lossy()}\r\n")
  }

  sent + "0\r\n\r\n"
}

test "a write that's too large gets 413, and saves nothing" {
  with_server(() => {
    crew = installed_building()
    aino = crew.engineer
    expect submit_draft(aino) == 2

    floor = `{"label": "4", "height_mm": 12000}`
    expect is_too_large(aino.post("/buildings/1/floors", too_large(floor)))
    expect aino.get("/buildings/1/draft").int_at("floors.size") == 4
    added = aino.post("/buildings/1/floors", floor.pad_end(largest_body))
    expect added.status() == 201 and added.int_at("id") == 5

    before = test_db.read_rows()
    for refused in [
      admin().post("/accounts", too_large(`{"name": "Eero", "role": "engineer"}`)),
      admin().call("DELETE", "/accounts/2/token", too_large(`{}`)),
      crew.reviewer.post("/buildings/1/revisions/2/review", too_large(`{"verdict": "approve"}`)),
      send_report(crew.installer, too_large(`{"revision": 1, "cars": [{"car": 1, "from": 1}]}`)),
      aino.call("DELETE", "/buildings/1/floors/5", too_large(`{}`)),
      send_body(aino, "PATCH", "/buildings/1", too_large(`{"name": "B"}`), :in_chunks),
      send_body(aino, "PATCH", "/buildings/1", too_large(`{"name": "B"}`), :announced),
    ] {
      expect is_too_large(refused)
    }

    expect test_db.read_rows() == before

    keyed = aino.with_header("idempotency-key", "twin")
    expect is_too_large(keyed.post("/buildings/1/copies", too_large(`{"name": "B"}`)))
    twin = keyed.post("/buildings/1/copies", `{"name": "B"}`)
    expect twin.status() == 201 and twin.int_at("id") == 2
    again = keyed.post("/buildings/1/copies", `{"name": "B"}`)
    expect again.status() == 201 and again.body == twin.body
    expect aino.get("/buildings").int_at("items.size") == 2

    expect anonymous().post("/buildings/1/floors", too_large(floor)).status() == 401
    expect crew.installer.post("/buildings/1/floors", too_large(floor)).status() == 403
    expect admin().delete("/accounts/2/token").status() == 204
    expect aino.post("/buildings/1/floors", too_large(floor)).status() == 401
  })
}

// ## Every route, including any that's added later

// These are the parameters that README.md gives.
fn parameters_of(route: Str) -> List<Text> {
  match route {
    "GET /accounts" | "GET /buildings" | "GET /work" | "GET /buildings/:building/revisions" => [
      "after", "limit",
    ]
    "GET /buildings/:building/installations" => ["after", "limit", "car"]
    "GET /buildings/:building/work" => ["car"]
    else => if route.ends_with("/tables") { ["car", "since"] } else { [] }
  }
}

// Runs `try_route` on each route, as a caller whom it admits, and expects nothing to be saved.
fn for_every_route(try_route: fn(TestClient, Str, Str)) {
  with_server(() => {
    crew = installed_building()
    before = test_db.read_rows()
    for (method, pattern) in served_routes() {
      if pattern == "/healthz" { continue }
      admitted = [crew.engineer, crew.reviewer, crew.installer, admin()].first_where(caller => {
        caller.call(method, "{with_sample_ids(pattern)}?stray", "stray").status() != 403
      }) else panic("nobody may call it")

      try_route(admitted, method, pattern)
    }

    expect test_db.read_rows() == before
  })
}

test "every route refuses each parameter but its own, by name" {
  set_time_limit(2m)
  for_every_route((caller, method, pattern) => {
    (path, own) = (with_sample_ids(pattern), parameters_of("{method} {pattern}"))
    allowed = own.map(name => if name == "limit" { "limit=1" } else { "{name}=" }).join("&")
    if method == "GET" { expect caller.get("{path}?{allowed}").status() == 200 }

    for name in ["after", "limit", "car", "since", "building", "name", "Car", "car_"] {
      if own.has(name) { continue }
      for query in ["{name}=1", "{name}=&{allowed}", "{allowed}&{name}"] {
        refused = caller.call(method, "{path}?{query}", "")
        expect refused.status() == 400 and refused.text_at("field") == name
      }
    }

    for nameless in ["=1", "%ff=1", "%zz"] {
      expect caller.call(method, "{path}?{nameless}", "").status() == 400
    }
  })
}

// The generated requests in access.tests can't see what a `Query` holds, so this tries its values.
test "no value of a route's own parameter makes it fail, and one of the wrong type is refused" {
  set_time_limit(2m)
  extremes: List<Text> = ["{Int.min_value()}", "{Int.max_value()}"]
  numbers: List<Text> = extremes + ["", "-1", "0", "1", "2", "100", "101", "2147483648"]
  others = ["9223372036854775808", "1.5", "x", "null", "%20", "%00", "%ff", "%27", "%F0%90%8D%88"]
  for_every_route((caller, method, pattern) => {
    path = with_sample_ids(pattern)
    for name in parameters_of("{method} {pattern}") {
      for value in numbers {
        expect caller.get("{path}?{name}={value}").status() is 200 | 400 | 404
      }

      for value in others { expect caller.get("{path}?{name}={value}").status() == 400 }
      expect caller.get("{path}?{name}=1&{name}=1").status() == 400
    }
  })
}

test "every route refuses a body that it has no use for" {
  set_time_limit(2m)
  for_every_route((caller, method, pattern) => {
    for body in [`{"stray":1}`, `{"stray":null}`, `{}{}`, "[]", "null", "0", `""`, " ", "car=1"] {
      expect caller.call(method, with_sample_ids(pattern), body).status() == 400
    }
  })
}

test "every route reads a body up to the limit, and refuses a larger one however it's sent" {
  set_time_limit(2m)
  for_every_route((caller, method, pattern) => {
    (path, stray) = (with_sample_ids(pattern), `{"stray":1}`)
    keyed = caller.with_header("idempotency-key", "first")
    for sending in Sending.all {
      expect is_too_large(send_body(keyed, method, path, too_large(stray), sending))
    }

    if_small = caller.call(method, path, stray)
    for sending in [Sending.whole, Sending.in_chunks] {
      at_limit = send_body(caller, method, path, stray.pad_end(largest_body), sending)
      expect at_limit.status() == 400 and at_limit.body == if_small.body
    }
  })
}

test "every route refuses a caller ahead of a body that's too large" {
  set_time_limit(2m)
  with_server(() => {
    revoked = hire("Eero", "engineer")
    expect admin().delete("/accounts/2/token").status() == 204
    callers = [anonymous(), revoked, admin()] + Role.all.map(role => hire(role.name, role.name))
    body = too_large(`{}`)
    for (method, pattern) in served_routes() {
      if pattern == "/healthz" { continue }
      path = "{with_sample_ids(pattern)}?stray"
      for caller in callers {
        if_small = caller.call(method, path, `{}`)
        refused = send_body(caller, method, path, body, :announced)
        if if_small.status() is 401 | 403 {
          expect refused.status() == if_small.status() and refused.body == if_small.body
        } else {
          expect is_too_large(refused)
        }
      }
    }
  })
}

test "a token that ends while too large a body is arriving gets 401" {
  with_server(() => {
    aino = hire("Aino", "engineer")
    expect write("raw", head_of(aino, "POST", "/buildings", chunked) + "1\r\n \r\n", 1s)[0].end
      is :gave_up
    expect admin().call(each("DELETE", "POST"), "/accounts/2/token", "").status() is 201 | 204
    expect write("raw", chunks_of(too_large(`{}`)), 5s)[0].status() == 401
  })
}
