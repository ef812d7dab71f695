import keys
import tasks
import server/access_test { Customer }
import server/request_search
import server/scenarios { Reply, TestClient, anonymous, served_routes, wait }
import server/test_db
import server/two_worlds
import ./model/samples { rear }
import ./scenes {
  admin, building_with_a_car, car_a, car_serving, enter_car, give_verdict, hire, mezzanine,
  open_connections, roof, send_report, submit_draft, test_keys, with_sample_ids, with_server,
}

with scenarios
with Keys, keys.KeyChecks = test_keys()

const for_everyone: List<Text> = [
  "GET /buildings",
  "GET /buildings/:building/tables",
  "GET /buildings/:building/installations",
  "GET /buildings/:building/work",
  "GET /work",
]

const for_reviewers: List<Text> = ["POST /buildings/:building/revisions/:number/review"]
const for_installers: List<Text> = ["POST /buildings/:building/installations"]

const for_planners: List<Text> = [
  "GET /buildings/:building/draft",
  "GET /buildings/:building/draft/tables",
  "GET /buildings/:building/revisions",
  "GET /buildings/:building/revisions/:number/plan",
  "GET /buildings/:building/revisions/:number/tables",
]

const for_engineers: List<Text> = [
  "POST /buildings",
  "PATCH /buildings/:building",
  "POST /buildings/:building/copies",
  "POST /buildings/:building/revisions",
  "POST /buildings/:building/floors",
  "PATCH /buildings/:building/floors",
  "DELETE /buildings/:building/floors/:floor",
  "POST /buildings/:building/cars",
  "PATCH /buildings/:building/cars/:car",
  "DELETE /buildings/:building/cars/:car",
  "PUT /buildings/:building/cars/:car/landings/:floor/:side",
  "DELETE /buildings/:building/cars/:car/landings/:floor/:side",
  "PUT /buildings/:building/cars/:car/buttons/:number",
  "DELETE /buildings/:building/cars/:car/buttons/:number",
]

fn status_of(client: TestClient, route: Str) -> Int {
  request = with_sample_ids(route)
  match request.cut(' ') {
    ("GET", some(path)) => client.get(path).status()
    ("POST", some(path)) => client.post(path, `{}`).status()
    ("PUT", some(path)) => client.put(path, `{}`).status()
    ("PATCH", some(path)) => client.patch(path, `{}`).status()
    ("DELETE", some(path)) => client.delete(path).status()
    else => panic("not a route")
  }
}

test "each route admits its own roles, and no others" {
  with_server(() => {
    routes = for_everyone + for_installers + for_reviewers + for_planners + for_engineers
    for route in routes { expect status_of(anonymous(), route) == 401 }
    for role in Role.all {
      client = hire(role.name, role.name)
      expect routes.filter(route => status_of(client, route) != 403) == match role {
        :admin => for_everyone
        :installer => for_everyone + for_installers
        :reviewer => for_everyone + for_reviewers + for_planners
        :engineer => for_everyone + for_planners + for_engineers
      }
    }
  })
}

// Leaves a rejected revision, a superseded one, a pending one and a later draft in building 1, and
// a pending revision in building 2.
fn do_unapproved_work(engineer: TestClient, reviewer: TestClient) -> Reply {
  expect engineer.post("/buildings/1/floors", mezzanine).status() == 201
  expect enter_car(engineer, car_a.named("B")).status() == 201
  expect give_verdict(reviewer, submit_draft(engineer), "reject").status() == 200
  for _ in 0..2 { _ = submit_draft(engineer) }
  expect engineer.delete("/buildings/1/floors/1").status() == 200
  engineer.post("/buildings/2/revisions", `{}`)
}

// Each write would take a world of its own, and other tests show that these refuse an installer.
const refused_writes: List<Text> = for_engineers
  + for_reviewers
  + ["POST /accounts", "POST /accounts/:id/token", "DELETE /accounts/:id/token"]

test "no reply to an installer depends on work that isn't approved" {
  set_time_limit(5m)
  two_worlds.run(with_server, worlds => {
    aino = building_with_a_car()
    (riitta, ilkka) = (hire("Riitta", "reviewer"), hire("Ilkka", "installer"))
    expect aino.post("/buildings/1/copies", `{"name":"Never approved"}`).status() == 201
    for _ in 0..2 { _ = give_verdict(riitta, submit_draft(aino), "approve") }

    _ = worlds.secretly(owner: aino, outsiders: [ilkka], () => do_unapproved_work(aino, riitta))
    expect send_report(ilkka, `{"revision":1,"cars":[{"car":1}]}`).status() == 201
    for revision in 2..=6 {
      expect send_report(ilkka, `{"cars":[{"car":2}],"revision":` + "{revision}}").status() == 404
    }

    worlds.also_get(List.filled_by(6, since => "/buildings/1/tables?since={since}"))
    worlds.also_get(["/buildings/1/tables?car=2", "/buildings/2/tables"])
    worlds.also_get(["/buildings/1/work?car=2", "/buildings/2/work"])
  }, except: refused_writes)
}

// ## Tokens that end while a request is under way

// DELETE revokes the token, and POST replaces it.
fn end_token(method: Str, account: Int) {
  expect admin().call(method, "/accounts/{account}/token", "").status() is 201 | 204
}

test "no route writes for a token that ended while its request was arriving" {
  set_time_limit(2m)
  with_server(() => {
    ending = each("DELETE", "POST")
    writes = served_routes().filter(((method, _)) => method != "GET")
    expect writes.size > for_engineers.size

    for at, (method, pattern) in writes {
      role = role_for("{method} {pattern}")
      slow = hire("{role}", role.name).with_slow_body(1s)
      (reply, _) = tasks.all(
        () => slow.call(method, with_sample_ids(pattern), `{}`),
        () => {
          wait(100ms)
          end_token(ending, account: at + 2)
        },
      )

      expect reply.status() == 401
    }
  })
}

fn role_for(write: Str) -> Role {
  if for_engineers.has(write) { return :engineer }
  if for_installers.has(write) { return :installer }
  if for_reviewers.has(write) { :reviewer } else { :admin }
}

test "edits that are waiting their turn aren't saved after the admin is told that the token ended" {
  with_server(() => {
    (aino, riitta) = (building_with_a_car(), hire("Riitta", "reviewer"))
    ending = each("DELETE", "POST")
    open_connections()
    (statuses, when_told) = tasks.all(
      () => tasks.map_index(12, n => {
        floor = json.object().put("label", "M{n}").put("height_mm", n + 1).finish()
        aino.post("/buildings/1/floors", floor).status()
      }),
      () => {
        while count_floors(riitta) == 3 {}
        end_token(ending, account: 2)
        count_floors(riitta)
      },
    )

    expect count_floors(riitta) == when_told
    expect statuses.count(status => status == 201) == when_told - 3
    expect statuses.all(status => status is 201 | 401)
  })
}

fn count_floors(planner: TestClient) -> Int {
  planner.get("/buildings/1/draft").int_at("floors.size")
}

// ## Every route, including any that's added later

// The tests below make up their own requests, and copy these where that's hard.
fn record_building(engineer: TestClient, path: Str) {
  for at, label in ["K", "1", "2", "3"] {
    floor = json.object().put("label", label).put("height_mm", at * 6000).finish()
    expect engineer.post("{path}/floors", floor).status() == 201
  }

  labels = `[{"id":2,"label":"Aula"},{"id":3,"label":"1"}]`
  top_rear = `{"floor":3,"side":"rear"}`
  var goods = car_serving([rear(1), rear(2), rear(3)], emergency_return: rear(2)).named("Goods")
  goods.landings.push(rear(3))  // A door may be listed twice.
  goods.parking_floor = 3
  tower = `{"name":"Twin","remove_floors":[1,4],"update_floors":`
    + labels
    + `,"insert_floors":[`
    + mezzanine
    + ",{roof},"
    + `{"label":"P","height_mm":-6000}]}`
  expect engineer.patch("{path}/floors", `{"floors":` + labels + `}`).status() == 200
  expect engineer.post("{path}/cars", car_a.body()).status() == 201
  expect engineer.post("{path}/cars", goods.body()).status() == 201
  expect engineer.put("{path}/cars/1/buttons/4", top_rear).status() == 200
  expect engineer.delete("{path}/cars/2/buttons/1").status() == 200
  expect engineer.patch("{path}/cars/1", `{"emergency_return":` + top_rear + `}`).status() == 200
  for side in ["front", "rear"] {
    expect engineer.put("{path}/cars/2/landings/1/{side}", "").status() == 200
    expect engineer.delete("{path}/cars/2/landings/1/{side}").status() == 200
  }

  expect engineer.post("{path}/copies", tower).status() == 201
}

// Made-up requests can't see what a `Query` holds, so this gives them an example of each parameter.
fn record_queries(engineer: TestClient, path: Str) {
  for tables in ["tables", "draft/tables", "revisions/3/tables"] {
    expect engineer.get("{path}/{tables}?car=1&since=1").status() == 200
  }

  expect engineer.get("{path}/work?car=1").status() == 200
  for (caller, first_page) in [
    (admin(), "/accounts?limit=1"),
    (engineer, "/buildings?limit=1"),
    (engineer, "{path}/revisions?limit=1"),
    (engineer, "{path}/installations?car=1&limit=1"),
  ] {
    expect caller.get("{first_page}&after={caller.get(first_page).text_at("next")}").status() == 200
  }
}

fn set_up_team(name: Str) -> Customer {
  engineer = hire("{name} engineer", "engineer")
  reviewer = hire("{name} reviewer", "reviewer")
  installer = hire("{name} installer", "installer")
  id = engineer.post("/buildings", json.object().put("name", name).finish()).int_at("id")
  path = "/buildings/{id}"
  record_building(engineer, path)
  for number in 1..=2 {
    expect engineer.post("{path}/revisions", `{}`).status() == 201
    expect reviewer.post("{path}/revisions/{number}/review", `{"verdict":"approve"}`).status()
      == 200
  }

  expect engineer.post("{path}/revisions", `{"note":"Not approved yet"}`).status() == 201
  expect installer.get("{path}/tables?since=1").status() == 200
  for visit in [
    `{"revision":1,"cars":[{"car":1}],"note":"Car 2 is still due"}`,
    `{"revision":1,"cars":[{"car":1,"from":1}]}`,
  ] {
    expect installer.post("{path}/installations", visit).status() == 201
  }

  // With the copied tower due too, the work has a second page.
  twin = "/buildings/{id + 1}/revisions"
  expect engineer.post(twin, `{}`).status() == 201
  expect reviewer.post("{twin}/1/review", `{"verdict":"approve"}`).status() == 200
  expect installer.get("/work?after={installer.get("/work?limit=1").text_at("next")}").status()
    == 200

  record_queries(engineer, path)
  Customer {
    people: [engineer, reviewer, installer],
    staff: [admin()],
    staff_only: ["/accounts/*"],
    never_changes: [
      ([engineer, reviewer, installer], "select account::text from account"),
      ([reviewer, installer, admin()], "select building::text from building"),
      ([installer, admin()], "select revision::text from revision"),
      ([engineer], "select revision::text from revision where status in ('approved', 'rejected')"),
      ([reviewer], "select building_id, number, plan::text from revision"),
      ([engineer, reviewer, admin()], "select installation::text from installation"),
      ([engineer, reviewer, admin()], "select installed_car::text from installed_car"),
    ],
    never_sees: [([installer], "select note from revision where status <> 'approved'")],
  }
}

test "no route lets one role do another's work" {
  set_time_limit(5m)
  access_test.run(with_server, set_up_team, [:shared("/*")], read_rows: test_db.rows)
}

test "no request panics or breaks one of the database's rules" (seed: request_search.Seed) {
  set_time_limit(5m)
  request_search.run(with_server, seed, set_up_team, requests: 200)
}
