// Helpers for tests that run the real server beside an empty database.
import json
import keys { FakeKeys }
import sql
import tasks
import server/db { Schema }
import server/scenarios { Reply, TestClient, as_user }
import server/test_db
import ./database
import ./main as server

const admin_token: Str = "the admin's token for tests"

// The test database accepts any client, so its password is empty.
pub fn test_keys() -> FakeKeys {
  FakeKeys.with_keys([("DATABASE_URL", "".bytes), ("ADMIN_TOKEN", admin_token.bytes)])
}

pub fn with_server(scene: fn()) { test_db.run(server.main, database.Migrations.steps, scene) }

pub fn with_token(name: Str, token: Str) -> TestClient {
  as_user(name).with_header("authorization", "Bearer {token}")
}

pub fn admin() -> TestClient { with_token("admin", admin_token) }

pub fn hire(name: Str, role: Str) -> TestClient {
  body = json.object().put("name", name).put("role", role).finish()
  id = admin().post("/accounts", body).int_at("id")
  with_token(name, admin().post("/accounts/{id}/token", "").text_at("token"))
}

// Adds building 1, whose floors 1 to 3 are labeled K, 1 and 2, and returns its engineer.
pub fn building_with_floors() -> TestClient {
  aino = hire("Aino", "engineer")
  expect aino.post("/buildings", `{"name":"Torni"}`).status() == 201
  for at, label in ["K", "1", "2"] {
    floor = json.object().put("label", label).put("height_mm", (at - 1) * 6000).finish()
    expect aino.post("/buildings/1/floors", floor).int_at("id") == at + 1
  }

  aino
}

// It has a button for each floor's front door, and a rear door at the top, where it parks.
pub const car_a: Str =
  `{"name":"A","parking_floor":3,"emergency_return":{"floor":2,"side":"front"},`
    + `"landings":[{"floor":1,"side":"front"},{"floor":2,"side":"front"},`
    + `{"floor":3,"side":"front"},{"floor":3,"side":"rear"}],`
    + `"buttons":[{"number":1,"landing":{"floor":1,"side":"front"}},`
    + `{"number":2,"landing":{"floor":2,"side":"front"}},`
    + `{"number":3,"landing":{"floor":3,"side":"front"}}]}`

pub const mezzanine: Str = `{"label":"M","height_mm":3000,"doors":[{"car":1,"side":"rear"}]}`

pub const roof: Str = `{"label":"R","height_mm":18000,"doors":[{"car":1,"side":"front","button":5},`
  + `{"car":1,"side":"rear","button":6}]}`

// Like building_with_floors, with car_a as car 1.
pub fn building_with_a_car() -> TestClient {
  aino = building_with_floors()
  expect aino.post("/buildings/1/cars", car_a).int_at("id") == 1
  aino
}

// Returns the number of building 1's new revision.
pub fn submit_draft(engineer: TestClient) -> Int {
  engineer.post("/buildings/1/revisions", `{"note":"From the architect"}`).int_at("number")
}

pub fn give_verdict(reviewer: TestClient, number: Int, verdict: Str) -> Reply {
  body = json.object().put("verdict", verdict).put("comment", "Checked").finish()
  reviewer.post("/buildings/1/revisions/{number}/review", body)
}

// Without spare connections to the database, one request ends while its rival is still connecting,
// and they never race.
pub fn open_connections() {
  _ = tasks.map_index(8, _ => admin().get("/accounts").status())
}

pub fn with_sample_ids(route: Str) -> Text {
  route.split('/')
    .map(part => match part {
      ":side" => "rear"
      ":building" | ":car" | ":floor" | ":number" | ":id" => "1"
      else => part
    })
    .join("/")
}

// Sends a statement straight to the database, as another program could.
pub fn is_saved(statement: sql.Statement) -> Bool {
  with db.Pool = db.new_pool(), db.Db = test_db.of_scene() {
    db.transaction(tx => tx.execute(statement)) catch _ { return false }
  }

  true
}

// Returns the items of `GET /work`, while the database can't find any plan. Reading those is what
// would make it slow, and a statement takes none of a test's time.
pub fn quick_work(client: TestClient) -> Text {
  expect is_saved("alter table revision rename column plan to hidden")
  page = client.get("/work")
  expect is_saved("alter table revision rename column hidden to plan")
  expect page.status() == 200
  page.json_at("items")
}

pub fn send_report(installer: TestClient, body: Str) -> Reply {
  installer.post("/buildings/1/installations", body)
}

pub data Crew { engineer: TestClient, reviewer: TestClient, installer: TestClient }

const four_stop_car: Str = `{"name":"A","emergency_return":{"floor":2,"side":"front"},`
  + `"landings":[{"floor":1,"side":"front"},{"floor":2,"side":"front"},`
  + `{"floor":3,"side":"front"},{"floor":4,"side":"front"}],`
  + `"buttons":[{"number":1,"landing":{"floor":1,"side":"front"}},`
  + `{"number":2,"landing":{"floor":2,"side":"front"}},`
  + `{"number":3,"landing":{"floor":3,"side":"front"}},`
  + `{"number":4,"landing":{"floor":4,"side":"front"}}]}`

// Building 1 has a cellar, so its floors 1 to 4 are labeled -1, 1, 2 and 3. Cars 1 and 2 are named
// A and B, and both hold revision 1.
pub fn installed_building() -> Crew {
  aino = hire("Aino", "engineer")
  (riitta, ilkka) = (hire("Riitta", "reviewer"), hire("Ilkka", "installer"))
  expect aino.post("/buildings", `{"name":"Torni"}`).status() == 201
  for (label, height_mm) in [("-1", -3000), ("1", 0), ("2", 4000), ("3", 8000)] {
    floor = json.object().put("label", label).put("height_mm", height_mm).finish()
    expect aino.post("/buildings/1/floors", floor).status() == 201
  }

  for name in [`"A"`, `"B"`] {
    expect aino.post("/buildings/1/cars", four_stop_car.replace(`"A"`, name)).status() == 201
  }

  expect give_verdict(riitta, submit_draft(aino), "approve").status() == 200
  expect send_report(ilkka, `{"revision":1,"cars":[{"car":1},{"car":2}]}`).status() == 201
  Crew { engineer: aino, reviewer: riitta, installer: ilkka }
}
