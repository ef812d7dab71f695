// Helpers for tests that run the real server beside an empty database.
import json { Json }
import keys { FakeKeys }
import sql
import tasks
import server/db { Schema }
import server/scenarios { Reply, TestClient, as_user }
import server/test_db
import ./database
import ./main as server
import ./model/car { Landing }
import ./model/samples { front, rear }

const admin_token: Str = "the admin's token for tests"

// The test database accepts any client, so its password is empty.
pub fn test_keys() -> FakeKeys {
  FakeKeys.with_keys([("DATABASE_URL", "".bytes), ("ADMIN_TOKEN", admin_token.bytes)])
}

pub fn with_server(scene: fn()) { test_db.run(server.main, database.Migrations.steps, scene) }

pub fn with_token(name: Str, token: Str) -> TestClient {
  as_user(name).with_header("authorization", "Bearer {token}")
}

pub fn admin() -> TestClient { with_token("admin", admin_token) }

pub fn hire(name: Str, role: Str) -> TestClient {
  body = json.object().put("name", name).put("role", role).finish()
  id = admin().post("/accounts", body).int_at("id")
  with_token(name, admin().post("/accounts/{id}/token", "").text_at("token"))
}

// Without spare connections to the database, one request ends while its rival is still connecting,
// and they never race.
pub fn open_connections() {
  _ = tasks.map_index(8, _ => admin().get("/accounts").status())
}

pub fn with_sample_ids(route: Str) -> Text {
  route.split('/')
    .map(part => match part {
      ":side" => "rear"
      ":building" | ":car" | ":floor" | ":number" | ":id" => "1"
      else => part
    })
    .join("/")
}

// Returns one field of each item in the reply's list at `path`.
pub fn column<T: Json + Owned>(reply: Reply, path: Str, field: Str) -> List<T> {
  List.filled_by(reply.int_at("{path}.size"), at => {
    json.decode<T>(reply.json_at("{path}.{at}.{field}"))
  })
}

// Sends a statement straight to the database, as another program could.
pub fn is_saved(statement: sql.Statement) -> Bool {
  with db.Pool = db.new_pool(), db.Db = test_db.of_scene() {
    db.transaction(tx => tx.execute(statement)) catch _ { return false }
  }

  true
}

// ## Cars and floors to send

pub data SampleButton { number: Int, landing: Landing }

pub data SampleCar is Json {
  name: Text = "A",
  landings: List<Landing>,
  buttons: List<SampleButton>,
  parking_floor: Int? = none,
  emergency_return: Landing,
}

// Its buttons 1, 2, 3… lead to these landings, in order.
pub fn car_serving(landings: [Landing], emergency_return: Landing) -> SampleCar {
  buttons =
    List.filled_by(landings.size, at => SampleButton { number: at + 1, landing: landings[at] })
  SampleCar { landings, buttons, emergency_return }
}

pub fn SampleCar.named(self, name: Str) -> SampleCar { SampleCar { ..self, name } }
pub fn SampleCar.body(self) -> Text { json.encode(self) }

// It has a button for each of three front doors, and a rear door at the top, where it parks.
pub const car_a: SampleCar = SampleCar {
  ..car_serving([front(1), front(2), front(3)], emergency_return: front(2)),
  landings: [front(1), front(2), front(3), rear(3)],
  parking_floor: 3,
}

pub const mezzanine: Str = `{"label":"M","height_mm":3000,"doors":[{"car":1,"side":"rear"}]}`

pub const roof: Str = `{"label":"R","height_mm":18000,"doors":[{"car":1,"side":"front","button":5},`
  + `{"car":1,"side":"rear","button":6}]}`

// ## Building 1

// Adds building 1, and returns its engineer, who is account 2. Each floor is a label and a height.
// Floors and cars get the ids 1, 2, 3… in order.
fn enter_building(floors: [(Str, Int)], cars: [SampleCar]) -> TestClient {
  aino = hire("Aino", "engineer")
  expect aino.post("/buildings", `{"name":"Torni"}`).status() == 201
  for at, (label, height_mm) in floors {
    floor = json.object().put("label", label).put("height_mm", height_mm).finish()
    expect aino.post("/buildings/1/floors", floor).int_at("id") == at + 1
  }

  for at, car in cars { expect enter_car(aino, car).int_at("id") == at + 1 }
  aino
}

pub fn enter_car(engineer: TestClient, car: SampleCar) -> Reply {
  engineer.post("/buildings/1/cars", car.body())
}

// Returns the new revision's number.
pub fn submit_draft(engineer: TestClient) -> Int {
  engineer.post("/buildings/1/revisions", `{"note":"From the architect"}`).int_at("number")
}

pub fn give_verdict(reviewer: TestClient, number: Int, verdict: Str) -> Reply {
  body = json.object().put("verdict", verdict).put("comment", "Checked").finish()
  reviewer.post("/buildings/1/revisions/{number}/review", body)
}

pub fn send_report(installer: TestClient, body: Str) -> Reply {
  installer.post("/buildings/1/installations", body)
}

pub data Crew { engineer: TestClient, reviewer: TestClient, installer: TestClient }

// Hires a reviewer and an installer, as accounts 3 and 4.
pub fn Crew.new(engineer: TestClient) -> Crew {
  Crew { engineer, reviewer: hire("Riitta", "reviewer"), installer: hire("Ilkka", "installer") }
}

pub fn Crew.approve_draft(self) {
  expect give_verdict(@reviewer, submit_draft(@engineer), "approve").status() == 200
}

// Approves the draft as revision 1, and reports that cars 1 and 2 hold it.
pub fn Crew.install_both_cars(self) {
  @approve_draft()
  expect send_report(@installer, `{"revision":1,"cars":[{"car":1},{"car":2}]}`).status() == 201
}

// ## The buildings that scenes start from

const three_floors: [(Str, Int)] = [("K", -6000), ("1", 0), ("2", 6000)]

pub fn building_with_floors() -> TestClient { enter_building(three_floors, []) }
pub fn building_with_a_car() -> TestClient { enter_building(three_floors, [car_a]) }

// It's small enough for a test to list all of a car's differences. Nothing is approved yet.
pub fn two_floor_building() -> Crew {
  car = car_serving([front(1), front(2)], emergency_return: front(1))
  Crew(enter_building([("Aula", 0), ("2", 6000)], [car, car.named("B")]))
}

// It has a cellar, so no floor's label is its id. Both controllers hold revision 1.
pub fn installed_building() -> Crew {
  floors = [("-1", -3000), ("1", 0), ("2", 4000), ("3", 8000)]
  car = car_serving([front(1), front(2), front(3), front(4)], emergency_return: front(2))
  crew = Crew(enter_building(floors, [car, car.named("B")]))
  crew.install_both_cars()
  crew
}

// ## The work

// Returns the items of `GET /work`, while the database can't find any plan. Reading those is what
// would make it slow, and a statement takes none of a test's time.
pub fn quick_work(client: TestClient) -> Text {
  expect is_saved("alter table revision rename column plan to hidden")
  page = client.get("/work")
  expect is_saved("alter table revision rename column hidden to plan")
  expect page.status() == 200
  page.json_at("items")
}

// Returns a status, with a report's number or a refusal's code.
pub fn outcome(reply: Reply) -> Text {
  if reply.status() == 201 { return "201 {reply.int_at("number")}" }
  "{reply.status()} {reply.text_at("code")}"
}

// Returns a line for each car, such as "1 changed at 2, urgent".
pub fn outline(work: Reply) -> List<Text> {
  json.parse(work.body).at("cars").items().map(job => {
    var line = "{job.at("car").int()} {job.at("status").text()}"
    if job.at("installed").opt_int() is some(held) { line += " at {held}" }
    if job.at("urgent").bool() { line += ", urgent" }
    line
  })
}

// Returns the items of `GET /work` when building 1 is the only one that's due.
pub fn just_torni(revision: Int, due: Int, urgent: Int) -> Text {
  building = json.object().put("id", 1).put("name", "Torni").put("revision", revision)
  "[{building.put("cars_due", due).put("cars_urgent", urgent).finish()}]"
}
