import keys
import tasks
import server/scenarios { Reply, TestClient, kill, start }
import /src/model/controller { Button }
import /src/scenes {
  Crew, building_with_a_car, building_with_floors, hire, installed_building, open_connections,
  outcome, roof, test_keys, two_floor_building, with_server,
}
import ./plan_view { PlanView }

with scenarios
with Keys, keys.KeyChecks = test_keys()

const path: Str = "/buildings/1/floors"

fn labels(client: TestClient) -> Text {
  draft = json.decode<PlanView>(client.get("/buildings/1/draft").body)
  draft.floors.map(floor => "{floor.label}").join(" ")
}

test "floors are inserted, relabeled and removed, and that outlasts a restart" {
  with_server(() => {
    aino = building_with_floors()
    expect aino.post(path, `{"label":"M","height_mm":3000}`).body == `{"id":4,"cars":[]}`
    expect labels(aino) == "K 1 M 2"
    expect aino.patch(path, `{"floors":[{"id":4,"label":"2"},{"id":3,"label":"3"}]}`).status()
      == 200
    expect aino.delete("{path}/1").status() == 200

    kill()
    start([])
    expect labels(aino) == "1 2 3"
  })
}

test "a refused edit says why, and saves nothing" {
  with_server(() => {
    aino = building_with_floors()
    expect aino.post(path, `{"label":"M","height_mm":0}`).text_at("code") == "height_taken"
    expect aino.post(path, `{"label":"k","height_mm":1}`).text_at("code") == "label_repeated"
    expect aino.post(path, `{"label":" ","height_mm":1}`).text_at("field") == "label"
    expect aino.post(path, `{"label":"M","height_mm":5000001}`).text_at("field") == "height_mm"
    expect aino.post("/buildings/2/floors", `{"label":"M","height_mm":1}`).status() == 404
    expect aino.delete("{path}/9").text_at("code") == "unknown_floor"

    passing = `{"floors":[{"id":1,"label":"P"},{"id":2,"height_mm":7000}]}`
    expect aino.patch(path, passing).text_at("code") == "floors_reordered"
    expect labels(aino) == "K 1 2"
  })
}

test "an edit that changes nothing is accepted, and affects no car" {
  with_server(() => {
    aino = installed_building().engineer
    draft = aino.get("/buildings/1/draft").body
    for reply in [
      aino.patch(path, `{"floors":[]}`),
      aino.put("/buildings/1/cars/1/landings/1/front", ""),
    ] {
      expect reply.status() == 200 and reply.body == `{"cars":[]}`
    }

    expect aino.get("/buildings/1/draft").body == draft
  })
}

test "a minus sign or a dash repeats a label with a hyphen, and is shown as it was typed" {
  with_server(() => {
    aino = installed_building().engineer
    for label in [`\u22121`, `\u20111`, `\u20131`] {
      refused = aino.post(path, `{"height_mm":-6000,"label":"` + label + `"}`)
      expect refused.status() == 409 and refused.text_at("code") == "label_repeated"
    }

    expect aino.patch(path, `{"floors":[{"id":1,"label":"\u22121"}]}`).status() == 200
    expect labels(aino) == "\u{2212}1 1 2 3"
    expect aino.patch(path, `{"floors":[{"id":1,"label":"-1"}]}`).status() == 200
    expect labels(aino) == "-1 1 2 3"
  })
}

test "a floor that asks for a button that's in use is refused, and saves nothing" {
  with_server(() => {
    aino = building_with_a_car()
    draft = aino.get("/buildings/1/draft").body
    doors = `[{"car":1,"side":"front","button":4},{"car":1,"side":"rear","button":3}]`
    refused = aino.post(path, `{"label":"M","height_mm":3000,"doors":` + doors + `}`)
    expect refused.status() == 409 and refused.text_at("code") == "button_taken"
    expect refused.text_at("error") == `Button 3 of car "A" (id 1) leads to another floor.`
    expect aino.get("/buildings/1/draft").body == draft
  })
}

test "engineers who insert floors at the same time lose none of them" {
  with_server(() => {
    engineers = [building_with_floors()] + List.filled_by(5, n => hire("Eero {n}", "engineer"))
    statuses = tasks.map_index(6, n => {
      floor = json.object().put("label", "{n + 3}").put("height_mm", 9000 + n * 3000).finish()
      engineers[n].post(path, floor).status()
    })

    expect statuses.all(status => status == 201)
    expect labels(engineers[0]) == "K 1 2 3 4 5 6 7 8"
  })
}

test "of engineers who want one button for their new floors at the same time, just one gets it" {
  with_server(() => {
    engineers = [building_with_a_car()] + List.filled_by(3, n => hire("Eero {n}", "engineer"))
    open_connections()
    replies = tasks.map_index(4, n => {
      engineers[n].post(path, roof.replace("R", "R{n}").replace("18000", "1800{n}"))
    })

    winner = replies.find_where(reply => reply.status() == 201) else panic("nobody got it")
    for at, reply in replies {
      if at != winner { expect reply.text_at("code") == "button_taken" }
    }

    expect labels(engineers[0]) == "K 1 2 R{winner}"
    expect engineers[0].get("/buildings/1/draft").json_at("cars.0.buttons.3")
      == `{"number":5,"landing":{"floor":4,"side":"front"}}`
  })
}

test "whatever fails, a floor is saved with its doors and buttons, or not at all" {
  set_time_limit(5m)
  with_server(() => {
    aino = building_with_a_car()
    _ = aino.post("/buildings/1/copies", `{"name":"Twin","insert_floors":[` + roof + `]}`)
    (before, whole) = (aino.get("/buildings/1/draft").body, aino.get("/buildings/2/draft").body)

    retrying = aino.with_header("idempotency-key", "roof")
    _ = simulate(() => retrying.post(path, roof))
    expect [before, whole].has(aino.get("/buildings/1/draft").body)
    expect retrying.post(path, roof).status() == 201
    expect aino.get("/buildings/1/draft").body == whole
  })
}

test "a retry gets the first reply, even if that was lost" {
  with_server(() => {
    aino = building_with_floors().with_header("idempotency-key", "mezzanine")
    _ = simulate(only: [:lost_reply], () => aino.post(path, `{"label":"M","height_mm":3000}`))
    expect aino.post(path, `{"label":"M","height_mm":3000}`).int_at("id") == 4
    expect labels(aino) == "K 1 M 2"
  })
}

test "a key can't be used again for another floor" {
  with_server(() => {
    aino = installed_building().engineer.with_header("idempotency-key", "once")
    first = aino.post(path, `{"label":"4","height_mm":12000}`)
    expect first.status() == 201 and first.int_at("id") == 5
    expect outcome(aino.post(path, `{"label":"5","height_mm":16000}`)) == "409 key_reused"
    expect labels(aino) == "-1 1 2 3 4"
  })
}

// ## A new floor's buttons, from the draft to the work and a copy

fn floor_with(label: Str, height_mm: Int, doors: [Str]) -> Text {
  "\{\"label\":\"{label}\",\"height_mm\":{height_mm},\"doors\":[{doors.join(",")}]}"
}

fn Crew.insert(self, label: Str, height_mm: Int, doors: [Str]) -> Reply {
  @engineer.post(path, floor_with(label, height_mm, doors))
}

data ButtonChange is Json { before: Button?, after: Button? }

// Returns a line for each button in a car's differences, such as "3: none -> stop 2, 3 M rear".
fn button_changes(reply: Reply, car: Int) -> List<Text> {
  sheets = json.parse(reply.body)
  sheet = sheets.at("cars").items().first_where(listed => listed.at("car").int() == car)
    else panic("the reply doesn't list the car")
  sheet.at("differences").at("buttons").decode<List<ButtonChange>>().map(change => {
    number = (change.before else change.after)?.number else panic("the change is empty")
    "{number}: {place(change.before)} -> {place(change.after)}"
  })
}

fn place(button: Button?) -> Text {
  to = button?.destination else return "none"
  "stop {to.stop}, {Int(to.floor)} {to.label} {to.side}"
}

fn new_buttons(reply: Reply, car: Int) -> List<Text> {
  button_changes(reply, car).filter(line => line.contains("none ->"))
}

// Each part of the test goes on from the last.
fn Crew.add_a_mezzanine(self) {
  added = @insert("M", 3000, [`{"car":1,"side":"rear","button":3}`, `{"car":2,"side":"front"}`])
  expect added.status() == 201 and added.int_at("id") == 3

  renumbered: Text = "2: stop 2, 2 2 front -> stop 3, 2 2 front"
  expect button_changes(added, car: 1) == [renumbered, "3: none -> stop 2, 3 M rear"]
  expect button_changes(added, car: 2) == [renumbered]
}

fn Crew.add_a_cellar(self) {
  added = @insert("K", -3000, [
    `{"car":1,"side":"front","button":4}`,
    `{"car":1,"side":"rear","button":500}`,
    `{"car":2,"side":"front","button":4}`,
  ])
  expect added.status() == 201 and added.int_at("id") == 4
  expect new_buttons(added, car: 1)
    == ["4: none -> stop 1, 4 K front", "500: none -> stop 1, 4 K rear"]
  expect new_buttons(added, car: 2) == ["4: none -> stop 1, 4 K front"]
}

fn Crew.ask_for_bad_buttons(self) {
  draft = @engineer.get("/buildings/1/draft").body
  door: Str = `{"car":1,"side":"front","button":5}`
  for bad in ["0", "501", `"5"`, "5.5", "-1", "true"] {
    expect @insert("3", 9000, [door.replace("5", bad)]).status() == 400
  }

  repeated = @insert("3", 9000, [door, `{"car":1,"side":"rear","button":5}`])
  expect repeated.status() == 400 and repeated.text_at("code") == "button_repeated"
  unknown = @insert("3", 9000, [door, `{"car":9,"side":"front","button":5}`])
  expect unknown.status() == 404 and unknown.text_at("code") == "unknown_car"
  expect @engineer.get("/buildings/1/draft").body == draft

  added = @insert("3", 9000, [`{"car":1,"side":"front","button":null}`])
  expect added.status() == 201 and added.int_at("id") == 5
  expect button_changes(added, car: 1) == []
}

fn Crew.approve_the_buttons(self) {
  pending = @installer.get("/buildings/1/work")
  for at in 0..2 { expect pending.text_at("cars.{at}.status") == "unchanged" }

  @approve_draft()
  work = @installer.get("/buildings/1/work")
  expect new_buttons(work, car: 1) == [
    "3: none -> stop 3, 3 M rear",
    "4: none -> stop 1, 4 K front",
    "500: none -> stop 1, 4 K rear",
  ]
  expect new_buttons(work, car: 2) == ["4: none -> stop 1, 4 K front"]
  for at in 0..2 {
    expect work.text_at("cars.{at}.status") == "changed"
    expect work.int_at("cars.{at}.differences.emergency_return.before.stop") == 1
    expect work.int_at("cars.{at}.differences.emergency_return.after.stop") == 2
    expect work.json_at("cars.{at}.urgent") == "false"
  }
}

fn Crew.copy_with_a_new_top(self) {
  draft = @engineer.get("/buildings/1/draft").body
  top = floor_with("4", 12_000, [
    `{"car":2,"side":"rear","button":5}`,
    `{"car":2,"side":"rear","button":6}`,
  ])
  copied = @engineer.post("/buildings/1/copies", `{"name":"B","insert_floors":[` + top + `]}`)
  expect copied.status() == 201

  both: List<Text> = ["5: none -> stop 5, 6 4 rear", "6: none -> stop 5, 6 4 rear"]
  expect button_changes(copied, car: 2) == both
  expect new_buttons(@engineer.get("/buildings/2/draft/tables"), car: 2).last_items(2) == both
  expect @engineer.get("/buildings/1/draft").body == draft
}

fn Crew.remove_the_mezzanine(self) {
  removed = @engineer.delete("/buildings/1/floors/3")
  expect removed.status() == 200
  expect button_changes(removed, car: 1).has("3: stop 3, 3 M rear -> none")
}

test "a new floor's buttons are set with it, and are then like any others" {
  with_server(() => {
    crew = two_floor_building()
    crew.install_both_cars()
    crew.add_a_mezzanine()
    crew.add_a_cellar()
    crew.ask_for_bad_buttons()
    crew.approve_the_buttons()
    crew.copy_with_a_new_top()
    crew.remove_the_mezzanine()
  })
}
