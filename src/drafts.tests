// A new floor's buttons, from the draft to the work and a copy. Each part goes on from the last.
import json { Json }
import keys
import server/scenarios { Reply }
import ./model/controller { Button }
import ./scenes { Crew, test_keys, two_floor_building, with_server }

with scenarios
with Keys, keys.KeyChecks = test_keys()

fn floor_with(label: Str, height_mm: Int, doors: [Str]) -> Text {
  "\{\"label\":\"{label}\",\"height_mm\":{height_mm},\"doors\":[{doors.join(",")}]}"
}

fn Crew.insert(self, label: Str, height_mm: Int, doors: [Str]) -> Reply {
  @engineer.post("/buildings/1/floors", floor_with(label, height_mm, doors))
}

data ButtonChange is Json { before: Button?, after: Button? }

// Returns a line for each button in a car's differences, such as "3: none -> stop 2, 3 M rear".
fn button_changes(reply: Reply, car: Int) -> List<Text> {
  sheets = json.parse(reply.body)
  sheet = sheets.at("cars").items().first_where(listed => listed.at("car").int() == car)
    else panic("the reply doesn't list the car")
  sheet.at("differences").at("buttons").decode<List<ButtonChange>>().map(change => {
    number = (change.before else change.after)?.number else panic("the change is empty")
    "{number}: {place(change.before)} -> {place(change.after)}"
  })
}

fn place(button: Button?) -> Text {
  to = button?.destination else return "none"
  "stop {to.stop}, {Int(to.floor)} {to.label} {to.side}"
}

fn new_buttons(reply: Reply, car: Int) -> List<Text> {
  button_changes(reply, car).filter(line => line.contains("none ->"))
}

fn Crew.add_a_mezzanine(self) {
  added = @insert("M", 3000, [`{"car":1,"side":"rear","button":3}`, `{"car":2,"side":"front"}`])
  expect added.status() == 201 and added.int_at("id") == 3

  renumbered: Text = "2: stop 2, 2 2 front -> stop 3, 2 2 front"
  expect button_changes(added, car: 1) == [renumbered, "3: none -> stop 2, 3 M rear"]
  expect button_changes(added, car: 2) == [renumbered]
}

fn Crew.add_a_cellar(self) {
  added = @insert("K", -3000, [
    `{"car":1,"side":"front","button":4}`,
    `{"car":1,"side":"rear","button":500}`,
    `{"car":2,"side":"front","button":4}`,
  ])
  expect added.status() == 201 and added.int_at("id") == 4
  expect new_buttons(added, car: 1)
    == ["4: none -> stop 1, 4 K front", "500: none -> stop 1, 4 K rear"]
  expect new_buttons(added, car: 2) == ["4: none -> stop 1, 4 K front"]
}

fn Crew.ask_for_bad_buttons(self) {
  draft = @engineer.get("/buildings/1/draft").body
  door: Str = `{"car":1,"side":"front","button":5}`
  for bad in ["0", "501", `"5"`, "5.5", "-1", "true"] {
    expect @insert("3", 9000, [door.replace("5", bad)]).status() == 400
  }

  repeated = @insert("3", 9000, [door, `{"car":1,"side":"rear","button":5}`])
  expect repeated.status() == 400 and repeated.text_at("code") == "button_repeated"
  unknown = @insert("3", 9000, [door, `{"car":9,"side":"front","button":5}`])
  expect unknown.status() == 404 and unknown.text_at("code") == "unknown_car"
  expect @engineer.get("/buildings/1/draft").body == draft

  added = @insert("3", 9000, [`{"car":1,"side":"front","button":null}`])
  expect added.status() == 201 and added.int_at("id") == 5
  expect button_changes(added, car: 1) == []
}

fn Crew.approve_the_buttons(self) {
  pending = @installer.get("/buildings/1/work")
  for at in 0..2 { expect pending.text_at("cars.{at}.status") == "unchanged" }

  @approve_draft()
  work = @installer.get("/buildings/1/work")
  expect new_buttons(work, car: 1) == [
    "3: none -> stop 3, 3 M rear",
    "4: none -> stop 1, 4 K front",
    "500: none -> stop 1, 4 K rear",
  ]
  expect new_buttons(work, car: 2) == ["4: none -> stop 1, 4 K front"]
  for at in 0..2 {
    expect work.text_at("cars.{at}.status") == "changed"
    expect work.int_at("cars.{at}.differences.emergency_return.before.stop") == 1
    expect work.int_at("cars.{at}.differences.emergency_return.after.stop") == 2
    expect work.json_at("cars.{at}.urgent") == "false"
  }
}

fn Crew.copy_with_a_new_top(self) {
  draft = @engineer.get("/buildings/1/draft").body
  top = floor_with("4", 12_000, [
    `{"car":2,"side":"rear","button":5}`,
    `{"car":2,"side":"rear","button":6}`,
  ])
  copied = @engineer.post("/buildings/1/copies", `{"name":"B","insert_floors":[` + top + `]}`)
  expect copied.status() == 201

  both: List<Text> = ["5: none -> stop 5, 6 4 rear", "6: none -> stop 5, 6 4 rear"]
  expect button_changes(copied, car: 2) == both
  expect new_buttons(@engineer.get("/buildings/2/draft/tables"), car: 2).last_items(2) == both
  expect @engineer.get("/buildings/1/draft").body == draft
}

fn Crew.remove_the_mezzanine(self) {
  removed = @engineer.delete("/buildings/1/floors/3")
  expect removed.status() == 200
  expect button_changes(removed, car: 1).has("3: stop 3, 3 M rear -> none")
}

test "a new floor's buttons are set with it, and are then like any others" {
  with_server(() => {
    crew = two_floor_building()
    crew.install_both_cars()
    crew.add_a_mezzanine()
    crew.add_a_cellar()
    crew.ask_for_bad_buttons()
    crew.approve_the_buttons()
    crew.copy_with_a_new_top()
    crew.remove_the_mezzanine()
  })
}
