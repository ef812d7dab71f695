import keys
import tasks
import server/scenarios { Reply, TestClient }
import /src/model/samples { front, rear }
import /src/scenes {
  SampleButton, SampleCar, building_with_a_car, building_with_floors, car_a, enter_car, hire,
  installed_building, mezzanine, open_connections, outcome, test_keys, with_server,
}

with scenarios
with Keys, keys.KeyChecks = test_keys()

const path: Str = "/buildings/1/cars/1"
const return_to_cellar: Str = `{"emergency_return":{"floor":1,"side":"front"}}`

fn draft(client: TestClient) -> Reply { client.get("/buildings/1/draft") }

test "a car's name, doors, buttons and parking floor are edited, and then it's removed" {
  with_server(() => {
    aino = building_with_a_car()
    expect aino.put("{path}/landings/1/rear", "").status() == 200
    expect aino.put("{path}/buttons/7", `{"floor":1,"side":"rear"}`).status() == 200
    expect aino.delete("{path}/buttons/2").status() == 200
    expect aino.delete("{path}/landings/1/front").status() == 200
    expect aino.patch(path, `{"name":"Hissi 1"}`).text_at("cars.0.differences.name.before") == "A"
    expect draft(aino).int_at("cars.0.parking_floor") == 3
    expect draft(aino).json_at("cars.0.buttons")
      == `[{"number":3,"landing":{"floor":3,"side":"front"}},`
        + `{"number":7,"landing":{"floor":1,"side":"rear"}}]`

    expect aino.patch(path, `{"parking_floor":null}`).status() == 200
    expect not draft(aino).contains("parking_floor")
    expect aino.delete(path).text_at("cars.0.status") == "removed"
    expect aino.delete(path).text_at("code") == "unknown_car"
  })
}

test "a car may be entered without buttons or a parking floor" {
  with_server(() => {
    aino = building_with_floors()
    settings =
      `"landings":[{"floor":1,"side":"front"}],"emergency_return":{"floor":1,"side":"front"}}`
    expect aino.post("/buildings/1/cars", `{"name":"A",` + settings).status() == 201
    expect draft(aino).json_at("cars.0.buttons") == "[]" and not draft(aino).contains("parking")
  })
}

test "each route edits the car that it names, and leaves the cars beside it alone" {
  with_server(() => {
    aino = building_with_a_car()
    for name in ["B", "C"] { _ = enter_car(aino, car_a.named(name)) }

    (before, middle) = (draft(aino), "/buildings/1/cars/2")

    expect aino.put("{middle}/landings/1/rear", "").status() == 200
    expect aino.put("{middle}/buttons/1", `{"floor":1,"side":"rear"}`).status() == 200
    expect aino.delete("{middle}/buttons/3").status() == 200
    settings = `{"name":"D","parking_floor":1,"emergency_return":{"floor":3,"side":"rear"}}`
    expect aino.patch(middle, settings).status() == 200
    removed = aino.delete("{middle}/landings/2/front")
    expect removed.int_at("cars.size") == 1 and removed.int_at("cars.0.car") == 2

    edited = draft(aino)
    expect edited.text_at("cars.1.name") == "D" and edited.int_at("cars.1.parking_floor") == 1
    expect edited.json_at("cars.1.emergency_return") == `{"floor":3,"side":"rear"}`
    expect edited.json_at("cars.1.buttons") == `[{"number":1,"landing":{"floor":1,"side":"rear"}}]`
    doors = json.decode<List<Landing>>(edited.json_at("cars.1.landings"))
    expect Set.of(doors) == Set.of([front(1), rear(1), front(3), rear(3)])

    expect aino.delete(middle).status() == 200
    expect draft(aino).json_at("cars") == "[{before.json_at("cars.0")},{before.json_at("cars.2")}]"
  })
}

test "an edit's reply lists what was renumbered or dropped" {
  with_server(() => {
    aino = building_with_a_car()
    inserted = aino.post("/buildings/1/floors", mezzanine)
    expect inserted.json_at("cars.0.differences.parking")
      == `{"before":{"stop":3,"floor":3,"label":"2"},"after":{"stop":4,"floor":3,"label":"2"}}`

    removed = aino.delete("/buildings/1/floors/3")
    expect removed.json_at("cars.0.differences.parking")
      == `{"before":{"stop":4,"floor":3,"label":"2"}}`
    expect removed.json_at("cars.0.differences.buttons")
      == `[{"before":{"number":3,"destination":{"stop":4,"floor":3,"label":"2","side":"front"}}}]`
  })
}

test "the emergency return's door and floor stay until another that the car serves is named" {
  with_server(() => {
    aino = building_with_a_car()
    expect aino.delete("/buildings/1/floors/2").text_at("code") == "emergency_return"
    expect aino.delete("{path}/landings/2/front").text_at("code") == "emergency_return"
    expect aino.patch(path, `{"emergency_return":null}`).status() == 400
    expect aino.patch(path, `{"emergency_return":{"floor":1,"side":"rear"}}`).text_at("error")
      == `The car has no rear door at floor "K" (id 1).`

    expect aino.patch(path, return_to_cellar).status() == 200
    expect aino.delete("/buildings/1/floors/2").status() == 200
  })
}

test "a request that's refused partway saves nothing" {
  with_server(() => {
    aino = building_with_a_car()
    (before, car_b) = (draft(aino).body, car_a.named("B"))
    bad_parking = SampleCar { ..car_b, parking_floor: 9 }
    expect enter_car(aino, bad_parking).text_at("code") == "floor_not_served"
    var repeated = copy car_b
    repeated.buttons[1].number = 1
    expect enter_car(aino, repeated).text_at("code") == "button_repeated"
    expect aino.patch(path, `{"name":"B","parking_floor":9}`).status() == 409
    expect aino.patch(path, `{}`).text_at("code") == "empty_update"
    expect aino.patch(path, `{"name":" "}`).text_at("field") == "name"
    expect draft(aino).body == before
  })
}

test "an update is refused for its name, then its emergency return, and then its parking floor" {
  with_server(() => {
    aino = installed_building().engineer
    before = draft(aino).body
    unserved = `"emergency_return":{"floor":1,"side":"rear"}`
    for (fields, expected) in [
      (`"name":"a",` + unserved, "409 name_taken"),
      (`"name":"C",` + unserved, "409 landing_not_served"),
      (`"name":"C"`, "409 floor_not_served"),
    ] {
      body = `{"parking_floor":9,` + fields + "}"
      expect outcome(aino.patch("/buildings/1/cars/2", body)) == expected
    }

    expect draft(aino).body == before
  })
}

test "a new car is refused for a repeated button, its name, a door and its return, in that order" {
  with_server(() => {
    aino = installed_building().engineer
    before = draft(aino).body
    button = SampleButton { number: 1, landing: front(1) }
    var car = SampleCar {
      name: "a",
      landings: [front(1), front(9)],
      buttons: [button, button],
      emergency_return: front(2),
    }

    for building in [1, 9] {
      expect outcome(aino.post("/buildings/{building}/cars", car.body())) == "400 button_repeated"
    }

    car.buttons = [button]
    expect outcome(enter_car(aino, car)) == "409 name_taken"
    car.name = "C"
    expect outcome(enter_car(aino, car)) == "404 unknown_floor"
    car.landings = [front(1)]
    expect outcome(enter_car(aino, car)) == "409 landing_not_served"
    expect draft(aino).body == before
  })
}

test "when a floor is removed and named for emergency return at once, only one of those happens" {
  with_server(() => {
    (aino, eero) = (building_with_a_car(), hire("Eero", "engineer"))
    remover = each(0, 1)
    open_connections()
    statuses = tasks.map_index(2, n => {
      if n == remover {
        aino.delete("/buildings/1/floors/1").status()
      } else {
        eero.patch(path, return_to_cellar).status()
      }
    })

    expect statuses.sorted() == [200, 409]
    expect draft(aino).int_at("cars.0.emergency_return.floor") == draft(aino).int_at("floors.0.id")
  })
}
