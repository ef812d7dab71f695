import keys
import server/scenarios { anonymous }
import ./scenes { installed_building, test_keys, with_server }

with scenarios
with Keys, keys.KeyChecks = test_keys()

test "a parameter or a body that the route doesn't take is refused, and saves nothing" {
  with_server(() => {
    crew = installed_building()
    aino = crew.engineer
    draft = aino.get("/buildings/1/draft").body

    for_one_car = "/buildings/1/floors/4?car=1"
    for (refused, name) in [
      (aino.delete(for_one_car), "car"),
      (aino.post("/buildings/1/copies?revision=1", `{"name":"B"}`), "revision"),
      (aino.get("/buildings/1/tables?cra=1"), "cra"),
      (aino.get("/buildings/1/work?since=1"), "since"),
    ] {
      expect refused.status() == 400 and refused.text_at("field") == name
      expect refused.text_at("error").contains(name)
    }

    expect aino.call("DELETE", "/buildings/1/floors/4", `{"car": 1}`).status() == 400
    expect aino.put("/buildings/1/cars/1/landings/1/rear", `{"button": 9}`).status() == 400
    expect anonymous().delete(for_one_car).status() == 401
    expect crew.installer.delete(for_one_car).status() == 403

    expect aino.get("/buildings/1/draft").body == draft
    expect aino.get("/buildings").int_at("items.size") == 1
  })
}

test "a route's own parameters are taken, even if they're empty, and so is an empty object" {
  with_server(() => {
    aino = installed_building().engineer
    for path in [
      "/buildings?limit=1",
      "/work?after=&limit=5",
      "/buildings/1/tables?car=",
      "/buildings/1/tables?",
      "/buildings/1/tables?c%61r=1&",
      "/buildings/1/installations?car=1&limit=1",
      "/healthz?x=1",
    ] {
      expect aino.get(path).status() == 200
    }

    door = "/buildings/1/cars/2/landings/1/rear"
    for body in [`{}`, " \{ }\n", ""] {
      expect aino.put(door, body).status() == 200
      expect aino.delete(door).status() == 200
    }
  })
}
