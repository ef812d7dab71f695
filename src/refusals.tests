import keys
import server/scenarios { Reply }
import ./scenes { installed_building, send_report, test_keys, with_server }

with scenarios
with Keys, keys.KeyChecks = test_keys()

fn said(reply: Reply) -> Text {
  "{reply.status()} {reply.text_at("code")}: {reply.text_at("error")}"
}

test "a refusal gives a floor's label or a car's name before its id" {
  with_server(() => {
    crew = installed_building()
    expect said(crew.engineer.delete("/buildings/1/floors/2"))
      == `409 emergency_return: The emergency return of car "A" (id 1) is at floor "1" (id 2). `
        + "Name another that it serves first."
    expect said(crew.engineer.post("/buildings/1/floors", `{"label":"M","height_mm":4000}`))
      == `409 height_taken: That's the height of floor "2" (id 3).`
    expect said(crew.engineer.delete("/buildings/1/floors/9"))
      == "404 unknown_floor: There's no floor with id 9."
    expect said(send_report(crew.installer, `{"revision":1,"cars":[{"car":2}]}`))
      == "409 stale_sheet: The controller of the car with id 2 holds revision 1."
  })
}

test "a refused copy names floors as the plan that was copied has them" {
  with_server(() => {
    aino = installed_building().engineer
    _ = aino.patch("/buildings/1/floors", `{"floors":[{"id":3,"label":"\"Ä\" {car}"}]}`)
    at_4000 = `"insert_floors":[{"label":"M","height_mm":4000}]`
    for (fields, expected) in [
      (at_4000, `409 height_taken: That's the height of floor ""Ä" {car}" (id 3).`),
      (`"revision":1,` + at_4000, `409 height_taken: That's the height of floor "2" (id 3).`),
      (
        `"revision":1,"update_floors":[{"id":3,"label":"3"},{"id":4,"label":"4"}],` + at_4000,
        `409 height_taken: That's the height of floor "2" (id 3).`,
      ),
      (
        `"insert_floors":[{"label":"M","height_mm":1},{"label":"N","height_mm":1}]`,
        "409 height_taken: Two new floors have the same height.",
      ),
      (
        `"remove_floors":[4,4]`,
        `404 unknown_floor: The copy has already removed floor "3" (id 4).`,
      ),
      (
        `"remove_floors":[4],"update_floors":[{"id":4,"label":"R"}]`,
        `404 unknown_floor: The copy has already removed floor "3" (id 4).`,
      ),
    ] {
      expect said(aino.post("/buildings/1/copies", `{"name":"B",` + fields + "}")) == expected
    }
  })
}

test "the longest label and name are given whole" {
  with_server(() => {
    aino = installed_building().engineer
    (label, name) = ("𐍈".repeat(16), "𐍈".repeat(100))
    _ = aino.patch("/buildings/1/floors", `{"floors":[{"id":2,"label":"` + label + `"}]}`)
    _ = aino.patch("/buildings/1/cars/1", json.object().put("name", name).finish())
    expect aino.delete("/buildings/1/floors/2").text_at("error")
      == "The emergency return of car \"{name}\" (id 1) is at floor \"{label}\" (id 2). "
        + "Name another that it serves first."
  })
}
