import keys
import server/scenarios { TestClient }
import /src/scenes {
  building_with_a_car, give_verdict, hire, mezzanine, roof, submit_draft, test_keys, with_server,
}

with scenarios
with Keys, keys.KeyChecks = test_keys()

const path: Str = "/buildings/1/copies"

test "a copy with other floors is renumbered, and the original is left alone" {
  with_server(() => {
    aino = building_with_a_car()
    original = aino.get("/buildings/1/draft").body
    body = `{"name":"Länsitorni","remove_floors":[1],"update_floors":[{"id":3,"label":"3"}],`
      + `"insert_floors":[{"label":"2","height_mm":3000,"doors":[{"car":1,"side":"front"}]}]}`
    copied = aino.post(path, body)
    expect copied.int_at("id") == 2
    expect copied.int_at("cars.0.differences.emergency_return.before.stop") == 2
    expect copied.int_at("cars.0.differences.emergency_return.after.stop") == 1

    expect aino.get("/buildings/2/draft/tables").json_at("cars.0.table.buttons")
      == `[{"number":2,"destination":{"stop":1,"floor":2,"label":"1","side":"front"}},`
        + `{"number":3,"destination":{"stop":3,"floor":3,"label":"3","side":"front"}}]`
    expect aino.get("/buildings/1/draft").body == original
  })
}

test "a copy of an approved revision has its plan, and needs an approval of its own" {
  with_server(() => {
    aino = building_with_a_car()
    _ = give_verdict(hire("Riitta", "reviewer"), submit_draft(aino), "approve")
    _ = aino.post("/buildings/1/floors", mezzanine)

    expect aino.post(path, `{"name":"Twin","revision":1}`).body == `{"id":2,"cars":[]}`
    expect aino.get("/buildings/2/draft").body == aino.get("/buildings/1/revisions/1/plan").body
    expect aino.get("/buildings/2/tables").text_at("code") == "nothing_approved"
  })
}

test "a copy can't leave out an emergency return, and one that's refused adds no building" {
  with_server(() => {
    aino = building_with_a_car()
    expect aino.post(path, `{"name":"B","remove_floors":[1,2]}`).text_at("code")
      == "emergency_return"
    expect aino.post(path, `{"name":"B","revision":1}`).status() == 404
    expect aino.get("/buildings").int_at("items.size") == 1
  })
}

test "whatever fails, a copy is saved whole or not at all, and a retry doesn't make a second" {
  set_time_limit(5m)
  with_server(() => {
    aino = building_with_a_car()
    retrying = aino.with_header("idempotency-key", "twin")
    body = `{"name":"Twin","remove_floors":[1],"insert_floors":[` + "{mezzanine},{roof}]}"
    whole = aino.get("/buildings/{aino.post(path, body).int_at("id")}/draft").body

    _ = simulate(() => retrying.post(path, body))
    expect copied_drafts(aino) == [whole] or copied_drafts(aino) == [whole, whole]
    expect retrying.post(path, body).status() == 201
    expect copied_drafts(aino) == [whole, whole]
  })
}

fn copied_drafts(client: TestClient) -> List<Text> {
  listed = client.get("/buildings")
  List.filled_by(listed.int_at("items.size") - 1, at => {
    id = listed.int_at("items.{at + 1}.id")
    client.get("/buildings/{id}/draft").body
  })
}
