import keys
import server/scenarios
import /src/scenes { hire, test_keys, with_server }

with scenarios
with Keys, keys.KeyChecks = test_keys()

test "a new building has an empty draft, and is listed under its latest name" {
  with_server(() => {
    (aino, ilkka) = (hire("Aino", "engineer"), hire("Ilkka", "installer"))
    expect aino.post("/buildings", `{"name":"Torni"}`).body == `{"id":1,"name":"Torni"}`
    expect aino.get("/buildings/1/draft").body == `{"floors":[],"cars":[]}`
    expect aino.patch("/buildings/1", `{"name":"Itätorni"}`).status() == 204
    expect ilkka.get("/buildings").json_at("items") == `[{"id":1,"name":"Itätorni"}]`
    expect ilkka.get("/buildings/1/draft").status() == 403
    expect aino.get("/buildings/2/draft").status() == 404
    expect aino.post("/buildings", `{"name":""}`).status() == 400
  })
}
