import keys
import server/scenarios { anonymous }
import /src/scenes { admin, test_keys, with_server }

with scenarios
with Keys, keys.KeyChecks = test_keys()

test "the admin adds accounts with a known role" {
  with_server(() => {
    expect admin().post("/accounts", `{"name":"Aino","role":"engineer"}`).status() == 201
    expect admin().post("/accounts", `{"name":"Aino","role":"owner"}`).status() == 400
    expect anonymous().post("/accounts", `{"name":"Aino","role":"admin"}`).status() == 401
  })
}
