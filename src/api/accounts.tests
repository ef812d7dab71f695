import keys
import tasks
import server/scenarios { anonymous, wait }
import /src/scenes { admin, hire, open_connections, test_keys, with_server, with_token }

with scenarios
with Keys, keys.KeyChecks = test_keys()

test "the admin adds accounts with a known role" {
  with_server(() => {
    expect admin().post("/accounts", `{"name":"Aino","role":"engineer"}`).status() == 201
    expect admin().post("/accounts", `{"name":"Aino","role":"owner"}`).status() == 400
    expect anonymous().post("/accounts", `{"name":"Aino","role":"admin"}`).status() == 401
  })
}

test "nobody else manages accounts" {
  with_server(() => {
    for role in ["installer", "engineer", "reviewer"] {
      client = hire(role, role)
      expect client.get("/accounts").status() == 403
      expect client.post("/accounts", `{"name":"Me too","role":"reviewer"}`).status() == 403
      expect client.post("/accounts/2/token", "").status() == 403
      expect client.delete("/accounts/2/token").status() == 403
    }

    expect admin().get("/accounts").int_at("items.size") == 4
  })
}

test "a token stops working once it's replaced or revoked" {
  with_server(() => {
    (aino, eero) = (hire("Aino", "admin"), hire("Eero", "admin"))
    expect aino.get("/accounts").status() == 200 and eero.get("/accounts").status() == 200
    expect admin().post("/accounts/2/token", "").status() == 201
    expect admin().delete("/accounts/3/token").status() == 204
    expect aino.get("/accounts").status() == 401 and eero.get("/accounts").status() == 401
    expect admin().post("/accounts/1/token", "").status() == 404
  })
}

test "asking for a token again under the same key replaces the first" {
  with_server(() => {
    _ = hire("Aino", "engineer")
    retrying = admin().with_header("idempotency-key", "token")
    replies = List.filled_by(2, _ => retrying.post("/accounts/2/token", ""))
    expect replies.map(reply => reply.status()) == [201, 201]
    holders = replies.map(reply => with_token("Aino", reply.text_at("token")))
    expect holders.map(aino => aino.get("/buildings").status()) == [401, 200]
  })
}

test "an admin who is being dismissed can't finish asking for a new token" {
  with_server(() => {
    aino = hire("Aino", "admin")
    (renewed, revoked) = tasks.all(
      () => aino.with_slow_body(1s).post("/accounts/2/token", `{}`),
      () => {
        wait(100ms)
        admin().delete("/accounts/2/token")
      },
    )
    expect revoked.status() == 204 and renewed.status() == 401
  })
}

test "of two admins who dismiss each other at once, one stays" {
  with_server(() => {
    admins = [hire("Aino", "admin"), hire("Eero", "admin")]
    open_connections()
    statuses = tasks.map_index(2, n => admins[n].delete("/accounts/{3 - n}/token").status())
    expect statuses.sorted() == [204, 401]
    for n, client in admins {
      expect client.get("/accounts").status() == if statuses[n] == 204 { 200 } else { 401 }
    }
  })
}
