import keys
import server/scenarios { TestClient, anonymous }
import ./scenes { hire, test_keys, with_server }

with scenarios
with Keys, keys.KeyChecks = test_keys()

const for_everyone: List<Text> = ["GET /buildings", "GET /buildings/1/tables"]
const for_reviewers: List<Text> = ["POST /buildings/1/revisions/1/review"]

const for_planners: List<Text> = [
  "GET /buildings/1/draft",
  "GET /buildings/1/draft/tables",
  "GET /buildings/1/revisions",
  "GET /buildings/1/revisions/1/plan",
  "GET /buildings/1/revisions/1/tables",
]

const for_engineers: List<Text> = [
  "POST /buildings",
  "PATCH /buildings/1",
  "POST /buildings/1/copies",
  "POST /buildings/1/revisions",
  "POST /buildings/1/floors",
  "PATCH /buildings/1/floors",
  "DELETE /buildings/1/floors/1",
  "POST /buildings/1/cars",
  "PATCH /buildings/1/cars/1",
  "DELETE /buildings/1/cars/1",
  "PUT /buildings/1/cars/1/landings/1/rear",
  "DELETE /buildings/1/cars/1/landings/1/rear",
  "PUT /buildings/1/cars/1/buttons/1",
  "DELETE /buildings/1/cars/1/buttons/1",
]

fn status_of(client: TestClient, route: Str) -> Int {
  match route.cut(' ') {
    ("GET", some(path)) => client.get(path).status()
    ("POST", some(path)) => client.post(path, `{}`).status()
    ("PUT", some(path)) => client.put(path, `{}`).status()
    ("PATCH", some(path)) => client.patch(path, `{}`).status()
    ("DELETE", some(path)) => client.delete(path).status()
    else => panic("not a route")
  }
}

test "each route admits its own roles, and no others" {
  with_server(() => {
    routes = for_everyone + for_reviewers + for_planners + for_engineers
    for route in routes { expect status_of(anonymous(), route) == 401 }
    for role in Role.all {
      client = hire(role.name, role.name)
      expect routes.filter(route => status_of(client, route) != 403) == match role {
        :installer | :admin => for_everyone
        :reviewer => for_everyone + for_reviewers + for_planners
        :engineer => for_everyone + for_planners + for_engineers
      }
    }
  })
}
