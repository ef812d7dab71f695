// Compares the whole server with a plain list of buildings. Every building is read back after each
// action, so work on one that reaches another is noticed.
import json
import keys
import server/scenarios { Reply, TestClient }
import ./model/ids { CarId }
import ./model/plan { Door, NewFloor }
import ./model/report { ReportedCar }
import ./scenes { building_with_a_car, column, hire, quick_work, test_keys, with_server }

with scenarios
with Keys, keys.KeyChecks = test_keys()

// With so few, buildings often have revisions with the same number.
type BuildingId = Int where 1 <= it <= 4
type Number = Int where 1 <= it <= 4

type Action =
  | rename
  | add_top_floor
  | submit
  | approve(Number)
  | reject(Number)
  | copy_draft
  | copy_revision(Number)
  | install(Number, Number?)

// A plan is modeled by its floors' labels. The one car stops at them all.
data ModelRevision { labels: List<Text>, status: Text }

// `installed` has each report's revision, so the controller holds the last of them.
data ModelBuilding {
  name: Text,
  labels: List<Text>,
  revisions: List<ModelRevision> = [],
  installed: List<Int> = [],
}

// Returns the latest approved revision whose number is below `limit`.
fn ModelBuilding.approved_before(self, limit: Int) -> Int? {
  (try @revisions[..limit - 1].find_last_where(revision => revision.status == "approved")) + 1
}

fn ModelBuilding.labels_held(self) -> List<Text> {
  @revisions[(@installed.last() else return []) - 1].labels
}

data Team {
  engineer: TestClient,
  reviewer: TestClient,
  installer: TestClient,
  buildings: List<ModelBuilding>,
  actions_taken: Int = 0,
}

fn Team.new() -> Team {
  Team {
    engineer: building_with_a_car(),
    reviewer: hire("Riitta", "reviewer"),
    installer: hire("Ilkka", "installer"),
    buildings: [ModelBuilding { name: "Torni", labels: ["K", "1", "2"] }],
  }
}

// ## Acting

// Each action has a word of its own for a name or a label, so no two can be mistaken.
fn Team.act(edit self, id: BuildingId, action: Action) {
  @actions_taken += 1
  word = "N{@actions_taken}"
  expect @send(id, action, word).status() == @follow(id, action, word)
}

fn Team.send(self, id: BuildingId, action: Action, word: Str) -> Reply {
  path = "/buildings/{id}"
  named = json.object().put("name", word)
  match action {
    :rename => @engineer.patch(path, named.finish())
    :add_top_floor => {
      door = Door { car: CarId(1), side: :front }
      floor = NewFloor { label: word, height_mm: 6000 + 3000 * @actions_taken, doors: [door] }
      @engineer.post("{path}/floors", json.encode(floor))
    }
    :submit => @engineer.post("{path}/revisions", `{}`)
    :approve(number) => @reviewer.post("{path}/revisions/{number}/review", `{"verdict":"approve"}`)
    :reject(number) => @reviewer.post("{path}/revisions/{number}/review", `{"verdict":"reject"}`)
    :copy_draft => @engineer.post("{path}/copies", named.finish())
    :copy_revision(number) =>
      @engineer.post("{path}/copies", named.put("revision", number).finish())
    :install(number, from) => {
      cars: List<ReportedCar> = [ReportedCar { car: CarId(1), from }]
      @installer.post(
        "{path}/installations",
        json.object().put("revision", number).put("cars", cars).finish(),
      )
    }
  }
}

// Returns the status that the server should reply with.
fn Team.follow(edit self, id: BuildingId, action: Action, word: Str) -> Int {
  edit building = @buildings.get(id - 1) else return 404
  match action {
    :rename => {
      building.name = word
      204
    }
    :add_top_floor => {
      building.labels.push(word)
      201
    }
    :submit => {
      for edit revision in building.revisions {
        if revision.status == "pending" { revision.status = "superseded" }
      }

      building.revisions.push(ModelRevision { labels: building.labels, status: "pending" })
      201
    }
    :approve(number) | :reject(number) => {
      edit revision = building.revisions.get(number - 1) else return 404
      if revision.status != "pending" { return 409 }
      revision.status = if action is :approve(_) { "approved" } else { "rejected" }
      200
    }
    :copy_draft => {
      tower = ModelBuilding { name: word, labels: building.labels }
      @buildings.push(tower)
      201
    }
    :copy_revision(number) => {
      revision = building.revisions.get(number - 1) else return 404
      tower = ModelBuilding { name: word, labels: revision.labels }
      @buildings.push(tower)
      201
    }
    :install(number, from) => {
      if building.revisions.get(number - 1)?.status != "approved" { return 404 }
      if from != building.installed.last() { return 409 }
      building.installed.push(number)
      201
    }
  }
}

// ## Reading back

fn number_in(reply: Reply, field: Str) -> Int? { json.parse(reply.body).at(field).opt_int() }

fn Team.expect_agreement(self) {
  names = column<Text>(@installer.get("/buildings"), "items", "name")
  expect names == @buildings.map(building => building.name)
  for at, building in @buildings { @expect_building("/buildings/{at + 1}", building) }
  @expect_all_work()
}

fn Team.expect_all_work(self) {
  var due = List<Text>()
  for at, building in @buildings {
    latest = building.approved_before(building.revisions.size + 1) else continue
    if building.labels_held() == building.revisions[latest - 1].labels { continue }
    item = json.object().put("id", at + 1).put("name", building.name).put("revision", latest)
    due.push(item.put("cars_due", 1).put("cars_urgent", 0).finish())
  }

  expect quick_work(@installer) == "[{due.join(",")}]"
}

fn Team.expect_building(self, path: Str, building: ModelBuilding) {
  expect column<Text>(@engineer.get("{path}/draft"), "floors", "label") == building.labels
  latest = building.approved_before(building.revisions.size + 1)
  expect_tables(@engineer.get("{path}/draft/tables"), building, none, latest)

  statuses = column<Text>(@reviewer.get("{path}/revisions"), "items", "status")
  expect statuses.reversed() == building.revisions.map(revision => revision.status)
  for at, revision in building.revisions {
    number = at + 1
    plan = @reviewer.get("{path}/revisions/{number}/plan")
    expect column<Text>(plan, "floors", "label") == revision.labels
    proposed = @reviewer.get("{path}/revisions/{number}/tables")
    expect_tables(proposed, building, number, building.approved_before(number))
  }

  log = @installer.get("{path}/installations")
  expect column<Int>(log, "items", "revision") == building.installed.reversed()

  if latest is some(number) {
    @expect_issued("{path}/tables", building, number)
    expect_work(@installer.get("{path}/work"), building, number)
  } else {
    expect @installer.get("{path}/tables").text_at("code") == "nothing_approved"
    expect @installer.get("{path}/work").text_at("code") == "nothing_approved"
  }
}

fn expect_work(reply: Reply, building: ModelBuilding, latest: Int) {
  expect reply.int_at("revision") == latest
  expect json.parse(reply.json_at("cars.0")).at("installed").opt_int() == building.installed.last()

  labels = building.revisions[latest - 1].labels
  expect column<Text>(reply, "cars.0.table.stops", "label") == labels
  expect column<Text>(reply, "cars.0.differences.stops", "after.label")
    == labels[building.labels_held().size..]
}

fn Team.expect_issued(self, path: Str, building: ModelBuilding, number: Int) {
  expect_tables(@installer.get(path), building, number, building.approved_before(number))
  for since in 1..=building.revisions.size {
    reply = @installer.get("{path}?since={since}")
    if since < number and building.revisions[since - 1].status == "approved" {
      expect_tables(reply, building, number, since)
    } else {
      expect reply.text_at("field") == "since"
    }
  }
}

// With no `number`, these are the draft's. Floors are only added at the top, so the differences are
// the floors that the baseline lacks.
fn expect_tables(reply: Reply, building: ModelBuilding, number: Int?, baseline: Int?) {
  expect number_in(reply, "revision") == number and number_in(reply, "compared_with") == baseline

  labels = if number is some(n) { building.revisions[n - 1].labels } else { building.labels }
  known = if baseline is some(n) { building.revisions[n - 1].labels.size } else { 0 }
  expect column<Text>(reply, "cars.0.table.stops", "label") == labels
  expect column<Text>(reply, "cars.0.differences.stops", "after.label") == labels[known..]
}

// ## Tests

// Buildings 1 to 3 each have an approved revision that's installed, a pending one and a later
// draft. No two of those nine plans are alike.
fn busy_team() -> Team {
  var team = Team()
  for _ in 0..2 { team.act(1, :copy_draft) }
  history: List<Action> = [
    :add_top_floor,
    :submit,
    :approve(1),
    :install(1, none),
    :add_top_floor,
    :submit,
    :add_top_floor,
  ]
  for action in history {
    for id in 1..=3 { team.act(id, action) }
  }

  team
}

test "work on one building leaves those with lower and higher ids alone" {
  set_time_limit(2m)
  with_server(() => {
    var team = busy_team()
    team.expect_agreement()
    work: List<Action> = [
      :rename,
      :reject(2),
      :submit,
      :add_top_floor,
      :submit,
      :approve(4),
      :install(4, 1),
      :install(1, 4),
      :copy_revision(2),
      :copy_draft,
    ]
    for action in work {
      team.act(2, action)
      team.expect_agreement()
    }
  })
}

type Actions = List<(BuildingId, Action)> where it.size <= 8

test "after any work, the server agrees with a plain list of buildings" (actions: Actions) {
  set_time_limit(5m)
  with_server(() => {
    var team = busy_team()
    for (id, action) in actions {
      team.act(id, action)
      team.expect_agreement()
    }
  })
}
