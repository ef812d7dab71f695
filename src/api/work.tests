import keys
import tasks
import server/scenarios { Reply, kill, start }
import /src/model/samples { front }
import /src/scenes {
  Crew, building_with_a_car, car_a, car_serving, column, enter_car, give_verdict, hire,
  installed_building, just_torni, mezzanine, open_connections, outcome, outline, quick_work,
  send_report, submit_draft, test_keys, two_floor_building, with_server,
}

with scenarios
with Keys, keys.KeyChecks = test_keys()

const path: Str = "/buildings/1/work"

test "each car's work is what the tables show since the revision that it holds" {
  with_server(() => {
    aino = building_with_a_car()
    (riitta, ilkka) = (hire("Riitta", "reviewer"), hire("Ilkka", "installer"))
    for name in ["B", "C", "D"] { _ = enter_car(aino, car_a.named(name)) }

    for floor in [1, 2, 3, 1] {
      _ = give_verdict(riitta, submit_draft(aino), "approve")
      label = aino.get("/buildings/1/draft").text_at("floors.{floor - 1}.label")
      update = json.object().put("id", floor).put("label", "{label}+").finish()
      expect aino.patch("/buildings/1/floors", `{"floors":[` + update + `]}`).status() == 200
    }

    _ = send_report(ilkka, `{"revision":1,"cars":[{"car":4},{"car":2}]}`)
    _ = send_report(ilkka, `{"revision":3,"cars":[{"car":1}]}`)
    _ = send_report(ilkka, `{"revision":2,"cars":[{"car":3}]}`)

    work = ilkka.get(path)
    expect work.int_at("revision") == 4 and work.int_at("cars.size") == 4
    for at, held in [3, 1, 2, 1] {
      sheet = ilkka.get("/buildings/1/tables?car={at + 1}&since={held}").json_at("cars.0")
      expect work.json_at("cars.{at}")
        == sheet.trim_suffix("}") + ",\"installed\":{held},\"urgent\":false}"
      expect work.int_at("cars.{at}.differences.stops.size") == 4 - held
      expect ilkka.get("{path}?car={at + 1}").json_at("cars") == "[{work.json_at("cars.{at}")}]"
    }

    expect ilkka.get("{path}?car=5").status() == 404
    expect ilkka.get("/buildings/2/work").text_at("code") == "nothing_approved"
  })
}

fn Crew.work(self) -> Reply { @installer.get(path) }
fn Crew.all_work(self) -> Text { quick_work(@installer) }
fn Crew.report(self, body: Str) -> Text { outcome(send_report(@installer, body)) }

test "a car that's entered again without its controller's emergency return is urgent" {
  with_server(() => {
    crew = installed_building()
    expect crew.engineer.delete("/buildings/1/cars/1").status() == 200
    without_the_lobby = car_serving([front(3), front(4)], emergency_return: front(3))
    expect enter_car(crew.engineer, without_the_lobby.named("a")).int_at("id") == 3
    crew.approve_draft()
    expect outline(crew.work()) == ["1 removed at 1, urgent", "2 unchanged at 1", "3 added"]
    expect crew.all_work() == just_torni(2, due: 2, urgent: 1)

    lobby = "/buildings/1/cars/3/landings/2/front"
    calm: List<Text> = ["1 removed at 1", "2 unchanged at 1", "3 added"]
    expect crew.engineer.put(lobby, "").status() == 200
    crew.approve_draft()
    expect outline(crew.work()) == calm and crew.all_work() == just_torni(3, due: 2, urgent: 0)

    expect crew.engineer.delete(lobby).status() == 200
    expect crew.engineer.patch("/buildings/1/cars/3", `{"name":"C"}`).status() == 200
    crew.approve_draft()
    expect outline(crew.work()) == calm and crew.all_work() == just_torni(4, due: 2, urgent: 0)
  })
}

// ## One building's controllers, from their first visit to a restart

// Each part goes on from the last.
fn Crew.make_the_first_visit(self) {
  expect outcome(@work()) == "404 nothing_approved" and @all_work() == "[]"

  @approve_draft()
  expect outline(@work()) == ["1 added", "2 added"] and not @work().contains("installed")
  expect @all_work() == just_torni(1, due: 2, urgent: 0)

  both = `{"revision":1,"cars":[{"car":1},{"car":2}]}`
  expect send_report(@engineer, both).status() == 403
  expect @report(both) == "201 1"
  expect outline(@work()) == ["1 unchanged at 1", "2 unchanged at 1"] and @all_work() == "[]"
}

fn Crew.skip_a_revision(self) {
  _ = @engineer.post("/buildings/1/floors", mezzanine)
  @approve_draft()
  _ = @engineer.patch("/buildings/1/cars/2", `{"parking_floor":2}`)
  @approve_draft()
  expect @installer.get("/buildings/1/tables").text_at("cars.0.status") == "unchanged"

  work = @work()
  expect work.int_at("revision") == 3 and outline(work) == ["1 changed at 1", "2 changed at 1"]
  expect work.json_at("cars.0.differences")
    == `{"stops":[`
      + `{"after":{"number":2,"floor":3,"label":"M","height_mm":3000,"front":false,"rear":true}},`
      + `{"before":{"number":2,"floor":2,"label":"2","height_mm":6000,"front":true,"rear":false},`
      + `"after":{"number":3,"floor":2,"label":"2","height_mm":6000,"front":true,"rear":false}}],`
      + `"buttons":[`
      + `{"before":{"number":2,"destination":{"stop":2,"floor":2,"label":"2","side":"front"}},`
      + `"after":{"number":2,"destination":{"stop":3,"floor":2,"label":"2","side":"front"}}}]}`
  expect work.json_at("cars.1.differences")
    == `{"stops":[],"buttons":[],"parking":{"after":{"stop":2,"floor":2,"label":"2"}}}`
}

fn Crew.use_stale_sheets(self) {
  expect @report(`{"revision":2,"cars":[{"car":1,"from":1}]}`) == "201 2"
  expect outline(@work()) == ["1 unchanged at 2", "2 changed at 1"]
  expect @all_work() == just_torni(3, due: 1, urgent: 0)

  expect @report(`{"revision":3,"cars":[{"car":2,"from":1},{"car":1,"from":1}]}`)
    == "409 stale_sheet"
  expect outline(@work()) == ["1 unchanged at 2", "2 changed at 1"]
  expect @report(`{"revision":3,"cars":[{"car":2}]}`) == "409 stale_sheet"
  expect @report(`{"revision":99,"cars":[]}`) == "400 no_cars"
}

fn Crew.leave_a_revision_pending(self) {
  before = @work().body
  _ = @engineer.patch("/buildings/1/cars/1", `{"emergency_return":{"floor":3,"side":"rear"}}`)
  _ = @engineer.delete("/buildings/1/cars/1/landings/1/front")
  _ = @engineer.delete("/buildings/1/cars/2")
  _ = enter_car(@engineer, car_serving([front(1)], emergency_return: front(1)).named("C"))
  expect submit_draft(@engineer) == 4 and @work().body == before

  expect @report(`{"revision":4,"cars":[{"car":1,"from":2}]}`) == "404 not_approved"
  expect @report(`{"revision":99,"cars":[{"car":1,"from":2}]}`) == "404 not_approved"
  expect @report(`{"revision":3,"cars":[{"car":3}]}`) == "404 unknown_car"
}

fn Crew.empty_a_removed_car(self) {
  _ = give_verdict(@reviewer, 4, "approve")
  due = outline(@work())
  expect due == ["1 changed at 2, urgent", "2 removed at 1", "3 added"]
  expect @all_work() == just_torni(4, due: 3, urgent: 1)

  @approve_draft()
  expect @installer.get("/buildings/1/tables?car=2").status() == 404 and outline(@work()) == due

  expect @report(`{"revision":5,"cars":[{"car":2,"from":1}]}`) == "201 3"
  expect outline(@work()) == ["1 changed at 2, urgent", "3 added"]
  expect @installer.get("/buildings/1/work?car=2").status() == 404
  expect @report(`{"revision":5,"cars":[{"car":2,"from":5}]}`) == "404 unknown_car"
  expect @report(`{"revision":1,"cars":[{"car":2,"from":5}]}`) == "409 stale_sheet"
}

fn Crew.race_and_go_back(self) {
  rivals = [@installer, hire("Iida", "installer")]
  open_connections()
  outcomes = tasks.map_index(2, n => {
    outcome(send_report(rivals[n], `{"revision":5,"cars":[{"car":1,"from":2}]}`))
  })

  expect outcomes.sorted() == ["201 4", "409 stale_sheet"]
  expect outline(@work()) == ["1 unchanged at 5", "3 added"]

  retrying = @installer.with_header("idempotency-key", "back")
  back = `{"revision":1,"cars":[{"car":1,"from":5}],"note":"Put back"}`
  for _ in 0..2 { expect outcome(send_report(retrying, back)) == "201 5" }
  expect outline(@work()) == ["1 changed at 1, urgent", "3 added"]

  log = @installer.get("/buildings/1/installations?car=1")
  expect column<Int>(log, "items", "number") == [5, 4, 2, 1]
}

fn Crew.copy_and_restart(self) {
  (work, log) = (@work().body, @installer.get("/buildings/1/installations").body)
  _ = @engineer.post("/buildings/1/copies", `{"name":"Twin"}`)
  _ = @engineer.post("/buildings/2/revisions", `{}`)
  _ = @reviewer.post("/buildings/2/revisions/1/review", `{"verdict":"approve"}`)
  expect @installer.get("/buildings/2/installations").json_at("items") == "[]"
  expect outline(@installer.get("/buildings/2/work")) == ["1 added", "3 added"]

  both = `{"revision":1,"cars":[{"car":1},{"car":3}]}`
  expect outcome(@installer.post("/buildings/2/installations", both)) == "201 1"
  expect @work().body == work and @installer.get("/buildings/1/installations").body == log

  kill()
  start([])
  expect @all_work() == just_torni(5, due: 2, urgent: 1)
}

fn Crew.refill_a_removed_car(self) {
  expect @report(`{"revision":3,"cars":[{"car":2}]}`) == "201 6"
  expect outline(@work()) == ["1 changed at 1, urgent", "2 removed at 3", "3 added"]
  expect @all_work() == just_torni(5, due: 3, urgent: 1)
}

test "the work follows what installers report, however many revisions they skip" {
  set_time_limit(2m)
  with_server(() => {
    crew = two_floor_building()
    crew.make_the_first_visit()
    crew.skip_a_revision()
    crew.use_stale_sheets()
    crew.leave_a_revision_pending()
    crew.empty_a_removed_car()
    crew.race_and_go_back()
    crew.copy_and_restart()
    crew.refill_a_removed_car()
  })
}
