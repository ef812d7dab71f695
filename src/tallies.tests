// The counts that `GET /work` gives, through races, restarts and upgrades.
import keys
import tasks
import server/db { Schema }
import server/scenarios { TestClient, kill, start, wait }
import server/test_db
import ./database
import ./main as server
import ./scenes {
  Crew, building_with_a_car, column, give_verdict, hire, installed_building, is_saved, just_torni,
  mezzanine, open_connections, outcome, outline, quick_work, send_report, submit_draft, test_keys,
  with_server,
}

with scenarios
with Keys, keys.KeyChecks = test_keys()

test "all work comes in full pages, however the buildings that are due or uncounted are spread" {
  with_server(() => {
    aino = building_with_a_car()
    (riitta, ilkka) = (hire("Riitta", "reviewer"), hire("Ilkka", "installer"))
    for _ in 2..=10 { _ = aino.post("/buildings/1/copies", `{"name":"Twin"}`) }
    expect aino.delete("/buildings/5/cars/1").status() == 200
    for id in 1..=10 {
      _ = aino.post("/buildings/{id}/revisions", `{}`)
      if id != 4 {
        _ = riitta.post("/buildings/{id}/revisions/1/review", `{"verdict":"approve"}`)
      }
    }

    for id in [1, 3, 7, 10] {
      _ = ilkka.post("/buildings/{id}/installations", `{"revision":1,"cars":[{"car":1}]}`)
    }

    // These are approved again, and still aren't due.
    for id in [3, 10] {
      _ = aino.post("/buildings/{id}/revisions", `{}`)
      _ = riitta.post("/buildings/{id}/revisions/2/review", `{"verdict":"approve"}`)
    }

    uncounted: List<List<Int>> = [[], [1, 2, 3, 5, 6, 7, 8, 9, 10], [3, 6, 10]]
    expect is_saved("delete from tally where building_id = any({each(uncounted)})")

    due = [2, 6, 8, 9]
    for limit in 1..=5 {
      var after = ""
      for expected in due.chunks(limit) {
        page = ilkka.get("/work?limit={limit}&after={after}")
        expect column<Int>(page, "items", "id") == expected
        expect page.contains("next") == not expected.has(9)
        if page.contains("next") { after = page.text_at("next") }
      }
    }

    expect ilkka.get("/work?after=nonsense").status() == 400
  })
}

test "a report that races an approval doesn't hide the work that the approval brings" {
  set_time_limit(2m)
  with_server(() => {
    aino = building_with_a_car()
    (riitta, ilkka) = (hire("Riitta", "reviewer"), hire("Ilkka", "installer"))
    _ = give_verdict(riitta, submit_draft(aino), "approve")
    _ = aino.post("/buildings/1/floors", mezzanine)
    (pending, head_start) = (submit_draft(aino), each(0..5))
    open_connections()
    (reported, approved) = tasks.all(
      () => send_report(ilkka, `{"revision":1,"cars":[{"car":1}]}`),
      () => {
        for _ in 0..head_start { _ = riitta.get("/buildings") }
        give_verdict(riitta, pending, "approve")
      },
    )

    expect reported.status() == 201 and approved.status() == 200
    expect quick_work(ilkka)
      == `[{"id":1,"name":"Torni","revision":2,"cars_due":1,"cars_urgent":0}]`
  })
}

test "reports and an approval that arrive at once are all counted, whichever is first" {
  set_time_limit(2m)
  with_server(() => {
    Crew { engineer, reviewer, installer } = installed_building()
    installers = [installer, hire("Iida", "installer")]
    _ = engineer.patch("/buildings/1/floors", `{"floors":[{"id":2,"label":"Aula"}]}`)
    _ = give_verdict(reviewer, submit_draft(engineer), "approve")
    (pending, lead) = (submit_draft(engineer), each(-4..=8))
    open_connections()
    statuses = tasks.map_index(3, n => {
      if n == 0 {
        wait(20ms * max(lead, 0))
        give_verdict(reviewer, pending, "approve").status()
      } else {
        wait(20ms * max(-lead, 0))
        visit = `{"revision":2,"cars":[{"car":N,"from":1}]}`.replace("N", "{n}")
        send_report(installers[n - 1], visit).status()
      }
    })

    expect statuses == [200, 201, 201] and quick_work(installer) == "[]"
  })
}

test "all work stays quick after an approval that needs no visit, and after one that does" {
  with_server(() => {
    Crew { engineer, reviewer, installer } = installed_building()
    expect quick_work(installer) == "[]"
    _ = give_verdict(reviewer, submit_draft(engineer), "approve")
    expect quick_work(installer) == "[]"

    _ = engineer.patch("/buildings/1/floors", `{"floors":[{"id":2,"label":"Aula"}]}`)
    _ = give_verdict(reviewer, submit_draft(engineer), "approve")
    expect quick_work(installer)
      == `[{"id":1,"name":"Torni","revision":3,"cars_due":2,"cars_urgent":0}]`
  })
}

test "a building whose plan is damaged doesn't stop the server from starting and counting others" {
  with_server(() => {
    Crew { engineer, reviewer, installer } = installed_building()
    _ = engineer.post("/buildings/1/copies", `{"name":"Twin"}`)
    _ = engineer.post("/buildings/2/revisions", `{}`)
    _ = reviewer.post("/buildings/2/revisions/1/review", `{"verdict":"approve"}`)
    expect is_saved("delete from tally")
    approve_a_damaged_plan(building: 1)

    kill()
    start([])
    expect installer.get("/buildings/2/work").status() == 200
    expect test_db.rows("select building_id, cars_due from tally") == [["2", "2"]]
  })
}

test "a building whose plan is damaged doesn't spoil the pages of work that end well before it" {
  with_server(() => {
    Crew { engineer, reviewer, installer } = installed_building()
    for id in 2..=4 {
      _ = engineer.post("/buildings/1/copies", `{"name":"Twin"}`)
      _ = engineer.post("/buildings/{id}/revisions", `{}`)
      _ = reviewer.post("/buildings/{id}/revisions/1/review", `{"verdict":"approve"}`)
    }

    approve_a_damaged_plan(building: 4)
    expect column<Int>(installer.get("/work?limit=1"), "items", "id") == [2]
  })
}

fn approve_a_damaged_plan(building: Int) {
  expect is_saved("""
    insert into revision (building_id, number, plan, note, status, engineer_id, reviewer_id)
    values ({building}, 2, '[]', '', 'approved', 2, 3)
    """)
}

// ## What older releases saved

// The migrations of the last release that kept no reports. The next is "create_installation".
const release_without_reports = database.Migrations.steps[..7]

// Those of the release that first kept tallies. It counted only at a report, and didn't yet call a
// car urgent for being entered again. The next is "add_tally_last_report".
const release_with_first_tallies = database.Migrations.steps[..16]

const approved_before_reports: Sql = """
  insert into account (name, role) values ('Aino', 'engineer'), ('Riitta', 'reviewer');
  insert into building (name, draft) values ('Torni', '\{
    "floors": \{"all": [\{"id": 1, "label": "Aula", "height_mm": 0}], "next_id": 2},
    "cars": [[1, \{"name": "A", "landings": [\{"floor": 1, "side": "front"}], "buttons": [],
      "emergency_return": \{"floor": 1, "side": "front"}}]],
    "next_car_id": 2}');
  insert into revision (building_id, number, plan, note, status, engineer_id, reviewer_id)
  select 1, 1, draft, '', 'approved', 2, 3 from building
  """

test "a building from before reports were kept starts with empty controllers" {
  test_db.run(server.main, release_without_reports, inserts: [approved_before_reports], () => {
    ilkka = hire("Ilkka", "installer")
    expect quick_work(ilkka) == just_torni(1, due: 1, urgent: 0)
    expect outcome(send_report(ilkka, `{"revision":1,"cars":[{"car":1}]}`)) == "201 1"
    expect outline(ilkka.get("/buildings/1/work")) == ["1 unchanged at 1"]
  })
}

// Car 1 was entered again as car 3, and then car 2 was reported, which saved a tally with nothing
// urgent. The draft has since gained a floor whose label has a minus sign, where another has a
// hyphen.
const tallied_by_an_older_rule: Sql = """
  insert into account (name, role)
  values ('Aino', 'engineer'), ('Riitta', 'reviewer'), ('Ilkka', 'installer');
  insert into building (name, draft) values ('Torni', '\{
    "floors": \{"next_id": 5, "all": [
      \{"id": 1, "label": "-1", "height_mm": -3000}, \{"id": 2, "label": "1", "height_mm": 0},
      \{"id": 3, "label": "2", "height_mm": 4000}, \{"id": 4, "label": "3", "height_mm": 8000}]},
    "cars": [
      [1, \{"name": "A", "landings": [\{"floor": 2, "side": "front"}], "buttons": [],
        "emergency_return": \{"floor": 2, "side": "front"}}],
      [2, \{"name": "B", "landings": [\{"floor": 2, "side": "front"}], "buttons": [],
        "emergency_return": \{"floor": 2, "side": "front"}}]],
    "next_car_id": 4}');
  insert into revision (building_id, number, plan, note, status, engineer_id, reviewer_id)
  select 1, 1, draft, '', 'approved', 2, 3 from building;
  update building set draft = jsonb_set(draft, '\{cars,0}', '
    [3, \{"name": "a", "landings": [\{"floor": 3, "side": "front"}], "buttons": [],
      "emergency_return": \{"floor": 3, "side": "front"}}]');
  insert into revision (building_id, number, plan, note, status, engineer_id, reviewer_id)
  select 1, 2, draft, '', 'approved', 2, 3 from building;
  insert into installation (building_id, number, revision, note, installer_id)
  values (1, 1, 1, '', 4), (1, 2, 2, '', 4);
  insert into installed_car (building_id, number, position, car, held_before, held_after)
  values (1, 1, 0, 1, null, 1), (1, 1, 1, 2, null, 1), (1, 2, 0, 2, 1, 2);
  insert into tally (building_id, revision, cars_due, cars_urgent) values (1, 2, 2, 0);
  update building set draft = jsonb_set(
    jsonb_insert(draft, '\{floors,all,0}', '\{"id": 5, "label": "\u{2212}1", "height_mm": -6000}'),
    '\{floors,next_id}', '6')
  """

test "what the first release with tallies saved is still read, and is counted by today's rules" {
  test_db.run(server.main, release_with_first_tallies, inserts: [tallied_by_an_older_rule], () => {
    eero = hire("Eero", "engineer")
    expect quick_work(eero) == just_torni(2, due: 2, urgent: 1)
    expect outline(eero.get("/buildings/1/work"))
      == ["1 removed at 1, urgent", "2 unchanged at 2", "3 added"]

    draft = eero.get("/buildings/1/draft")
    expect draft.int_at("floors.size") == 5
    expect draft.text_at("floors.0.label") == "\u{2212}1"
      and draft.text_at("floors.1.label") == "-1"
  })
}

// An older release approves without counting, and counts a report by its own rules.
test "what an older release saves beside this one is counted, and is quick after a restart" {
  with_server(() => {
    Crew { engineer, installer, .. } = installed_building()
    _ = engineer.patch("/buildings/1/floors", `{"floors":[{"id":2,"label":"Aula"}]}`)
    _ = submit_draft(engineer)
    expect is_saved("update revision set status = 'approved', reviewer_id = 3 where number = 2")
    expect_due_across_a_restart(installer, cars: 2)

    expect is_saved("""
      with report as (
        insert into installation (building_id, number, revision, note, installer_id)
        values (1, 2, 2, '', 4)
      ), car as (insert into installed_car values (1, 2, 0, 1, 1, 2))
      update tally set cars_due = 0
      """)
    expect_due_across_a_restart(installer, cars: 1)
  })
}

fn expect_due_across_a_restart(client: TestClient, cars: Int) {
  page = client.get("/work")
  expect page.int_at("items.0.revision") == 2 and page.int_at("items.0.cars_due") == cars

  kill()
  start([])
  expect quick_work(client) == page.json_at("items")
}
