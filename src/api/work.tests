import keys
import tasks
import server/scenarios { TestClient, kill, start, wait }
import server/test_db
import /src/scenes {
  Crew, building_with_a_car, car_a, column, enter_car, give_verdict, hire, installed_building,
  is_saved, mezzanine, open_connections, quick_work, send_report, submit_draft, test_keys,
  with_server,
}

with scenarios
with Keys, keys.KeyChecks = test_keys()

const path: Str = "/buildings/1/work"

test "each car's work is what the tables show since the revision that it holds" {
  with_server(() => {
    aino = building_with_a_car()
    (riitta, ilkka) = (hire("Riitta", "reviewer"), hire("Ilkka", "installer"))
    for name in ["B", "C", "D"] { _ = enter_car(aino, car_a.named(name)) }

    for floor in [1, 2, 3, 1] {
      _ = give_verdict(riitta, submit_draft(aino), "approve")
      label = aino.get("/buildings/1/draft").text_at("floors.{floor - 1}.label")
      update = json.object().put("id", floor).put("label", "{label}+").finish()
      expect aino.patch("/buildings/1/floors", `{"floors":[` + update + `]}`).status() == 200
    }

    _ = send_report(ilkka, `{"revision":1,"cars":[{"car":4},{"car":2}]}`)
    _ = send_report(ilkka, `{"revision":3,"cars":[{"car":1}]}`)
    _ = send_report(ilkka, `{"revision":2,"cars":[{"car":3}]}`)

    work = ilkka.get(path)
    expect work.int_at("revision") == 4 and work.int_at("cars.size") == 4
    for at, held in [3, 1, 2, 1] {
      sheet = ilkka.get("/buildings/1/tables?car={at + 1}&since={held}").json_at("cars.0")
      expect work.json_at("cars.{at}")
        == sheet.trim_suffix("}") + ",\"installed\":{held},\"urgent\":false}"
      expect work.int_at("cars.{at}.differences.stops.size") == 4 - held
      expect ilkka.get("{path}?car={at + 1}").json_at("cars") == "[{work.json_at("cars.{at}")}]"
    }

    expect ilkka.get("{path}?car=5").status() == 404
    expect ilkka.get("/buildings/2/work").text_at("code") == "nothing_approved"
  })
}

test "all work comes in full pages, however the buildings that are due are spread" {
  with_server(() => {
    aino = building_with_a_car()
    (riitta, ilkka) = (hire("Riitta", "reviewer"), hire("Ilkka", "installer"))
    for _ in 2..=10 { _ = aino.post("/buildings/1/copies", `{"name":"Twin"}`) }
    expect aino.delete("/buildings/5/cars/1").status() == 200
    for id in 1..=10 {
      _ = aino.post("/buildings/{id}/revisions", `{}`)
      if id != 4 {
        _ = riitta.post("/buildings/{id}/revisions/1/review", `{"verdict":"approve"}`)
      }
    }

    for id in [1, 3, 7, 10] {
      _ = ilkka.post("/buildings/{id}/installations", `{"revision":1,"cars":[{"car":1}]}`)
    }

    // These are approved again, and still aren't due.
    for id in [3, 10] {
      _ = aino.post("/buildings/{id}/revisions", `{}`)
      _ = riitta.post("/buildings/{id}/revisions/2/review", `{"verdict":"approve"}`)
    }

    due = [2, 6, 8, 9]
    for limit in 1..=5 {
      var after = ""
      for expected in due.chunks(limit) {
        page = ilkka.get("/work?limit={limit}&after={after}")
        expect column<Int>(page, "items", "id") == expected
        expect page.contains("next") == not expected.has(9)
        if page.contains("next") { after = page.text_at("next") }
      }
    }

    expect ilkka.get("/work?after=nonsense").status() == 400
  })
}

test "a report that races an approval doesn't hide the work that the approval brings" {
  set_time_limit(2m)
  with_server(() => {
    aino = building_with_a_car()
    (riitta, ilkka) = (hire("Riitta", "reviewer"), hire("Ilkka", "installer"))
    _ = give_verdict(riitta, submit_draft(aino), "approve")
    _ = aino.post("/buildings/1/floors", mezzanine)
    (pending, head_start) = (submit_draft(aino), each(0..5))
    open_connections()
    (reported, approved) = tasks.all(
      () => send_report(ilkka, `{"revision":1,"cars":[{"car":1}]}`),
      () => {
        for _ in 0..head_start { _ = riitta.get("/buildings") }
        give_verdict(riitta, pending, "approve")
      },
    )

    expect reported.status() == 201 and approved.status() == 200
    expect quick_work(ilkka)
      == `[{"id":1,"name":"Torni","revision":2,"cars_due":1,"cars_urgent":0}]`
  })
}

test "reports and an approval that arrive at once are all counted, whichever is first" {
  set_time_limit(2m)
  with_server(() => {
    Crew { engineer, reviewer, installer } = installed_building()
    installers = [installer, hire("Iida", "installer")]
    _ = engineer.patch("/buildings/1/floors", `{"floors":[{"id":2,"label":"Aula"}]}`)
    _ = give_verdict(reviewer, submit_draft(engineer), "approve")
    (pending, lead) = (submit_draft(engineer), each(-4..=8))
    open_connections()
    statuses = tasks.map_index(3, n => {
      if n == 0 {
        wait(20ms * max(lead, 0))
        give_verdict(reviewer, pending, "approve").status()
      } else {
        wait(20ms * max(-lead, 0))
        visit = `{"revision":2,"cars":[{"car":N,"from":1}]}`.replace("N", "{n}")
        send_report(installers[n - 1], visit).status()
      }
    })

    expect statuses == [200, 201, 201] and quick_work(installer) == "[]"
  })
}

test "all work stays quick after an approval that needs no visit, and after one that does" {
  with_server(() => {
    Crew { engineer, reviewer, installer } = installed_building()
    expect quick_work(installer) == "[]"
    _ = give_verdict(reviewer, submit_draft(engineer), "approve")
    expect quick_work(installer) == "[]"

    _ = engineer.patch("/buildings/1/floors", `{"floors":[{"id":2,"label":"Aula"}]}`)
    _ = give_verdict(reviewer, submit_draft(engineer), "approve")
    expect quick_work(installer)
      == `[{"id":1,"name":"Torni","revision":3,"cars_due":2,"cars_urgent":0}]`
  })
}

// An older release approves without counting, and counts a report by its own rules.
test "what an older release saves beside this one is counted, and is quick after a restart" {
  with_server(() => {
    Crew { engineer, installer, .. } = installed_building()
    _ = engineer.patch("/buildings/1/floors", `{"floors":[{"id":2,"label":"Aula"}]}`)
    _ = submit_draft(engineer)
    expect is_saved("update revision set status = 'approved', reviewer_id = 3 where number = 2")
    expect_due_across_a_restart(installer, cars: 2)

    expect is_saved("""
      with report as (
        insert into installation (building_id, number, revision, note, installer_id)
        values (1, 2, 2, '', 4)
      ), car as (insert into installed_car values (1, 2, 0, 1, 1, 2))
      update tally set cars_due = 0
      """)
    expect_due_across_a_restart(installer, cars: 1)
  })
}

fn expect_due_across_a_restart(client: TestClient, cars: Int) {
  page = client.get("/work")
  expect page.int_at("items.0.revision") == 2 and page.int_at("items.0.cars_due") == cars

  kill()
  start([])
  expect quick_work(client) == page.json_at("items")
}

test "a building whose plan is damaged doesn't stop the server from starting and counting others" {
  with_server(() => {
    Crew { engineer, reviewer, installer } = installed_building()
    _ = engineer.post("/buildings/1/copies", `{"name":"Twin"}`)
    _ = engineer.post("/buildings/2/revisions", `{}`)
    _ = reviewer.post("/buildings/2/revisions/1/review", `{"verdict":"approve"}`)
    expect is_saved("delete from tally")
    expect is_saved("""
      insert into revision (building_id, number, plan, note, status, engineer_id, reviewer_id)
      values (1, 2, '[]', '', 'approved', 2, 3)
      """)

    kill()
    start([])
    expect installer.get("/buildings/2/work").status() == 200
    expect test_db.rows("select building_id, cars_due from tally") == [["2", "2"]]
  })
}
