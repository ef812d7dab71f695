import keys
import tasks
import server/scenarios { TestClient, wait }
import server/test_db
import /src/model/ids { CarId }
import /src/scenes {
  building_with_a_car, car_a, column, enter_car, give_verdict, hire, is_saved, open_connections,
  send_report, submit_draft, test_keys, with_server,
}

with scenarios
with Keys, keys.KeyChecks = test_keys()

// Revisions 1 and 2 are approved, and have cars 1 and 2. The next three have car 3 too, and are
// rejected, superseded and pending. Returns an installer.
fn ready_to_install() -> TestClient {
  (aino, riitta) = (building_with_a_car(), hire("Riitta", "reviewer"))
  expect enter_car(aino, car_a.named("B")).status() == 201
  for _ in 0..2 { _ = give_verdict(riitta, submit_draft(aino), "approve") }
  expect enter_car(aino, car_a.named("C")).status() == 201
  _ = give_verdict(riitta, submit_draft(aino), "reject")
  for _ in 0..2 { _ = submit_draft(aino) }
  hire("Ilkka", "installer")
}

const first_visit: Str = `{"revision":1,"cars":[{"car":2},{"car":1}]}`

fn count_saved() -> (Int, Int) {
  (
    test_db.rows("select number from installation").size,
    test_db.rows("select car from installed_car").size,
  )
}

test "a report is refused by the first rule that applies, and then nothing is saved" {
  with_server(() => {
    ilkka = ready_to_install()
    expect send_report(ilkka, `{"revision":1,"cars":[{"car":1}]}`).body == `{"number":1}`

    for malformed in [
      `{"cars":[{"car":1}]}`,
      `{"revision":99,"cars":[]}`,
      `{"revision":99,"cars":[{"from":1}]}`,
      `{"revision":99,"cars":[{"car":1,"form":1}]}`,
      `{"revision":99,"cars":[{"car":9},{"car":2},{"car":9,"from":1}]}`,
      `{"revision":99,"cars":[{"car":9}],"note":"\u0000"}`,
      `{"revision":99,"cars":[{"car":9}],"note":"` + "ä".repeat(2001) + `"}`,
    ] {
      expect send_report(ilkka, malformed).status() == 400
    }

    missing = ilkka.post("/buildings/2/installations", first_visit)
    expect missing.status() == 404 and missing.text_at("code") == "not_approved"
    for revision in [0, 3, 4, 5, 99] {
      refused = send_report(ilkka, `{"cars":[{"car":1},{"car":9}],"revision":` + "{revision}}")
      expect refused.status() == 404 and refused.body == missing.body
    }

    unknown = send_report(ilkka, `{"revision":2,"cars":[{"car":2},{"car":1},{"car":3}]}`)
    expect unknown.status() == 404 and unknown.text_at("code") == "unknown_car"

    stale = send_report(ilkka, first_visit)
    expect stale.status() == 409 and stale.text_at("code") == "stale_sheet"
    expect stale.text_at("error") == "The controller of the car with id 1 holds revision 1."
    expect send_report(ilkka, `{"revision":2,"cars":[{"car":2,"from":1}]}`).text_at("error")
      == "The controller of the car with id 2 is empty."

    expect count_saved() == (1, 1)
    longest = `{"revision":2,"cars":[{"car":2}],"note":"` + "ä".repeat(2000) + `"}`
    expect send_report(ilkka, longest).body == `{"number":2}`
  })
}

test "the log has each report as it was sent, newest first, in pages and by car" {
  with_server(() => {
    (ilkka, iida, path) =
      (ready_to_install(), hire("Iida", "installer"), "/buildings/1/installations")
    expect ilkka.get(path).body == `{"items":[]}`
    expect ilkka.get("/buildings/2/installations").status() == 404

    _ = send_report(ilkka, first_visit)
    _ = send_report(ilkka, `{"revision":2,"cars":[{"car":2,"from":1}]}`)
    wait(1m)
    _ = send_report(iida, `{"revision":2,"cars":[{"car":1,"from":1}],"note":"Yöllä"}`)

    log = ilkka.get(path)
    expect column<Int>(log, "items", "number") == [3, 2, 1]
    time = log.text_at("items.0.installed_at")
    expect time.starts_with("2027-03-01T09:01:")
    expect log.json_at("items.0").replace(time, "then")
      == `{"number":3,"revision":2,"cars":[{"car":1,"from":1}],"note":"Yöllä",`
        + `"installed_by":"Iida","installed_at":"then"}`
    expect log.json_at("items.2.cars") == `[{"car":2},{"car":1}]`
    expect log.text_at("items.2.note") == "" and log.text_at("items.2.installed_by") == "Ilkka"

    expect column<Int>(ilkka.get("{path}?car=2"), "items", "number") == [2, 1]
    expect column<Int>(ilkka.get("{path}?car=3"), "items", "number") == []
    newest = ilkka.get("{path}?car=1&limit=1")
    rest = ilkka.get("{path}?car=1&limit=1&after={newest.text_at("next")}")
    expect column<Int>(newest, "items", "number") == [3]
    expect column<Int>(rest, "items", "number") == [1] and not rest.contains("next")
  })
}

test "of installers who report a car at once, one is accepted, and other cars' reports are too" {
  with_server(() => {
    installers = [ready_to_install()] + List.filled_by(5, n => hire("Rival {n}", "installer"))
    open_connections()
    replies = tasks.map_index(6, n => {
      cars = [ReportedCar { car: CarId(1 + n / 3) }]
      send_report(installers[n], json.encode(Visit { revision: 1 + n % 2, cars }))
    })

    for rivals in replies.chunks(3) {
      expect rivals.map(reply => reply.status()).sorted() == [201, 409, 409]
    }

    accepted = replies.filter(reply => reply.status() == 201)
    expect accepted.map(reply => reply.int_at("number")).sorted() == [1, 2]
    expect count_saved() == (2, 2)
  })
}

test "whatever fails, a report that's retried under its key is saved whole, and exactly once" {
  set_time_limit(5m)
  with_server(() => {
    ilkka = ready_to_install()
    _ = send_report(ilkka, first_visit)

    // Without its key, this would be accepted any number of times.
    again = `{"revision":1,"cars":[{"car":1,"from":1},{"car":2,"from":1}]}`
    retrying = ilkka.with_header("idempotency-key", "second")
    reply = simulate(() => send_report(retrying, again))
    saved = count_saved()
    expect saved == (2, 4) or (saved == (1, 2) and reply.end is not :status(201))

    expect send_report(retrying, again).body == `{"number":2}`
    expect count_saved() == (2, 4)
  })
}

test "the database itself refuses to rewrite a report, or to save one that breaks the rules" {
  with_server(() => {
    _ = send_report(ready_to_install(), first_visit)
    for revision in [3, 4, 5, 99, 2] {
      expect (revision == 2) == is_saved("""
        insert into installation (building_id, number, revision, note, installer_id)
        values (1, 2, {revision}, '', 4)
        """)
    }

    expect not is_saved("update installation set note = 'Reworded'")
    expect not is_saved("delete from installation where number = 2")
    expect not is_saved("update installed_car set held_after = null")
    expect not is_saved("delete from installed_car")

    changes: List<(Int?, Int)> = [(none, 2), (2, 2), (1, 3), (1, 2)]
    for (before, after) in changes {
      expect (before == 1 and after == 2) == is_saved("""
        insert into installed_car (building_id, number, position, car, held_before, held_after)
        values (1, 2, 0, 1, {before}, {after})
        """)
    }
  })
}
