import keys
import tasks
import server/scenarios { TestClient }
import /src/scenes {
  Crew, building_with_a_car, give_verdict, hire, installed_building, is_saved, open_connections,
  submit_draft, test_keys, with_server,
}

with scenarios
with Keys, keys.KeyChecks = test_keys()

// The oldest comes first.
fn statuses(client: TestClient) -> List<Status> {
  listed = json.decode<List<Revision>>(client.get("/buildings/1/revisions").json_at("items"))
  listed.map(revision => revision.status).reversed()
}

test "a revision records who submitted it and who reviewed it" {
  with_server(() => {
    (aino, riitta) = (building_with_a_car(), hire("Riitta", "reviewer"))
    expect give_verdict(riitta, submit_draft(aino), "approve").body
      == `{"number":1,"status":"approved"}`

    listed = riitta.get("/buildings/1/revisions")
    expect listed.text_at("items.0.submitted_by") == "Aino"
    expect listed.text_at("items.0.note") == "From the architect"
    expect listed.text_at("items.0.reviewed_by") == "Riitta"
    expect listed.text_at("items.0.comment") == "Checked"
    expect riitta.get("/buildings/1/revisions/1/plan").body == aino.get("/buildings/1/draft").body
    expect riitta.get("/buildings/2/revisions").status() == 404
    expect give_verdict(riitta, 2, "approve").status() == 404
  })
}

test "a verdict is final, and a new revision supersedes one that has none" {
  with_server(() => {
    (aino, riitta) = (building_with_a_car(), hire("Riitta", "reviewer"))
    for verdict in ["approve", "reject"] { _ = give_verdict(riitta, submit_draft(aino), verdict) }
    expect submit_draft(aino) == 3 and submit_draft(aino) == 4
    for number in 1..=3 {
      for verdict in ["approve", "reject"] {
        expect give_verdict(riitta, number, verdict).text_at("code") == "not_pending"
      }
    }

    expect give_verdict(aino, 4, "approve").status() == 403
    expect statuses(aino) == [:approved, :rejected, :superseded, :pending]
  })
}

test "a rejected revision can be copied, and is listed in pages with the rest, newest first" {
  with_server(() => {
    Crew { engineer, reviewer, .. } = installed_building()
    _ = give_verdict(reviewer, submit_draft(engineer), "reject")
    copied = engineer.post("/buildings/1/copies", `{"name":"B","revision":2}`)
    expect copied.status() == 201 and copied.body == `{"id":2,"cars":[]}`

    path = "/buildings/1/revisions"
    first = engineer.get("{path}?limit=1")
    second = engineer.get("{path}?limit=1&after={first.text_at("next")}")
    for (page, number, status) in [(first, 2, "rejected"), (second, 1, "approved")] {
      expect page.int_at("items.size") == 1 and page.int_at("items.0.number") == number
      expect page.text_at("items.0.status") == status
    }

    expect not second.contains("next")
    for limit in [0, 101] { expect engineer.get("{path}?limit={limit}").status() == 400 }
  })
}

test "of two reviewers who answer at once, the one who is told so decides" {
  with_server(() => {
    (aino, reviewers) =
      (building_with_a_car(), [hire("Riitta", "reviewer"), hire("Risto", "reviewer")])
    number = submit_draft(aino)
    open_connections()
    replies =
      tasks.map_index(2, n => give_verdict(reviewers[n], number, Verdict.all[n].name).status())
    expect replies.sorted() == [200, 409]
    expect statuses(aino) == [if replies[0] == 200 { :approved } else { :rejected }]
  })
}

test "submissions that race an approval get their own numbers, and don't undo it" {
  with_server(() => {
    (aino, riitta) = (building_with_a_car(), hire("Riitta", "reviewer"))
    engineers = [aino, hire("Eero", "engineer"), hire("Elli", "engineer")]
    (first, approver) = (submit_draft(aino), each(0..3))
    open_connections()
    replies = tasks.map_index(3, n => {
      if n == approver {
        give_verdict(riitta, first, "approve")
      } else {
        engineers[n].post("/buildings/1/revisions", `{}`)
      }
    })

    outcome: Status = if replies[approver].status() == 200 { :approved } else { :superseded }
    expect statuses(aino) == [outcome, :superseded, :pending]
  })
}

test "the database itself refuses to rewrite a revision, or to let its engineer approve it" {
  with_server(() => {
    aino = building_with_a_car()
    _ = give_verdict(hire("Riitta", "reviewer"), submit_draft(aino), "approve")
    _ = submit_draft(aino)

    expect is_saved("update revision set note = 'Reworded' where number = 2")
    expect not is_saved("update revision set status = 'rejected' where number = 1")
    expect not is_saved("update revision set plan = 'null' where number = 2")
    expect not is_saved("update revision set status = 'approved' where number = 2")
    expect not is_saved(
      "update revision set status = 'approved', reviewer_id = engineer_id where number = 2"
    )
    expect not is_saved("delete from revision where number = 1")
  })
}

test "the database refuses to renumber or move a revision, or to have two pending" {
  with_server(() => {
    aino = building_with_a_car()
    expect aino.post("/buildings", `{"name":"Another"}`).status() == 201
    _ = submit_draft(aino)

    expect not is_saved("update revision set number = 2")
    expect not is_saved("update revision set building_id = 2")
    for building in [1, 2] {
      expect (building == 2) == is_saved("""
        insert into revision (building_id, number, plan, note, status, engineer_id)
        select {building}, 2, plan, note, 'pending', engineer_id from revision
        """)
    }
  })
}

test "whatever fails, a submission that's retried under its key is saved exactly once" {
  set_time_limit(5m)
  with_server(() => {
    aino = building_with_a_car()
    _ = submit_draft(aino)
    retrying = aino.with_header("idempotency-key", "second")
    _ = simulate(() => retrying.post("/buildings/1/revisions", `{}`))
    expect statuses(aino) is [:pending] | [:superseded, :pending]

    expect retrying.post("/buildings/1/revisions", `{}`).int_at("number") == 2
    expect statuses(aino) == [:superseded, :pending]
  })
}
