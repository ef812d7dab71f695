import json
import keys
import server/scenarios { Reply }
import /src/scenes { Crew, installed_building, test_keys, with_server }

with scenarios
with Keys, keys.KeyChecks = test_keys()

fn expect_refused(reply: Reply, field: Str, why: Str) {
  expect reply.status() == 400 and reply.text_at("field") == field
  expect reply.text_at("error") == "{field}: {why}"
}

test "a revision's note and a review's comment have up to 2,000 characters" {
  with_server(() => {
    Crew { engineer, reviewer, .. } = installed_building()
    (path, why) = ("/buildings/1/revisions", "must have at most 2000 characters")
    expect_refused(engineer.post(path, note_of(2001)), "note", why)
    submitted = engineer.post(path, note_of(2000))
    expect submitted.status() == 201 and submitted.int_at("number") == 2

    expect_refused(reviewer.post("{path}/2/review", rejection_of(2001)), "comment", why)
    expect reviewer.post("{path}/2/review", rejection_of(2000)).status() == 200
  })
}

fn note_of(chars: Int) -> Text { json.object().put("note", "ä".repeat(chars)).finish() }

fn rejection_of(chars: Int) -> Text {
  json.object().put("verdict", "reject").put("comment", "ä".repeat(chars)).finish()
}

test "a NUL is refused ahead of an unknown building in a report, and after it in a revision" {
  with_server(() => {
    Crew { engineer, installer, .. } = installed_building()
    expect engineer.post("/buildings/9/revisions", `{"note":"\u0000"}`).status() == 404
    expect engineer.post("/buildings/1/revisions", `{"note":"\u0000"}`).status() == 400

    visit = `{"revision":1,"cars":[{"car":1}],"note":"\u0000"}`
    refused = installer.post("/buildings/9/installations", visit)
    expect_refused(refused, "note", "must have at most 2,000 characters, and no NUL")
  })
}
