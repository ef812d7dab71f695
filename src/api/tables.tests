import keys
import server/scenarios
import /src/scenes {
  building_with_a_car, car_a, enter_car, give_verdict, hire, mezzanine, submit_draft, test_keys,
  with_server,
}

with scenarios
with Keys, keys.KeyChecks = test_keys()

const path: Str = "/buildings/1/tables"

test "an installer gets what was submitted, once it's approved, and none of the later edits" {
  with_server(() => {
    aino = building_with_a_car()
    (riitta, ilkka) = (hire("Riitta", "reviewer"), hire("Ilkka", "installer"))
    first = submit_draft(aino)
    expect aino.post("/buildings/1/floors", mezzanine).status() == 201
    expect ilkka.get(path).text_at("code") == "nothing_approved"

    _ = give_verdict(riitta, first, "approve")
    issued = ilkka.get(path)
    expect issued.text_at("cars.0.status") == "added" and not issued.contains("compared_with")
    expect issued.int_at("cars.0.table.stops.size") == 3

    _ = give_verdict(riitta, submit_draft(aino), "reject")
    expect submit_draft(aino) == 3 and submit_draft(aino) == 4
    expect ilkka.get(path).body == issued.body

    other = aino.post("/buildings", `{"name":"Another"}`).int_at("id")
    expect ilkka.get("/buildings/{other}/tables").status() == 404
  })
}

test "the engineer, the reviewer and the installer see the same differences" {
  with_server(() => {
    aino = building_with_a_car()
    (riitta, ilkka) = (hire("Riitta", "reviewer"), hire("Ilkka", "installer"))
    _ = give_verdict(riitta, submit_draft(aino), "approve")
    _ = aino.post("/buildings/1/floors", mezzanine)
    _ = give_verdict(riitta, submit_draft(aino), "reject")

    drafted = aino.get("/buildings/1/draft/tables").json_at("cars")
    reviewed = riitta.get("/buildings/1/revisions/{submit_draft(aino)}/tables").json_at("cars")
    _ = give_verdict(riitta, 3, "approve")
    issued = ilkka.get(path)
    expect issued.json_at("cars") == drafted and issued.json_at("cars") == reviewed

    expect issued.int_at("revision") == 3 and issued.int_at("compared_with") == 1
    expect issued.int_at("cars.0.differences.stops.size") == 2
    expect issued.json_at("cars.0.differences.stops.0")
      == `{"after":{"number":3,"floor":4,"label":"M","height_mm":3000,"front":false,"rear":true}}`
    expect issued.json_at("cars.0.differences.buttons")
      == `[{"before":{"number":3,"destination":{"stop":3,"floor":3,"label":"2","side":"front"}},`
        + `"after":{"number":3,"destination":{"stop":4,"floor":3,"label":"2","side":"front"}}}]`
    expect aino.get("/buildings/1/draft/tables").text_at("cars.0.status") == "unchanged"
  })
}

test "an installer can ask for one car, and for what changed since an older approved revision" {
  with_server(() => {
    aino = building_with_a_car()
    (riitta, ilkka) = (hire("Riitta", "reviewer"), hire("Ilkka", "installer"))
    _ = give_verdict(riitta, submit_draft(aino), "approve")
    _ = aino.post("/buildings/1/floors", mezzanine)
    for verdict in ["reject", "approve"] { _ = give_verdict(riitta, submit_draft(aino), verdict) }
    _ = enter_car(aino, car_a.named("B"))
    _ = give_verdict(riitta, submit_draft(aino), "approve")

    expect ilkka.get("{path}?car=1").text_at("cars.0.status") == "unchanged"
    expect ilkka.get("{path}?car=1&since=1").text_at("cars.0.status") == "changed"
    expect ilkka.get("{path}?car=2").text_at("cars.0.status") == "added"
    expect ilkka.get("{path}?car=3").status() == 404
    for since in [0, 2, 4, 5] {
      expect ilkka.get("{path}?since={since}").text_at("field") == "since"
    }
  })
}
