import json { Json }
import server/db { Page, Tx }
import server/http { Created, SignedIn }
import server/verbs { Verbs }
import /src/access { Bearer, Building, Engineer, Planner }
import /src/drafts
import /src/inputs { ListQuery, NoBody, NoQuery }
import /src/model/names { Name }
import /src/model/plan { Plan }
import ./plan_view { PlanView }

pub fn add_routes(edit router: http.Router<Bearer>) {
  router.read("GET /buildings", list_buildings)
  router.change("POST /buildings", add_building)
  router.change("PATCH /buildings/:building", rename_building)
  router.query("GET /buildings/:building/draft", show_draft)
}

data Named is Json { name: Name }

fn list_buildings(caller: SignedIn<Bearer>, query: ListQuery, _: NoBody) -> Page<Building> {
  db.page<Building>(access.buildings(caller), "id", query.paging().page())
}

fn add_building(engineer: Engineer, edit tx: Tx, _: NoQuery, new: Named) -> Created<Building> {
  Created(drafts.add_building(edit tx, engineer, new.name, Plan()))
}

fn rename_building(engineer: Engineer, edit tx: Tx, _: NoQuery, building: Int, new: Named) {
  tx.must_change(
    "update {access.drafts_to_edit(engineer)} set name = {new.name} where id = {building}"
  )
}

fn show_draft(planner: Planner, edit tx: Tx, _: NoQuery, _: NoBody, building: Int) -> PlanView {
  PlanView(drafts.load(edit tx, planner, building))
}
