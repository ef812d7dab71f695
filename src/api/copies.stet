// Copies a tower into a new building, whose floors may differ from the original's.
import error
import json { Json }
import server/db { Tx }
import server/http { Created }
import server/verbs { Verbs }
import /src/access { Bearer, Engineer }
import /src/drafts
import /src/history
import /src/inputs { NoQuery }
import /src/model/differences { affected_sheets }
import /src/model/floors { FloorUpdate }
import /src/model/ids { FloorId }
import /src/model/names { Name }
import /src/model/plan { NewFloor }
import /src/model/tower { Alterations }
import /src/refusals
import ./edited { Edited }

pub fn add_routes(edit router: http.Router<Bearer>) {
  router.change("POST /buildings/:building/copies", copy_tower)
}

// With no `revision`, it's the draft that's copied.
data NewTower is Json {
  name: Name,
  revision: Int? = none,
  remove_floors: List<FloorId> = [],
  update_floors: List<FloorUpdate> = [],
  insert_floors: List<NewFloor> = [],
}

// The copy has no revisions, since approving one tower says nothing about another.
fn copy_tower(
  engineer: Engineer,
  edit tx: Tx,
  _: NoQuery,
  building: Int,
  new: NewTower,
) -> Created<Edited> {
  revisions = access.revisions_to_copy(engineer)
  original = match new.revision {
    some(number) => error.found(history.find(edit tx, revisions, building, number)).plan.value
    none => drafts.lock(edit tx, engineer, building)
  }

  tower = new.alterations().applied_to(original) catch refusal {
    fail refusals.to_error(refusal.explain(original))
  }

  affected = affected_sheets(original, tower)
  Created(Edited(affected, drafts.add_building(edit tx, engineer, new.name, tower).id.value))
}

fn NewTower.alterations(self) -> Alterations {
  Alterations { removed: @remove_floors, updated: @update_floors, inserted: @insert_floors }
}
