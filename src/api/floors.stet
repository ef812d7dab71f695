// Engineers insert, relabel, move and remove a draft's floors.
import json { Json }
import server/db { Tx }
import server/http { Created }
import server/verbs { Verbs }
import /src/access { Bearer, Engineer }
import /src/drafts
import /src/inputs { NoBody, NoQuery }
import /src/model/floors { FloorUpdate }
import /src/model/ids { FloorId }
import /src/model/plan { NewFloor }
import ./edited { Edited }

pub fn add_routes(edit router: http.Router<Bearer>) {
  router.change("POST /buildings/:building/floors", insert_floor)
  router.change("PATCH /buildings/:building/floors", update_floors)
  router.change("DELETE /buildings/:building/floors/:floor", remove_floor)
}

fn insert_floor(
  engineer: Engineer,
  edit tx: Tx,
  _: NoQuery,
  building: Int,
  new: NewFloor,
) -> Created<Edited> {
  (id, affected) = drafts.change(edit tx, engineer, building, draft => draft.insert_floor(new))
  Created(Edited(affected, Int(id)))
}

data FloorUpdates is Json { floors: List<FloorUpdate> }

fn update_floors(
  engineer: Engineer,
  edit tx: Tx,
  _: NoQuery,
  building: Int,
  body: FloorUpdates,
) -> Edited {
  (_, affected) =
    drafts.change(edit tx, engineer, building, draft => draft.update_floors(body.floors))
  Edited(affected)
}

fn remove_floor(
  engineer: Engineer,
  edit tx: Tx,
  _: NoQuery,
  _: NoBody,
  building: Int,
  floor: FloorId,
) -> Edited {
  (_, affected) = drafts.change(edit tx, engineer, building, draft => draft.remove_floor(floor))
  Edited(affected)
}
