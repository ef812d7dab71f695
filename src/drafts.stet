// Each building has one draft: the plan that its engineers are working on.
import error
import json
import sql { Row }
import server/db { Tx }
import server/row
import ./access { Building, Engineer, Planner }
import ./model/plan { Plan }

data DraftRow is Row { id: Int, draft: json.AsText<Plan> }

pub fn add_building(edit tx: Tx, engineer: Engineer, name: Str, take plan: Plan) -> Building {
  row.required(tx.execute_one<Building>("""
    insert into {access.drafts_to_edit(engineer)} (name, draft) values ({name}, {json.AsText(plan)})
    returning id, name
    """))
}

pub fn load(edit tx: Tx, planner: Planner, building: Int) -> Plan {
  error.found(tx.find<DraftRow>(access.drafts(planner), building)).draft.value
}
