// Each building has one draft: the plan that its engineers are working on.
import error
import json
import sql { Row }
import server/db { Tx }
import server/row
import ./access { Building, Engineer, Planner }
import ./model/differences { Sheet, affected_sheets }
import ./model/plan { Plan }
import ./model/refusal { Refusal }
import ./refusals

data DraftRow is Row { id: Int, draft: json.AsText<Plan> }

pub fn add_building(edit tx: Tx, engineer: Engineer, name: Str, take plan: Plan) -> Building {
  row.required(tx.execute_one<Building>("""
    insert into {access.drafts_to_edit(engineer)} (name, draft) values ({name}, {json.AsText(plan)})
    returning id, name
    """))
}

pub fn load(edit tx: Tx, planner: Planner, building: Int) -> Plan {
  error.found(tx.find<DraftRow>(access.drafts(planner), building)).draft.value
}

// The only way that a draft changes. It stays locked from before it's read until the commit, so two
// engineers' edits can't overwrite each other. Returns what `apply` does, and the sheets of the
// cars that it affected.
pub fn change<T: Owned>(
  edit tx: Tx,
  engineer: Engineer,
  building: Int,
  apply: pure fn(edit Plan) -> T fails Refusal,
) -> (T, List<Sheet>) {
  before = lock(edit tx, engineer, building)
  var after = copy before
  outcome = apply(edit after) catch refusal { fail refusals.to_error(refusal.explain(before)) }
  affected = affected_sheets(before, after)

  tx.must_change("""
    update {access.drafts_to_edit(engineer)} set draft = {json.AsText(after)} where id = {building}
    """)
  (outcome, affected)
}

// Returns the draft, which nobody else can then change until the commit.
pub fn lock(edit tx: Tx, engineer: Engineer, building: Int) -> Plan {
  error.found(tx.find_for_update<DraftRow>(access.drafts_to_edit(engineer), building)).draft.value
}
