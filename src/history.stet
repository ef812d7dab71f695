// Reads the plans that were frozen as revisions.
import json
import sql { Row }
import server/db { Tx }
import ./access { Revisions }
import ./model/plan { Plan }

pub data Snapshot is Row { number: Int, plan: json.AsText<Plan> }

// Returns the building's newest revision among `revisions`.
pub fn latest(edit tx: Tx, revisions: sql.Rows<Revisions>, building: Int) -> Snapshot? {
  tx.one<Snapshot>(
    "select number, plan from {revisions} where building_id = {building} order by number desc limit 1"
  )
}

pub fn find(edit tx: Tx, revisions: sql.Rows<Revisions>, building: Int, number: Int) -> Snapshot? {
  latest(edit tx, revisions.where("number = {number}"), building)
}
