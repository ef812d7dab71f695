// Reads the plans that were frozen as revisions.
import error
import json
import sql { Row }
import server/db { Tx }
import ./access { Revisions }
import ./model/ids { CarId }
import ./model/plan { Plan }

pub data Snapshot is Row { number: Int, plan: json.AsText<Plan> }

// Returns the building's newest revision among `revisions`.
pub fn latest(edit tx: Tx, revisions: sql.Rows<Revisions>, building: Int) -> Snapshot? {
  tx.one<Snapshot>(
    "select number, plan from {revisions} where building_id = {building} order by number desc limit 1"
  )
}

pub fn latest_approved(edit tx: Tx, building: Int) -> Snapshot {
  latest(edit tx, access.approved_revisions(), building)
    else fail error.new(404, "Building {building} has no approved revision.", "nothing_approved")
}

pub fn find(edit tx: Tx, revisions: sql.Rows<Revisions>, building: Int, number: Int) -> Snapshot? {
  latest(edit tx, revisions.where("number = {number}"), building)
}

// Returns each revision that `wanted` names, with all of its floors but only the cars that name it.
// Every car may name a different one, and the largest plans would take too long to read whole.
// `#>` and `offset 0` have Postgres decompress each plan once, and not twice.
pub fn excerpts(
  edit tx: Tx,
  revisions: sql.Rows<Revisions>,
  building: Int,
  wanted: Map<CarId, Int>,
) -> List<Snapshot> {
  if wanted.is_empty() { return [] }

  tx.all<Snapshot>("""
    select number, jsonb_set(whole, '\{cars}',
      jsonb_path_query_array(whole, 'strict $.cars[*] ? (@[0] == $ids[*])', chosen)) as plan
    from (
      select number, jsonb_build_object('ids', array_agg(car)) as chosen
      from unnest({wanted.keys()}::bigint[], {wanted.values()}::bigint[]) as pair (car, number)
      group by number
    ) wanted, lateral (
      select plan #> '\{}' as whole from {revisions}
      where building_id = {building} and number = wanted.number offset 0
    ) found
    """)
}
