// Reads a building's site, which is its latest approved plan and what its controllers hold.
import sql { Row }
import server/db { Tx }
import server/row
import ./access
import ./history
import ./model/ids { CarId }
import ./model/report { Holdings }
import ./model/site { Installed, Site }

// Makes a building's reports and approvals take turns until the commit. It locks the first approved
// revision, which stays the first, and not the building, so that reports and edits don't wait for
// each other. Find or approve a revision before calling this, or there may be nothing to lock.
pub fn lock(edit tx: Tx, building: Int) {
  _ = row.required(tx.one<Int>("""
    select number from {access.approved_revisions_to_lock()} where building_id = {building}
    order by number limit 1 for no key update
    """))
}

data Holding is Row { car: CarId, revision: Int }

pub fn load_holdings(edit tx: Tx, building: Int) -> Holdings {
  rows = tx.all<Holding>("""
    select car, held_after as revision
    from (
      select distinct on (car) car, held_after from {access.installed_cars()}
      where building_id = {building} order by car desc, number desc
    ) newest
    where held_after is not null
    """)
  Map.of(rows, held => (held.car, held.revision))
}

pub fn load(edit tx: Tx, building: Int) -> Site {
  latest = history.latest_approved(edit tx, building)
  holdings = load_holdings(edit tx, building)
  var behind = copy holdings
  behind.retain((_, number) => number != latest.number)
  older = history.excerpts(edit tx, access.approved_revisions(), building, behind)

  var controllers = Map<CarId, Installed>()
  for car, number in holdings {
    held = if number == latest.number {
      latest
    } else {
      older.first_where(revision => revision.number == number)
        else panic("a controller holds an approved revision")
    }

    controllers[car] = Installed.of(number, held.plan.value, car)
      else panic("a controller holds a revision that has its car")
  }

  Site(latest.number, latest.plan.value, controllers)
}
