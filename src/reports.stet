// The log of installers' reports, which is all that says what each controller holds.
import error
import sql { Row }
import server/db { Tx }
import server/row
import ./access { Installer }
import ./history
import ./model/ids { CarId }
import ./model/report { ReportedCar, transitions }
import ./sites
import ./tallies

data InstalledCar is Row {
  building_id: Int,
  number: Int,
  position: Int,
  car: CarId,
  held_before: Int?,
  held_after: Int?,
}

// The only way that what a controller holds changes. Returns the report's number.
pub fn add(
  edit tx: Tx,
  installer: Installer,
  building: Int,
  revision: Int,
  cars: [ReportedCar],
  note: Str,
) -> Int {
  claim before sites.load_holdings(_, of) { sites.lock(building: of) returned _ }

  approved = history.find(edit tx, access.approved_revisions(), building, revision)
    else fail error.new(404, "The building has no such approved revision.", "not_approved")

  sites.lock(edit tx, building)
  held = sites.load_holdings(edit tx, building)
  made = transitions(held, revision, approved.plan.value, cars) catch refusal {
    fail refusal.error()
  }

  log = access.installations_to_add(installer)
  number = row.required(
    tx.one<Int>("select coalesce(max(number), 0) + 1 from {log} where building_id = {building}")
  )
  tx.execute("""
    insert into {log} (building_id, number, revision, note, installer_id)
    values ({building}, {number}, {revision}, {note}, {installer.id})
    """)

  rows = List.filled_by(made.size, position => InstalledCar {
    building_id: building,
    number,
    position,
    car: made[position].car,
    held_before: made[position].before,
    held_after: made[position].after,
  })

  _ = tx.insert_all(access.installed_cars_to_add(installer), rows)
  tallies.recount(edit tx, building)
  number
}
