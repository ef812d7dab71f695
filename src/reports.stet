// The log of installers' reports, which is all that says what each controller holds.
import error
import sql { Row }
import server/db { Tx }
import server/row
import ./access { Installer }
import ./history
import ./model/ids { CarId }
import ./model/report { Holdings, ReportedCar, transitions }
import ./model/site { Installed, Site }
import ./tallies

data Holding is Row { car: CarId, revision: Int }

fn load_holdings(edit tx: Tx, building: Int) -> Holdings {
  rows = tx.all<Holding>("""
    select car, held_after as revision
    from (
      select distinct on (car) car, held_after from {access.installed_cars()}
      where building_id = {building} order by car desc, number desc
    ) newest
    where held_after is not null
    """)
  Map.of(rows, held => (held.car, held.revision))
}

pub fn load_site(edit tx: Tx, building: Int) -> Site {
  approved = access.approved_revisions()
  latest = history.latest(edit tx, approved, building)
    else fail error.new(404, "Building {building} has no approved revision.", "nothing_approved")

  holdings = load_holdings(edit tx, building)
  var behind = copy holdings
  behind.retain((_, number) => number != latest.number)
  older = history.excerpts(edit tx, approved, building, behind)

  var controllers = Map<CarId, Installed>()
  for car, number in holdings {
    held = if number == latest.number {
      latest
    } else {
      older.first_where(revision => revision.number == number)
        else panic("a controller holds an approved revision")
    }

    controllers[car] = Installed.of(number, held.plan.value, car)
      else panic("a controller holds a revision that has its car")
  }

  Site(latest.number, latest.plan.value, controllers)
}

data InstalledCar is Row {
  building_id: Int,
  number: Int,
  position: Int,
  car: CarId,
  held_before: Int?,
  held_after: Int?,
}

// The only way that what a controller holds changes. Returns the report's number.
pub fn add(
  edit tx: Tx,
  installer: Installer,
  building: Int,
  revision: Int,
  cars: [ReportedCar],
  note: Str,
) -> Int {
  claim before load_holdings(_, of) { access.lock_work(building: of) returned _ }

  approved = history.find(edit tx, access.approved_revisions(), building, revision)
    else fail error.new(404, "The building has no such approved revision.", "not_approved")

  access.lock_work(edit tx, building)
  held = load_holdings(edit tx, building)
  made = transitions(held, revision, approved.plan.value, cars) catch refusal {
    fail refusal.error()
  }

  log = access.installations_to_add(installer)
  number = row.required(
    tx.one<Int>("select coalesce(max(number), 0) + 1 from {log} where building_id = {building}")
  )
  tx.execute("""
    insert into {log} (building_id, number, revision, note, installer_id)
    values ({building}, {number}, {revision}, {note}, {installer.id})
    """)

  rows = List.filled_by(made.size, position => InstalledCar {
    building_id: building,
    number,
    position,
    car: made[position].car,
    held_before: made[position].before,
    held_after: made[position].after,
  })

  _ = tx.insert_all(access.installed_cars_to_add(installer), rows)
  tallies.recount(edit tx, building)
  number
}
