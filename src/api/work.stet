// The work that's left for installers.
import error
import json { Json }
import server/db { Page, Tx }
import server/http { SignedIn }
import server/owned
import server/verbs { Verbs }
import /src/access { Bearer, Building }
import /src/history
import /src/model/ids { CarId }
import /src/model/site { Counts, Installed, Job, Site }
import /src/reports

pub fn add_routes(edit router: http.Router<Bearer>) {
  router.query("GET /work", list_work)
  router.query("GET /buildings/:building/work", show_work)
}

data Wanted is http.Query { car: CarId? = none }
data Work is Json { revision: Int, cars: List<Job> }

fn show_work(_: SignedIn<Bearer>, edit tx: Tx, building: Int, wanted: Wanted) -> Work {
  claim if succeeds {
    last load_site returned found
      and result.revision == found.revision
      and (every job in result.cars { found.calls_for(job) })
      and every car: CarId {
        (any job in result.cars { job.sheet.value.car == car })
          == (found.lists(car) and (wanted.car is none or wanted.car == car))
      }
  }

  site = load_site(edit tx, building)
  cars: List<Job> = match wanted.car {
    some(car) => [error.found(site.job(car))]
    none => site.jobs()
  }

  Work { revision: site.revision, cars }
}

data DueBuilding is Json { id: Int, name: Text, revision: Int, cars_due: Int, cars_urgent: Int }

// SQL can't tell which buildings are due, so this reads them one at a time, which also bounds its
// memory. It goes on past a full page to the next that's due, so the last page has no `next`.
fn list_work(
  caller: SignedIn<Bearer>,
  edit tx: Tx,
  paging: owned.Wanted<100>,
) -> Page<DueBuilding> {
  approved =
    access.buildings(caller).where("id in (select building_id from {access.approved_revisions()})")
  wanted = paging.page()
  var items = List<DueBuilding>(), after = wanted.after
  loop {
    one = tx.page<Building>(approved, "id", db.PageRequest { after, limit: 1 })
    if due_in(edit tx, one.items.first() else break) is some(due) {
      if items.size == wanted.limit { return Page { items, next: after } }
      items.push(due)
    }

    after = one.next else break
  }

  Page { items, next: none }
}

fn due_in(edit tx: Tx, building: Building) -> DueBuilding? {
  claim if succeeds {
    last load_site returned found and match result {
      none => found.counts().cars_due == 0
      some(due) => due.cars_due > 0
        and due.revision == found.revision
        and found.counts() == Counts { cars_due: due.cars_due, cars_urgent: due.cars_urgent }
    }
  }

  site = load_site(edit tx, building.id.value)
  Counts { cars_due, cars_urgent } = site.counts()
  if cars_due == 0 { return none }
  DueBuilding {
    id: building.id.value,
    name: building.name,
    revision: site.revision,
    cars_due,
    cars_urgent,
  }
}

fn load_site(edit tx: Tx, building: Int) -> Site {
  approved = access.approved_revisions()
  latest = history.latest(edit tx, approved, building)
    else fail error.new(404, "Building {building} has no approved revision.", "nothing_approved")

  holdings = reports.holdings(edit tx, building)
  var behind = copy holdings
  behind.retain((_, number) => number != latest.number)
  older = history.excerpts(edit tx, approved, building, behind)

  var controllers = Map<CarId, Installed>()
  for car, number in holdings {
    held = if number == latest.number {
      latest
    } else {
      older.first_where(revision => revision.number == number)
        else panic("a controller holds an approved revision")
    }

    controllers[car] = Installed.of(number, held.plan.value, car)
      else panic("a controller holds a revision that has its car")
  }

  Site { revision: latest.number, latest: latest.plan.value, controllers }
}
