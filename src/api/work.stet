// The work that's left for installers.
import error
import json { Json }
import sql { Row }
import server/db { Page, Tx }
import server/http { SignedIn }
import server/owned
import server/verbs { Verbs }
import /src/access { Bearer }
import /src/inputs { NoBody, Only, OnlyPaging }
import /src/model/ids { CarId }
import /src/model/site { Counts, Job }
import /src/sites
import /src/tallies

pub fn add_routes(edit router: http.Router<Bearer>) {
  router.query("GET /work", list_work)
  router.query("GET /buildings/:building/work", show_work)
}

data Wanted is http.Query { car: CarId? = none }
data Work is Json { revision: Int, cars: List<Job> }

fn show_work(
  _: SignedIn<Bearer>,
  edit tx: Tx,
  _: Only<Wanted>,
  _: NoBody,
  building: Int,
  wanted: Wanted,
) -> Work {
  claim if succeeds {
    last sites.load returned found
      and result.revision == found.revision
      and (every job in result.cars { found.calls_for(job) })
      and every car: CarId {
        (any job in result.cars { job.sheet.value.car == car })
          == (found.lists(car) and (wanted.car is none or wanted.car == car))
      }
  }

  site = sites.load(edit tx, building)
  cars: List<Job> = match wanted.car {
    some(car) => [error.found(site.job(car))]
    none => site.jobs()
  }

  Work { revision: site.revision, cars }
}

// `revision` is its latest approved one. It only lacks counts if an older release that shares the
// database has approved or reported since they were taken.
data Candidate is Row { id: Int, name: Text, revision: Int, cars_due: Int?, cars_urgent: Int? }

data DueBuilding is Json { id: Int, name: Text, revision: Int, cars_due: Int, cars_urgent: Int }

// A candidate may turn out not to be due, so this takes them one at a time. It goes on past a full
// page to the next that's due, so that the last page has no `next`.
fn list_work(
  caller: SignedIn<Bearer>,
  edit tx: Tx,
  _: OnlyPaging,
  _: NoBody,
  paging: owned.Wanted<100>,
) -> Page<DueBuilding> {
  wanted = paging.page()
  var items = List<DueBuilding>(), after = wanted.after
  loop {
    one = tx.page<Candidate>(candidates(caller), "id", db.PageRequest { after, limit: 1 })
    building = with_counts(edit tx, one.items.first() else break)
    if building.cars_due > 0 {
      if items.size == wanted.limit { return Page { items, next: after } }
      items.push(building)
    }

    after = one.next else break
  }

  Page { items, next: none }
}

// Returns the buildings with an approved revision, apart from those known to have no car due.
fn candidates(caller: SignedIn<Bearer>) -> sql.Rows<Candidate> {
  """
    select id, name, latest.number as revision, cars_due, cars_urgent
    from {access.buildings(caller)} listed
    cross join lateral (
      select number from {access.approved_revisions()}
      where building_id = listed.id order by number desc limit 1
    ) latest
    left join lateral (
      select cars_due, cars_urgent from {tallies.current()} where building_id = listed.id limit 1
    ) counted on true
    where cars_due is distinct from 0
    """
}

fn with_counts(edit tx: Tx, building: Candidate) -> DueBuilding {
  Counts { cars_due, cars_urgent } = match (building.cars_due, building.cars_urgent) {
    (some(due), some(urgent)) => Counts { cars_due: due, cars_urgent: urgent }
    else => sites.load(edit tx, building.id).counts()
  }

  DueBuilding {
    id: building.id,
    name: building.name,
    revision: building.revision,
    cars_due,
    cars_urgent,
  }
}
