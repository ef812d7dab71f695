// The work that's left for installers.
import error
import json { Json }
import server/db { Page, Tx }
import server/http { SignedIn }
import server/verbs { Verbs }
import /src/access { Bearer }
import /src/inputs { ByCar, ListQuery, NoBody, Query }
import /src/model/ids { CarId }
import /src/model/site { Job }
import /src/sites
import /src/tallies { DueBuilding }

pub fn add_routes(edit router: http.Router<Bearer>) {
  router.query("GET /work", list_work)
  router.query("GET /buildings/:building/work", show_work)
}

data Work is Json { revision: Int, cars: List<Job> }

fn show_work(
  _: SignedIn<Bearer>,
  edit tx: Tx,
  query: Query<ByCar>,
  _: NoBody,
  building: Int,
) -> Work {
  claim if succeeds {
    last Query<ByCar>.filter returned wanted
      and last sites.load returned found
      and result.revision == found.revision
      and (every job in result.cars { found.calls_for(job) })
      and every car: CarId {
        (any job in result.cars { job.sheet.value.car == car })
          == (found.lists(car) and (wanted.car is none or wanted.car == car))
      }
  }

  asked = query.filter()
  site = sites.load(edit tx, building)
  cars: List<Job> = match asked.car {
    some(car) => [error.found(site.job(car))]
    none => site.jobs()
  }

  Work { revision: site.revision, cars }
}

fn list_work(
  caller: SignedIn<Bearer>,
  edit tx: Tx,
  query: ListQuery,
  _: NoBody,
) -> Page<DueBuilding> {
  tallies.due_buildings(edit tx, caller, query.paging().page())
}
