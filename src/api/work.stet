// The work that's left for installers.
import error
import json { Json }
import server/db { Tx }
import server/http { SignedIn }
import server/verbs { Verbs }
import /src/access { Bearer }
import /src/history
import /src/model/ids { CarId }
import /src/model/site { Installed, Job, Site }
import /src/reports

pub fn add_routes(edit router: http.Router<Bearer>) {
  router.query("GET /buildings/:building/work", show_work)
}

data Wanted is http.Query { car: CarId? = none }
data Work is Json { revision: Int, cars: List<Job> }

fn show_work(_: SignedIn<Bearer>, edit tx: Tx, building: Int, wanted: Wanted) -> Work {
  claim if succeeds {
    last load_site returned found
      and result.revision == found.revision
      and (every job in result.cars { found.calls_for(job) })
      and every car: CarId {
        (any job in result.cars { job.sheet.value.car == car })
          == (found.lists(car) and (wanted.car is none or wanted.car == car))
      }
  }

  site = load_site(edit tx, building)
  cars: List<Job> = match wanted.car {
    some(car) => [error.found(site.job(car))]
    none => site.jobs()
  }

  Work { revision: site.revision, cars }
}

fn load_site(edit tx: Tx, building: Int) -> Site {
  approved = access.approved_revisions()
  latest = history.latest(edit tx, approved, building)
    else fail error.new(404, "Building {building} has no approved revision.", "nothing_approved")

  holdings = reports.holdings(edit tx, building)
  var behind = copy holdings
  behind.retain((_, number) => number != latest.number)
  older = history.excerpts(edit tx, approved, building, behind)

  var controllers = Map<CarId, Installed>()
  for car, number in holdings {
    held = if number == latest.number {
      latest
    } else {
      older.first_where(revision => revision.number == number)
        else panic("a controller holds an approved revision")
    }

    controllers[car] = Installed.of(number, held.plan.value, car)
      else panic("a controller holds a revision that has its car")
  }

  Site { revision: latest.number, latest: latest.plan.value, controllers }
}
