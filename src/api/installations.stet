// Installers report which revision they've put in which controllers.
import error
import json { Json }
import server/db { Tx }
import server/http { Created }
import server/verbs { Verbs }
import /src/access { Bearer, Installer }
import /src/model/report { ReportedCar }
import /src/reports

pub fn add_routes(edit router: http.Router<Bearer>) {
  router.change("POST /buildings/:building/installations", report_visit)
}

// The database would refuse a NUL too, but only after the refusals that have to follow a 400.
type Note = Text
  where it.char_count() <= 2000 and not it.has(0), "must have at most 2,000 characters, and no NUL"

data Visit is Json { revision: Int, cars: List<ReportedCar>, note: Note = "" }
data Numbered is Json { number: Int }

fn report_visit(
  installer: Installer,
  edit tx: Tx,
  building: Int,
  visit: Visit,
) -> Created<Numbered> {
  named = Set.of(visit.cars.map(entry => entry.car))
  error.check(not named.is_empty(), "Name at least one car.", "no_cars")
  error.check(named.size == visit.cars.size, "A car is listed twice.", "car_repeated")

  number = reports.add(edit tx, installer, building, visit.revision, visit.cars, visit.note)
  Created(Numbered { number })
}
