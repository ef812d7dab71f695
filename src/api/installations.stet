// Installers report which revision they've put in which controllers.
import error
import json { Json }
import sql { Row }
import server/db { Page, Tx }
import server/http { Created, SignedIn }
import server/verbs { Verbs }
import /src/access { Bearer, Installer }
import /src/inputs { ByCar, ListQuery, NoBody, NoQuery }
import /src/model/report { ReportedCar }
import /src/reports
import ./remarks { ReportNote }

pub fn add_routes(edit router: http.Router<Bearer>) {
  router.change("POST /buildings/:building/installations", report_visit)
  router.query("GET /buildings/:building/installations", list_reports)
}

data Visit is Json { revision: Int, cars: List<ReportedCar>, note: ReportNote = "" }
data Numbered is Json { number: Int }

fn report_visit(
  installer: Installer,
  edit tx: Tx,
  _: NoQuery,
  building: Int,
  visit: Visit,
) -> Created<Numbered> {
  named = Set.of(visit.cars.map(entry => entry.car))
  error.check(not named.is_empty(), "Name at least one car.", "no_cars")
  error.check(named.size == visit.cars.size, "A car is listed twice.", "car_repeated")

  number = reports.add(edit tx, installer, building, visit.revision, visit.cars, visit.note)
  Created(Numbered { number })
}

data Report is Json, Row {
  number: Int,
  revision: Int,
  cars: json.AsText<List<ReportedCar>>,
  note: Text,
  installed_by: Text,
  installed_at: Moment,
}

fn list_reports(
  caller: SignedIn<Bearer>,
  edit tx: Tx,
  query: ListQuery<ByCar>,
  _: NoBody,
  building: Int,
) -> Page<Report> {
  (wanted, paging) = (query.filter(), query.paging())
  _ = error.found(tx.one<Int>("select id from {access.buildings(caller)} where id = {building}"))
  named = access.installed_cars().where("building_id = {building}")
  var log = access.installations().where("building_id = {building}")
  if wanted.car is some(car) {
    log = log.where("number in (select number from {named} where car = {car})")
  }

  rows: sql.Rows<Report> = """
    select number, revision, note, installed_at,
      (select name from {access.installers(caller)} where id = installation.installer_id)
        as installed_by,
      to_json(array(
        select json_build_object('car', car, 'from', held_before) from {named}
        where number = installation.number order by position)) as cars
    from {log}
    """
  tx.page<Report>(rows, "number desc", paging.page())
}
