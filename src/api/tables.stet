// Each car's table, with its differences from the last approved one.
import error
import json { Json }
import server/db { Tx }
import server/http { SignedIn }
import server/verbs { Verbs }
import /src/access { Bearer, Planner }
import /src/drafts
import /src/history { Snapshot }
import /src/inputs { NoBody, Query }
import /src/model/controller { table_of }
import /src/model/differences { Sheet, sheet_for, sheets }
import /src/model/ids { CarId }
import /src/model/plan { Plan }

pub fn add_routes(edit router: http.Router<Bearer>) {
  router.query("GET /buildings/:building/tables", approved_tables)
  router.query("GET /buildings/:building/revisions/:number/tables", revision_tables)
  router.query("GET /buildings/:building/draft/tables", draft_tables)
}

// `since` is an older approved revision to compare with. What a controller needs is in the work.
data Selection is http.Query { car: CarId? = none, since: Int? = none }

// The draft has no `revision`. If nothing was approved earlier, there's no `compared_with`.
data Tables is Json { revision: Int?, compared_with: Int?, cars: List<Sheet> }

fn approved_tables(
  _: SignedIn<Bearer>,
  edit tx: Tx,
  query: Query<Selection>,
  _: NoBody,
  building: Int,
) -> Tables {
  wanted = query.filter()
  approved = history.latest_approved(edit tx, building)
  make_tables(edit tx, building, approved.number, approved.plan.value, wanted)
}

fn revision_tables(
  planner: Planner,
  edit tx: Tx,
  query: Query<Selection>,
  _: NoBody,
  building: Int,
  number: Int,
) -> Tables {
  wanted = query.filter()
  revision = error.found(history.find(edit tx, access.revisions(planner), building, number))
  make_tables(edit tx, building, number, revision.plan.value, wanted)
}

fn draft_tables(
  planner: Planner,
  edit tx: Tx,
  query: Query<Selection>,
  _: NoBody,
  building: Int,
) -> Tables {
  wanted = query.filter()
  draft = drafts.load(edit tx, planner, building)
  make_tables(edit tx, building, none, draft, wanted)
}

fn make_tables(
  edit tx: Tx,
  building: Int,
  revision: Int?,
  plan: Plan,
  wanted: Selection,
) -> Tables {
  claim if succeeds {
    last find_baseline returned found
      and result.revision == revision
      and result.compared_with == found?.number
      and has_wanted_cars(result, plan_of(found), plan, wanted)
      and every sheet in result.cars {
        sheet.describes(table_of(plan_of(found), sheet.car), table_of(plan, sheet.car))
      }
  }

  baseline = find_baseline(edit tx, building, revision, wanted.since)
  earlier = baseline?.plan.value else Plan()
  cars: List<Sheet> = match wanted.car {
    some(car) => [error.found(sheet_for(earlier, plan, car))]
    none => sheets(earlier, plan)
  }

  Tables { revision, compared_with: baseline?.number, cars }
}

spec fn has_wanted_cars(reply: Tables, earlier: Plan, plan: Plan, wanted: Selection) -> Bool {
  reply.cars.all_distinct(sheet => sheet.car) and every car: CarId {
    (any sheet in reply.cars { sheet.car == car }) == match wanted.car {
      some(only) => car == only
      none => earlier.cars.has(car) or plan.cars.has(car)
    }
  }
}

spec fn plan_of(baseline: Snapshot?) -> Plan { baseline?.plan.value else Plan() }

fn find_baseline(edit tx: Tx, building: Int, revision: Int?, since: Int?) -> Snapshot? {
  var earlier = access.approved_revisions()
  if revision is some(number) { earlier = earlier.where("number < {number}") }
  chosen = since else return history.latest(edit tx, earlier, building)
  error.check_field(
    "since",
    history.find(edit tx, earlier, building, chosen),
    "must be an earlier revision that was approved",
  )
}
