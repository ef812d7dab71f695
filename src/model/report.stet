// What an installer's report does to the record of what each controller holds.
import error
import json { Json }
import ./ids { CarId }
import ./plan { Plan }

// The revision that each car's controller holds. An empty controller is left out.
pub type Holdings = Map<CarId, Int>

// `from` is the revision that the installer found in the controller, unless it was empty.
pub data ReportedCar { car: CarId, from: Int? = none }
pub ReportedCar is Json

// What a report does to one controller. None means that it's empty.
pub data Transition { car: CarId, before: Int?, after: Int? }

pub type ReportRefusal = unknown_car(CarId) | stale_sheet(CarId, Int?)

// `plan` is that of `revision`. An unknown car is refused first, wherever it is in the list.
pub fn transitions(
  holdings: Holdings,
  revision: Int,
  plan: Plan,
  cars: [ReportedCar],
) -> List<Transition> {
  claim succeeds == (are_known(cars, holdings, plan) and are_current(cars, holdings))
  claim if not are_known(cars, holdings, plan) { fails :unknown_car(_) }
  claim if fails :unknown_car(car) { not plan.cars.has(car) and not holdings.has(car) }
  claim if fails :stale_sheet(car, held) {
    held == holdings.get(car) and any named in cars { named.car == car and named.from != held }
  }

  // Just the named controllers change, each from what it held, and none gets a revision that has no
  // table for it.
  claim if succeeds {
    result.size == cars.size and every at, made in result {
      made.car == cars[at].car
        and made.before == holdings.get(made.car)
        and if plan.cars.has(made.car) { made.after == revision } else { made.after is none }
    }
  }

  for named in cars {
    if not plan.cars.has(named.car) and not holdings.has(named.car) {
      fail ReportRefusal.unknown_car(named.car)
    }
  }

  for named in cars {
    held = holdings.get(named.car)
    if named.from != held { fail ReportRefusal.stale_sheet(named.car, held) }
  }

  cars.map(named => Transition {
    car: named.car,
    before: named.from,
    after: if plan.cars.has(named.car) { revision } else { none },
  })
}

spec fn are_known(cars: [ReportedCar], holdings: Holdings, plan: Plan) -> Bool {
  every named in cars { plan.cars.has(named.car) or holdings.has(named.car) }
}

spec fn are_current(cars: [ReportedCar], holdings: Holdings) -> Bool {
  every named in cars { named.from == holdings.get(named.car) }
}

pub fn ReportRefusal.error(self) -> error.Error {
  match self {
    :unknown_car(car) => error.new(
      404,
      "The car with id {Int(car)} isn't in that revision, and its controller is empty.",
      "unknown_car",
    )
    :stale_sheet(car, some(held)) => error.conflict(
      "The controller of the car with id {Int(car)} holds revision {held}.",
      "stale_sheet",
    )
    :stale_sheet(car, none) =>
      error.conflict("The controller of the car with id {Int(car)} is empty.", "stale_sheet")
  }
}
