import json
import ./car { Side }
import ./floors { FloorUpdate }
import ./ids { FloorId }
import ./plan { NewCar, NewFloor }
import ./samples { express, front, local, mezzanine, office, rear }

// These cars hold the office's plan, in which each returns to the front of floor 2.
fn site_with(installed: [CarId], latest: Plan) -> Site {
  controllers =
    Map.of(installed, car => (car, Installed.of(1, office(), car) else panic("no such car")))
  Site(revision: 2, latest, controllers)
}

fn urgent_cars(latest: Plan) -> List<CarId> {
  site_with([local, express], latest)
    .jobs()
    .filter(job => job.urgent)
    .map(job => job.sheet.value.car)
}

test "each car is compared with what its own controller holds" {
  var plan = office()
  _ = plan.insert_floor(mezzanine())
  site = site_with([local], plan)
  expect site.jobs().map(job => (job.sheet.value.status, job.installed))
    == [(:changed, 1), (:added, none)]
  expect site.counts() == Counts { cars_due: 2, cars_urgent: 0 }
  expect site_with([local, express], plan).counts().cars_due == 1
}

test "a removed car is listed, in order of id, until its controller is empty" {
  var plan = office()
  plan.remove_car(local)
  expect site_with([express, local], plan).jobs().map(job => job.sheet.value.status)
    == [:removed, :unchanged]
  expect site_with([express], plan).job(local) is none
  expect site_with([], Plan()).counts() == Counts { cars_due: 0, cars_urgent: 0 }
}

test "a car is urgent once it loses the door that its controller returns to" {
  var plan = office()
  plan.edit_car(local, :set_emergency_return(rear(2)))
  expect urgent_cars(plan) == []

  plan.edit_car(local, :remove_landing(front(2)))
  expect urgent_cars(plan) == [local]
  expect site_with([express], plan).counts() == Counts { cars_due: 1, cars_urgent: 0 }

  plan.edit_car(local, :add_landing(front(2)))
  expect urgent_cars(plan) == []
}

test "a car whose emergency return has only a new height or stop number is due, but not urgent" {
  var raised = office(), renumbered = office()
  raised.update_floors([FloorUpdate { id: FloorId(2), height_mm: 500 }])
  renumbered.remove_floor(FloorId(1))
  expect site_with([local, express], raised).counts() == Counts { cars_due: 2, cars_urgent: 0 }
  expect site_with([local, express], renumbered).counts() == Counts { cars_due: 1, cars_urgent: 0 }
}

test "a removed car is urgent once its emergency floor is gone, even if another takes its place" {
  var plan = office()
  for car in [local, express] { plan.remove_car(car) }
  expect urgent_cars(plan) == []

  plan.remove_floor(FloorId(2))
  _ = plan.insert_floor(NewFloor { label: "1", height_mm: 0 })
  expect urgent_cars(plan) == [local, express]
}

type OfficeFloor = Int where 1 <= it <= 4
data Place { floor: OfficeFloor, side: Side }

fn Place.landing(self) -> Landing { Landing { floor: FloorId(@floor), side: @side } }

test "whatever doors a car is left with, entering it again is as urgent as editing it" (
  return_to: Place,
  others: List<Place>,
) {
  landings = ([return_to] + others).map(place => place.landing())
  new = NewCar {
    name: each("Local", "LOCAL", " local\u{200b}"),
    landings,
    emergency_return: return_to.landing(),
  }

  var edited = office(), entered = office()
  for landing in landings { edited.edit_car(local, :add_landing(landing)) }
  edited.edit_car(local, :set_emergency_return(new.emergency_return))
  for landing in office().cars[local].landings {
    if not landings.has(landing) { edited.edit_car(local, :remove_landing(landing)) }
  }

  entered.remove_car(local)
  _ = entered.add_car(new)
  expect urgent_cars(entered) == urgent_cars(edited)
}

test "a removed car goes by the name in its controller, whichever car has that now" {
  var plan = office()
  plan.remove_car(local)
  plan.edit_car(express, :set_emergency_return(front(4)))
  plan.edit_car(express, :remove_landing(front(2)))
  expect urgent_cars(plan) == [express]

  plan.edit_car(express, :rename("Local"))
  expect urgent_cars(plan) == [local, express]
}

test "if a saved plan repeats a removed car's name, any of those cars can make it urgent" {
  var plan = office()
  plan.remove_car(local)
  _ = plan.add_car(NewCar { name: "Local", landings: [front(2)], emergency_return: front(2) })
  _ = plan.add_car(NewCar { name: "Twin", landings: [rear(2)], emergency_return: rear(2) })
  expect urgent_cars(plan) == []
  expect urgent_cars(json.decode<Plan>(json.encode(plan).replace("Twin", "local"))) == [local]
}
