import ./floors { FloorUpdate }
import ./ids { FloorId }
import ./plan { NewFloor }
import ./samples { express, front, local, mezzanine, office, rear }

// These cars hold the office's plan, in which each returns to the front of floor 2.
fn site_with(installed: [CarId], latest: Plan) -> Site {
  Site {
    revision: 2,
    latest,
    controllers: Map.of(
      installed,
      car => (car, Installed.of(1, office(), car) else panic("no such car")),
    ),
  }
}

fn urgent_cars(latest: Plan) -> List<CarId> {
  site_with([local, express], latest)
    .jobs()
    .filter(job => job.urgent)
    .map(job => job.sheet.value.car)
}

test "each car is compared with what its own controller holds" {
  var plan = office()
  _ = plan.insert_floor(mezzanine())
  site = site_with([local], plan)
  expect site.jobs().map(job => (job.sheet.value.status, job.installed))
    == [(:changed, 1), (:added, none)]
  expect site.counts() == Counts { cars_due: 2, cars_urgent: 0 }
  expect site_with([local, express], plan).counts().cars_due == 1
}

test "a removed car is listed, in order of id, until its controller is empty" {
  var plan = office()
  plan.remove_car(local)
  expect site_with([express, local], plan).jobs().map(job => job.sheet.value.status)
    == [:removed, :unchanged]
  expect site_with([express], plan).job(local) is none
  expect site_with([], Plan()).counts() == Counts { cars_due: 0, cars_urgent: 0 }
}

test "a car is urgent once it loses the door that its controller returns to" {
  var plan = office()
  plan.edit_car(local, :set_emergency_return(rear(2)))
  expect urgent_cars(plan) == []

  plan.edit_car(local, :remove_landing(front(2)))
  expect urgent_cars(plan) == [local]
  expect site_with([express], plan).counts() == Counts { cars_due: 1, cars_urgent: 0 }

  plan.edit_car(local, :add_landing(front(2)))
  expect urgent_cars(plan) == []
}

test "a car whose emergency return has only a new height or stop number is due, but not urgent" {
  var raised = office(), renumbered = office()
  raised.update_floors([FloorUpdate { id: FloorId(2), height_mm: 500 }])
  renumbered.remove_floor(FloorId(1))
  expect site_with([local, express], raised).counts() == Counts { cars_due: 2, cars_urgent: 0 }
  expect site_with([local, express], renumbered).counts() == Counts { cars_due: 1, cars_urgent: 0 }
}

test "a removed car is urgent once its emergency floor is gone, even if another takes its place" {
  var plan = office()
  for car in [local, express] { plan.remove_car(car) }
  expect urgent_cars(plan) == []

  plan.remove_floor(FloorId(2))
  _ = plan.insert_floor(NewFloor { label: "1", height_mm: 0 })
  expect urgent_cars(plan) == [local, express]
}
