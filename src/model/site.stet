// The work that's left in a building: what its controllers hold, against what they should.
import format { Flat }
import ./car { Landing }
import ./controller { Destination, Table, table_of }
import ./differences { Sheet, sheet_between }
import ./ids { CarId }
import ./names
import ./plan { Plan }

// What's in a controller that isn't empty.
pub type Installed { pub readonly revision: Int, pub readonly table: Table }
  claim @table.lists_each_once()

// `plan` is that of `revision`. Returns none if it has no such car.
pub fn Installed.of(revision: Int, plan: Plan, car: CarId) -> Installed? {
  claim result?.table == table_of(plan, car)
  claim if result is some(installed) { installed.revision == revision }

  Installed { revision, table: try table_of(plan, car) }
}

// `revision` is the latest that was approved, and `latest` is its plan.
pub type Site {
  pub readonly revision: Int,
  pub readonly latest: Plan,
  pub readonly controllers: Map<CarId, Installed>,
  // These are slow to make, and each removed car is compared with them all.
  name_keys: Map<CarId, Text>,
}
  claim every id, car in @latest.cars { @name_keys.get(id) == names.key(car.name) }

pub fn Site.new(revision: Int, take latest: Plan, take controllers: Map<CarId, Installed>) -> Site {
  claim result.revision == revision
  claim identical(result.latest, old latest) and identical(result.controllers, old controllers)

  var name_keys = Map<CarId, Text>()
  for id, car in latest.cars { name_keys[id] = names.key(car.name) }
  Site { revision, latest, controllers, name_keys }
}

pub data Job { sheet: Flat<Sheet>, installed: Int?, urgent: Bool }
pub data Counts { cars_due: Int, cars_urgent: Int }

pub spec fn Site.lists(self, car: CarId) -> Bool { @latest.cars.has(car) or @controllers.has(car) }

pub spec fn Site.calls_for(self, job: Job) -> Bool {
  car = job.sheet.value.car
  job.sheet.value.describes(@controllers.get(car)?.table, table_of(@latest, car))
    and job.installed == @controllers.get(car)?.revision
    and job.urgent == @is_urgent(car)
}

pub fn Site.jobs(self) -> List<Job> {
  claim every car: CarId {
    @lists(car) == any job in result { job.sheet.value.car == car }
  }

  claim every at in 1..result.size {
    Int(result[at - 1].sheet.value.car) < Int(result[at].sheet.value.car)
  }

  claim every job in result { @calls_for(job) }

  @cars().map(car => @job(car) else panic("the car has a table, in the plan or in its controller"))
}

pub fn Site.job(self, car: CarId) -> Job? {
  claim (result is not none) == @lists(car)
  claim if result is some(job) { job.sheet.value.car == car and @calls_for(job) }
  claim @is_due(car) == (result is some(job) and job.sheet.value.status != :unchanged)

  held = @controllers.get(car)
  Job {
    sheet: Flat(try sheet_between(held?.table, table_of(@latest, car), car)),
    installed: held?.revision,
    urgent: @is_urgent(car),
  }
}

// This doesn't go through `jobs`, which spends most of its time on the differences.
pub fn Site.counts(self) -> Counts {
  claim result.cars_due == @cars().count(car => @is_due(car))
  claim result.cars_urgent == @cars().count(car => @is_urgent(car))

  // A building never looks finished while a controller has the wrong table, or a car is urgent.
  claim if result.cars_due == 0 {
    every car: CarId { not @is_due(car) and not @is_urgent(car) }
  }

  cars = @cars()
  Counts {
    cars_due: cars.count(car => @is_due(car)),
    cars_urgent: cars.count(car => @is_urgent(car)),
  }
}

fn Site.cars(self) -> List<CarId> {
  claim every car: CarId { result.has(car) == @lists(car) }
  claim every at in 1..result.size { Int(result[at - 1]) < Int(result[at]) }

  removed = @controllers.keys().filter(car => not @latest.cars.has(car))
  (@latest.cars.keys() + removed).sorted_by(car => Int(car))
}

fn Site.is_due(self, car: CarId) -> Bool { @controllers.get(car)?.table != table_of(@latest, car) }

fn Site.is_urgent(self, car: CarId) -> Bool {
  // A car is urgent just when an emergency would send it to a door that its new table lacks.
  claim if @controllers.get(car) is some(held) and table_of(@latest, car) is some(now) {
    result == not opens_at(now, held.table.emergency_return)
  }

  // A removed car is urgent just when that floor is gone, or a table under its name lacks that
  // door.
  claim if @controllers.get(car) is some(held) and not @latest.cars.has(car) {
    sent_to = held.table.emergency_return
    result
      == ((every floor in @latest.floors.all { floor.id != sent_to.floor })
        or any other, _ in @latest.cars {
          table_of(@latest, other) is some(now)
            and names.key(now.name) == names.key(held.table.name)
            and not opens_at(now, sent_to)
        })
  }

  claim if result { @controllers.has(car) and @is_due(car) }

  held = @controllers.get(car) else return false
  landing = Landing {
    floor: held.table.emergency_return.floor,
    side: held.table.emergency_return.side,
  }

  if @latest.cars.get(car) is some(now) { return not now.landings.has(landing) }

  key = names.key(held.table.name)
  not @latest.floors.has(landing.floor)
    or @latest.cars.any((id, now) => @name_keys[id] == key and not now.landings.has(landing))
}

spec fn opens_at(now: Table, sent_to: Destination) -> Bool {
  any stop in now.stops {
    stop.floor == sent_to.floor and if sent_to.side == :front { stop.front } else { stop.rear }
  }
}
