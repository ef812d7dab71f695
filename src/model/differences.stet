// What has to change in the cars' controllers to get from one plan to another.
import ./controller { Button, Destination, Parking, Stop, Table, table_of }
import ./ids { CarId }
import ./names { Name }
import ./plan { Plan }

// Something that's new has no `before`, and something that's gone has no `after`.
pub data Change<T> { before: T?, after: T? }

pub data Differences {
  name: Change<Name>?,
  stops: List<Change<Stop>>,
  buttons: List<Change<Button>>,
  parking: Change<Parking>?,
  emergency_return: Change<Destination>?,
}

pub type CarStatus = added | changed | unchanged | removed

// What an installer needs for one car. A removed car has no table.
pub data Sheet { car: CarId, status: CarStatus, table: Table?, differences: Differences }

// Returns a sheet for each car that's in either plan.
pub fn sheets(before: Plan, after: Plan) -> List<Sheet> {
  claim every car: CarId {
    if before.cars.has(car) or after.cars.has(car) {
      any sheet in result { sheet.car == car }
    }
  }

  cars = before.cars.keys() + after.cars.keys().filter(car => not before.cars.has(car))
  cars.filter_map(car => sheet_for(before, after, car))
}

pub fn affected_sheets(before: Plan, after: Plan) -> List<Sheet> {
  var affected = sheets(before, after)
  affected.retain(sheet => sheet.status != :unchanged)
  affected
}

pub fn sheet_for(before: Plan, after: Plan, car: CarId) -> Sheet? {
  claim (result is not none) == (before.cars.has(car) or after.cars.has(car))
  claim if result is some(sheet) { sheet.car == car and sheet.table == table_of(after, car) }

  (was, now) = (table_of(before, car), table_of(after, car))
  status: CarStatus = match (was, now) {
    (none, none) => return none
    (none, some(_)) => :added
    (some(_), none) => :removed
    (some(_), some(_)) => if was == now { :unchanged } else { :changed }
  }

  Sheet { car, status, differences: compare(was, now), table: now }
}

// Stops are paired by their floor, so a renumbered stop shows as one change, with both its numbers.
fn compare(was: Table?, now: Table?) -> Differences {
  Differences {
    name: change(was?.name, now?.name),
    stops: changes(was?.stops else [], now?.stops else [], stop => Int(stop.floor)),
    buttons: changes(was?.buttons else [], now?.buttons else [], button => button.number),
    parking: change(was?.parking, now?.parking),
    emergency_return: change(was?.emergency_return, now?.emergency_return),
  }
}

fn change<T: Equal + Copy>(before: T?, after: T?) -> Change<T>? {
  if before == after { none } else { Change { before, after } }
}

// Pairs rows by their keys, which are unique in each list.
fn changes<T: Equal + Copy>(was: [T], now: [T], key: fn(T) -> Int) -> List<Change<T>> {
  // Nothing that's new or different is left out, and nothing that's gone.
  claim every row in now {
    was.has(row) or any listed in result { listed.after == some(row) }
  }

  claim every row in was {
    (any kept in now { key(kept) == key(row) }) or result.has(Change { before: row, after: none })
  }

  // Nothing is listed that didn't change.
  claim every listed in result {
    listed.before != listed.after
      and (if listed.before is some(row) { was.has(row) })
      and (if listed.after is some(row) { now.has(row) })
  }

  gone = was.filter(row => not now.any(kept => key(kept) == key(row)))
  gone.map(row => Change { before: row, after: none })
    + now.filter_map(row => change(was.first_where(earlier => key(earlier) == key(row)), row))
}
