// What has to change in the cars' controllers to get from one plan to another.
import ./controller { Button, Destination, Parking, Stop, Table, table_of }
import ./ids { CarId }
import ./names { Name }
import ./plan { Plan }

// Something that's new has no `before`, and something that's gone has no `after`.
pub data Change<T> { before: T?, after: T? }

pub data Differences {
  name: Change<Name>?,
  stops: List<Change<Stop>>,
  buttons: List<Change<Button>>,
  parking: Change<Parking>?,
  emergency_return: Change<Destination>?,
}

pub type CarStatus = added | changed | unchanged | removed

// What an installer needs for one car. A removed car has no table.
pub data Sheet { car: CarId, status: CarStatus, table: Table?, differences: Differences }

// The sheet is complete and true, for a car whose table was `was` and is `now`.
pub spec fn Sheet.describes(self, was: Table?, now: Table?) -> Bool {
  @table == now and @status.describes(was, now) and @differences.describes(was, now)
}

spec fn CarStatus.describes(self, was: Table?, now: Table?) -> Bool {
  match self {
    :added => was is none and now is not none
    :removed => was is not none and now is none
    :changed => was is not none and now is not none and was != now
    :unchanged => was is not none and was == now
  }
}

spec fn Differences.describes(self, was: Table?, now: Table?) -> Bool {
  is_change(@name, was?.name, now?.name)
    and are_changes(@stops, was?.stops else [], now?.stops else [], stop => Int(stop.floor))
    and are_changes(@buttons, was?.buttons else [], now?.buttons else [], button => button.number)
    and is_change(@parking, was?.parking, now?.parking)
    and is_change(@emergency_return, was?.emergency_return, now?.emergency_return)
}

spec fn is_change<T: Equal + Copy>(listed: Change<T>?, was: T?, now: T?) -> Bool {
  pair = listed else return was == now
  was != now and pair.before == was and pair.after == now
}

// Each row that's in only one of the lists is in a true pair, and no pair is repeated.
spec fn are_changes<T: Equal + Copy>(
  listed: [Change<T>],
  was: [T],
  now: [T],
  key: fn(T) -> Int,
) -> Bool {
  (every row in was {
    now.has(row) or any pair in listed { pair.before == some(row) }
  })
    and (every row in now {
      was.has(row) or any pair in listed { pair.after == some(row) }
    })
    and (every pair in listed { is_true_pair(pair, was, now, key) })
    and listed.all_distinct(pair => pair)
}

// The pair has the old and the new row for one key, and those differ.
spec fn is_true_pair<T: Equal + Copy>(
  pair: Change<T>,
  was: [T],
  now: [T],
  key: fn(T) -> Int,
) -> Bool {
  subject = (pair.after else pair.before) else return false
  pair.before != pair.after
    and pair.before == was.first_where(row => key(row) == key(subject))
    and pair.after == now.first_where(row => key(row) == key(subject))
}

// A car is never called changed with nothing to show for it, as it could be if a table had a field
// that the differences didn't cover.
pub proof fn status_agrees_with_differences(before: Plan, after: Plan, sheet: Sheet) {
  require sheet.describes(table_of(before, sheet.car), table_of(after, sheet.car))
  claim (sheet.status == :unchanged) == sheet.differences.is_empty()

  was = table_of(before, sheet.car) else return
  now = table_of(after, sheet.car) else return
  if sheet.differences.is_empty() {
    same_members_sorted(was.stops, now.stops, (one, other) => one.number < other.number)
    same_members_sorted(was.buttons, now.buttons, (one, other) => one.number < other.number)
  }
}

spec fn Differences.is_empty(self) -> Bool {
  @name is none
    and @stops.is_empty()
    and @buttons.is_empty()
    and @parking is none
    and @emergency_return is none
}

// An installer strikes each `before` out of the old table and writes each `after` in, and has the
// new one. An empty controller has no rows or settings. Rows have numbers, which fix their order.
pub proof fn making_the_changes_gives_the_new_table(was: Table?, now: Table?, sheet: Sheet) {
  require sheet.describes(was, now)
  require if was is some(made) { made.lists_each_once() }
  require if now is some(made) { made.lists_each_once() }
  claim with_change(was?.name, sheet.differences.name) == now?.name
  claim with_change(was?.parking, sheet.differences.parking) == now?.parking
  claim with_change(was?.emergency_return, sheet.differences.emergency_return)
    == now?.emergency_return
  claim every stop: Stop {
    ends_up_with(was?.stops else [], sheet.differences.stops, stop)
      == (now?.stops else []).has(stop)
  }

  claim every button: Button {
    ends_up_with(was?.buttons else [], sheet.differences.buttons, button)
      == (now?.buttons else []).has(button)
  }
}

spec fn with_change<T: Equal + Copy>(setting: T?, listed: Change<T>?) -> T? {
  if listed is some(pair) { pair.after } else { setting }
}

spec fn ends_up_with<T: Equal + Copy>(rows: [T], listed: [Change<T>], row: T) -> Bool {
  (any pair in listed { pair.after == some(row) })
    or (rows.has(row) and every pair in listed { pair.before != some(row) })
}

// Returns a sheet for each car that's in either plan.
pub fn sheets(before: Plan, after: Plan) -> List<Sheet> {
  claim every car: CarId {
    if before.cars.has(car) or after.cars.has(car) {
      any sheet in result { sheet.car == car }
    }
  }

  claim result.all_distinct(sheet => sheet.car)
  claim every sheet in result {
    sheet.describes(table_of(before, sheet.car), table_of(after, sheet.car))
  }

  cars = before.cars.keys() + after.cars.keys().filter(car => not before.cars.has(car))
  prove cars.all_distinct(car => car)
  cars.map(car => sheet_for(before, after, car) else panic("the car is in one of the plans"))
}

pub fn affected_sheets(before: Plan, after: Plan) -> List<Sheet> {
  claim every car: CarId {
    (any sheet in result { sheet.car == car }) == (table_of(before, car) != table_of(after, car))
  }

  claim every sheet in result {
    sheet.describes(table_of(before, sheet.car), table_of(after, sheet.car))
  }

  var affected = sheets(before, after)
  affected.retain(sheet => sheet.status != :unchanged)
  affected
}

pub fn sheet_for(before: Plan, after: Plan, car: CarId) -> Sheet? {
  claim (result is not none) == (before.cars.has(car) or after.cars.has(car))
  claim if result is some(sheet) {
    sheet.car == car and sheet.describes(table_of(before, car), table_of(after, car))
  }

  sheet_between(table_of(before, car), table_of(after, car), car)
}

pub fn sheet_between(was: Table?, take now: Table?, car: CarId) -> Sheet? {
  proved require if was is some(made) { made.lists_each_once() }
  proved require if now is some(made) { made.lists_each_once() }
  claim (result is none) == (was is none and now is none)
  claim if result is some(sheet) { sheet.car == car and sheet.describes(was, now) }

  status: CarStatus = match (was, now) {
    (none, none) => return none
    (none, some(_)) => :added
    (some(_), none) => :removed
    (some(_), some(_)) => if was == now { :unchanged } else { :changed }
  }

  Sheet { car, status, differences: compare(was, now), table: now }
}

// Stops are paired by their floor, so a renumbered stop shows as one change, with both its numbers.
fn compare(was: Table?, now: Table?) -> Differences {
  proved require if was is some(made) { made.lists_each_once() }
  proved require if now is some(made) { made.lists_each_once() }
  claim result.describes(was, now)

  Differences {
    name: change(was?.name, now?.name),
    stops: changes(was?.stops else [], now?.stops else [], stop => Int(stop.floor)),
    buttons: changes(was?.buttons else [], now?.buttons else [], button => button.number),
    parking: change(was?.parking, now?.parking),
    emergency_return: change(was?.emergency_return, now?.emergency_return),
  }
}

fn change<T: Equal + Copy>(before: T?, after: T?) -> Change<T>? {
  if before == after { none } else { Change { before, after } }
}

// Pairs rows by their keys.
fn changes<T: Equal + Copy>(was: [T], now: [T], key: fn(T) -> Int) -> List<Change<T>> {
  proved require was.all_distinct(key) and now.all_distinct(key)
  claim are_changes(result, was, now, key)

  gone = was.filter(row => not now.any(kept => key(kept) == key(row)))
  gone.map(row => Change { before: row, after: none })
    + now.filter_map(row => change(was.first_where(earlier => key(earlier) == key(row)), row))
}
