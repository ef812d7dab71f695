// Compares a plan, over random edits, with a model of one shaft that has only heights in it.
import json
import ./car { Landing, Side }
import ./differences { Change, sheet_for }
import ./floors { FloorUpdate }
import ./ids { FloorId }
import ./plan { Door, NewCar, NewFloor }

// With so few, edits often meet at the same floor or button.
type Level = Int where -1 <= it <= 2
type Key = Int where 1 <= it <= 3
data Spot { level: Level, side: Side }

type Step =
  | insert_floor(Spot, Key?)
  | insert_blind_floor(Level)
  | remove_floor(Level)
  | relabel(Level)
  | add_door(Spot)
  | remove_door(Spot)
  | set_button(Key, Spot)
  | park(Level)
  | return_to(Spot)

const lobby = Spot { level: 0, side: :front }
const only_car = CarId(1)

data Shaft {
  levels: List<Level> = [0],
  doors: List<Spot> = [lobby],
  buttons: Map<Int, Spot> = Map(),
  parking: Level? = none,
  emergency: Spot = lobby,
}

fn Shaft.allows(self, step: Step) -> Bool {
  match step {
    :insert_floor(spot, key) =>
      not @levels.has(spot.level) and not @buttons.any((used, _) => used == key)
    :insert_blind_floor(level) => not @levels.has(level)
    :remove_floor(level) => @levels.has(level) and level != @emergency.level
    :relabel(level) => @levels.has(level)
    :add_door(spot) => @levels.has(spot.level)
    :remove_door(spot) => @doors.has(spot) and spot != @emergency
    :set_button(_, spot) | :return_to(spot) => @doors.has(spot)
    :park(level) => @doors.any(door => door.level == level)
  }
}

fn Shaft.follow(edit self, step: Step) {
  match step {
    :insert_floor(spot, button) => {
      @levels.push(spot.level)
      @doors.push(spot)
      if button is some(key) { @buttons[key] = spot }
    }
    :insert_blind_floor(level) => @levels.push(level)
    :remove_floor(level) => {
      @levels.retain(other => other != level)
      @doors.retain(door => door.level != level)
    }
    :relabel(_) => {}
    :add_door(spot) => @doors.push(spot)
    :remove_door(spot) => @doors.retain(door => door != spot)
    :set_button(key, spot) => @buttons[key] = spot
    :park(level) => @parking = level
    :return_to(spot) => @emergency = spot
  }

  @buttons.retain((_, spot) => @doors.has(spot))
  if not @doors.any(door => door.level == @parking) { @parking = none }
}

// No floor has the id 0.
fn floor_at(plan: Plan, level: Level) -> FloorId {
  plan.floors.all.first_where(floor => floor.height_mm == level)?.id else FloorId(0)
}

fn landing_at(plan: Plan, spot: Spot) -> Landing {
  Landing { floor: floor_at(plan, spot.level), side: spot.side }
}

// Returns false if the plan refuses the step.
fn try_step(edit plan: Plan, step: Step, label: Str) -> Bool {
  take_step(edit plan, step, label) catch _ { return false }
  true
}

fn take_step(edit plan: Plan, step: Step, label: Str) {
  match step {
    :insert_floor(spot, button) => {
      door = Door { car: only_car, side: spot.side, button }
      _ = plan.insert_floor(NewFloor { label, height_mm: spot.level, doors: [door] })
    }
    :insert_blind_floor(level) => _ = plan.insert_floor(NewFloor { label, height_mm: level })
    :remove_floor(level) => plan.remove_floor(floor_at(plan, level))
    :relabel(level) => plan.update_floors([FloorUpdate { id: floor_at(plan, level), label }])
    :add_door(spot) => plan.edit_car(only_car, :add_landing(landing_at(plan, spot)))
    :remove_door(spot) => plan.edit_car(only_car, :remove_landing(landing_at(plan, spot)))
    :set_button(key, spot) => plan.edit_car(only_car, :set_button(key, landing_at(plan, spot)))
    :park(level) => plan.edit_car(only_car, :set_parking(floor_at(plan, level)))
    :return_to(spot) => plan.edit_car(only_car, :set_emergency_return(landing_at(plan, spot)))
  }
}

fn first_plan() -> Plan {
  var plan = Plan()
  _ = plan.insert_floor(NewFloor { label: "Aula", height_mm: 0 })
  landing = landing_at(plan, lobby)
  _ = plan.add_car(NewCar { name: "A", landings: [landing], emergency_return: landing })
  plan
}

fn only_table(plan: Plan) -> Table {
  table_of(plan, only_car) else panic("the car is never removed")
}

fn ride(made: Table, destination: Destination) -> Spot {
  Spot { level: made.stops[destination.stop - 1].height_mm, side: destination.side }
}

fn expect_same(made: Table, shaft: Shaft) {
  served = shaft.levels.sorted().filter(level => shaft.doors.any(door => door.level == level))
  expect made.stops.size == served.size
  for at, stop in made.stops {
    expect stop.number == at + 1 and stop.height_mm == served[at]
    expect stop.front == shaft.doors.has(Spot { level: served[at], side: :front })
    expect stop.rear == shaft.doors.has(Spot { level: served[at], side: :rear })
  }

  expect made.buttons.size == shaft.buttons.size
  for button in made.buttons {
    expect ride(made, button.destination) == shaft.buttons[button.number]
  }

  expect made.parking.map(parking => made.stops[parking.stop - 1].height_mm) == shaft.parking
  expect ride(made, made.emergency_return) == shaft.emergency
}

// An installer strikes out each `before`, writes in each `after`, and has the new rows.
fn expect_patches<T: Equal + Copy>(was: [T], changes: [Change<T>], now: [T]) {
  var rows = copy was
  for change in changes {
    expect change.before != change.after
    if change.before is some(row) {
      _ = rows.remove(rows.find(row) else panic("no such old row"))
    }

    if change.after is some(row) { rows.push(row) }
  }

  expect rows.size == now.size and now.all(row => rows.has(row))
}

fn expect_differences_suffice(before: Plan, after: Plan) {
  (was, now) = (only_table(before), only_table(after))
  found = (sheet_for(before, after, only_car) else panic("the car is never removed")).differences
  expect_patches(was.stops, found.stops, now.stops)
  expect_patches(was.buttons, found.buttons, now.buttons)
  expect now.parking == if found.parking is some(change) { change.after } else { was.parking }
  expect now.emergency_return == (found.emergency_return?.after else was.emergency_return)
}

test "after any edits, the table matches the shaft, and its differences lead to it" (
  steps: List<Step>,
) {
  var plan = first_plan(), shaft = Shaft {}, earlier: List<Plan> = [first_plan()]
  for at, step in steps {
    expect try_step(edit plan, step, "{at}") == shaft.allows(step)
    if not shaft.allows(step) { continue }

    shaft.follow(step)
    expect_same(only_table(plan), shaft)
    for before in earlier { expect_differences_suffice(before, plan) }
    earlier.push(plan)
  }

  expect json.decode<Plan>(json.encode(plan)) == plan
}
