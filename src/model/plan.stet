// A building's floors and cars, and the edits that keep the two in step.
import json { Json }
import ./car { ButtonNumber, Car, CarEdit, Landing, Side }
import ./floors { Floor, FloorUpdate, Floors, Height, after_updates }
import ./ids { CarId, FloorId }
import ./names { Label, Name }
import ./refusal { Refusal }

pub const max_cars = 150

pub type Plan { pub readonly floors: Floors, pub readonly cars: Map<CarId, Car>, next_car_id: Int }
  // No car opens a door at a floor that the building doesn't have.
  claim every _, car in @cars {
    every landing in car.landings { @floors.has(landing.floor) }
  }

  // A removed car's id is never given to another.
  claim every id, _ in @cars { Int(id) < @next_car_id }
  claim every method { @next_car_id >= old @next_car_id }

  // This is claimed of edits, and not of every value, so that reading a plan doesn't have to test
  // it.
  claim every method {
    if (old self).has_distinct_names() { @has_distinct_names() }
  }

pub Plan is Json { is_saved = true }

// No plan changes or becomes unreadable by being written as JSON.
claim every plan: Plan { json.try_decode<Plan>(json.encode(plan)) == plan }

pub fn Plan.new() -> Plan {
  claim result.floors.all.is_empty() and result.cars.is_empty()

  Plan { floors: Floors(), cars: Map(), next_car_id: 1 }
}

spec fn Plan.has_distinct_names(self) -> Bool {
  every id, car in @cars { @is_name_free(car.name, id) }
}

// No car has this name, apart from `owner`.
spec fn Plan.is_name_free(self, name: Name, owner: CarId?) -> Bool {
  every id, car in @cars { owner == id or names.key(car.name) != names.key(name) }
}

// ## Floors

// `button` is the number of a new button in the car, which leads to this door.
pub data Door { car: CarId, side: Side, button: ButtonNumber? = none }

// A car that has no door here passes the floor by, and keeps its stop numbers.
pub data NewFloor { label: Label, height_mm: Height, doors: List<Door> = [] }
pub NewFloor is Json

pub fn Plan.insert_floor(edit self, new: NewFloor) -> FloorId {
  claim succeeds == (old self).can_insert(new)
  claim if fails { identical(self, old self) }
  claim @keeps_heights_and_settings_of(old self)
  claim @has_cars_of(old self)
  claim if succeeds {
    @floors.gained(Floor { id: result, label: new.label, height_mm: new.height_mm }, old @floors)
  }

  claim if succeeds { @gained_doors(result, new.doors, old self) }
  claim if succeeds { @gained_buttons(result, new.doors, old self) }

  check_no_button_repeats(new.doors)
  for door in new.doors {
    if not @cars.has(door.car) { fail Refusal.unknown_car(door.car) }
  }

  // The floor's own faults come first, so one that's sent twice is told that its height is taken.
  var floors = copy @floors
  floor = floors.insert(new.label, new.height_mm)
  for door in new.doors { @check_button_is_free(door) }

  @floors = floors
  @add_doors(floor, new.doors)
  floor
}

fn Plan.add_doors(edit self, floor: FloorId, doors: [Door]) {
  proved require @floors.has(floor) and has_distinct_buttons(doors)
  proved require every door in doors { @can_add_door(door) }
  claim succeeds and @floors == old @floors and @has_cars_of(old self)
  claim @keeps_heights_and_settings_of(old self)
  claim @gained_doors(floor, doors, old self)
  claim @gained_buttons(floor, doors, old self)

  for at, door in doors {
    invariant @keeps_heights_and_settings_of(old self)
    invariant @gained_doors(floor, doors[..at], old self)
    invariant @gained_buttons(floor, doors[..at], old self)

    prove (old self).can_add_door(door)
    prove if door.button is some(number) {
      every side: Side {
        not doors[..at].has(Door { car: door.car, side, button: number })
      }
    }

    prove @can_add_door(door)
    prove every other: Door {
      doors[..at + 1].has(other) == (doors[..at].has(other) or other == door)
    }

    landing = Landing { floor, side: door.side }
    @cars[door.car].add_landing(landing)
    if door.button is some(number) { @cars[door.car].apply(:set_button(number, landing)) }
  }
}

fn check_no_button_repeats(doors: [Door]) {
  claim succeeds == has_distinct_buttons(doors)

  var given = Set<(CarId, ButtonNumber)>()
  for at, door in doors {
    invariant every key: (CarId, ButtonNumber) {
      given.has(key) == any done in doors[..at] { done.car == key.0 and done.button == key.1 }
    }

    number = door.button else continue
    if given.has((door.car, number)) { fail Refusal.button_repeated(door.car, number) }
    given.add((door.car, number))
  }
}

// Setting a button that's in use would send its passengers to the new floor.
fn Plan.check_button_is_free(self, door: Door) {
  if door.button is some(number) and @cars[door.car].buttons.has(number) {
    fail Refusal.button_taken(door.car, number)
  }
}

spec fn Plan.can_insert(self, new: NewFloor) -> Bool {
  @floors.has_room_for(new.label, new.height_mm)
    and has_distinct_buttons(new.doors)
    and every door in new.doors { @can_add_door(door) }
}

spec fn Plan.can_add_door(self, door: Door) -> Bool {
  @cars.get(door.car) is some(car)
    and if door.button is some(number) { not car.buttons.has(number) }
}

// No number is given twice for one car.
spec fn has_distinct_buttons(doors: [Door]) -> Bool {
  every later in 0..doors.size {
    every earlier in 0..later {
      doors[later].button is none
        or doors[later].button != doors[earlier].button
        or doors[later].car != doors[earlier].car
    }
  }
}

// No car was added, removed or renamed.
pub spec fn Plan.has_cars_of(self, was: Plan) -> Bool {
  every id: CarId { @cars.get(id)?.name == was.cars.get(id)?.name }
}

// Each car has the doors that it had, those of `doors` that are its own, and no others.
pub spec fn Plan.gained_doors(self, floor: FloorId, doors: [Door], was: Plan) -> Bool {
  every id, car in was.cars {
    @cars.get(id) is some(now) and every landing: Landing {
      now.landings.has(landing)
        == (car.landings.has(landing)
          or (landing.floor == floor and lists_door(doors, id, landing.side)))
    }
  }
}

pub spec fn lists_door(doors: [Door], car: CarId, side: Side) -> Bool {
  any door in doors { door.car == car and door.side == side }
}

// Each car has the buttons that it had, those of `doors` that are its own, and no others. The old
// ones lead where they did, and each new one to the door that it was given with.
pub spec fn Plan.gained_buttons(self, floor: FloorId, doors: [Door], was: Plan) -> Bool {
  every id, car in was.cars {
    @cars.get(id) is some(now) and every button: ButtonNumber {
      every landing: Landing {
        (now.buttons.get(button) == landing)
          == (car.buttons.get(button) == landing
            or (landing.floor == floor and doors.has(Door { car: id, side: landing.side, button })))
      }
    }
  }
}

// Every floor stays where it was, and every setting still names the same landing. passenger.stet
// proves what follows from this for the cars' tables.
pub spec fn Plan.keeps_heights_and_settings_of(self, was: Plan) -> Bool {
  (every floor in was.floors.all {
    any same in @floors.all { same.id == floor.id and same.height_mm == floor.height_mm }
  }) and every id, car in was.cars { @cars.get(id) is some(now) and still_has_settings(car, now) }
}

spec fn still_has_settings(was: Car, now: Car) -> Bool {
  (every number, landing in was.buttons { now.buttons.get(number) == landing })
    and now.parking == was.parking
    and now.emergency_return == was.emergency_return
}

pub fn Plan.update_floors(edit self, updates: [FloorUpdate]) {
  claim succeeds == (old @floors).allows(updates)
  claim if fails { identical(self, old self) }
  claim if succeeds { @floors.all == after_updates(old @floors.all, updates) }
  claim identical(@cars, old @cars)
  claim if updates.all(update => update.height_mm is none) {
    @keeps_heights_and_settings_of(old self)
  }

  @floors.update(updates)
}

pub fn Plan.remove_floor(edit self, floor: FloorId) {
  claim if fails { identical(self, old self) }
  claim succeeds
    == ((old @floors).has(floor)
      and every _, car in old @cars { car.emergency_return.floor != floor })

  claim every id, was in old @cars { @cars.get(id) is some(now) and now.only_lost(floor, was) }
  claim @has_cars_of(old self)
  claim if succeeds {
    @floors.all == (old @floors.all).filter(other => other.id != floor)
  }

  claim if succeeds {
    every id, was in old @cars { @cars.get(id) is some(now) and now.lost_doors_at(floor, was) }
  }

  for id, car in @cars {
    if car.emergency_return.floor == floor { fail Refusal.emergency_floor(floor, id) }
  }

  @floors.remove(floor)
  for _, edit car in @cars { car.forget_floor(floor) }
}

// ## Cars

pub data NewCar { name: Name, landings: List<Landing>, emergency_return: Landing }

pub fn Plan.add_car(edit self, new: NewCar) -> CarId {
  claim succeeds == (old self).can_add(new)
  claim if fails { identical(self, old self) }
  claim if succeeds {
    not (old @cars).has(result) and @differs_only_in(result, old self)
  }

  // No car has had this id, so an installer is never shown a new car as a change to a removed one.
  claim if succeeds { Int(result) >= old @next_car_id }

  claim if succeeds { @cars.get(result) is some(car) and is_as_described(car, new) }

  if @cars.size >= max_cars { fail Refusal.too_many_cars }
  id = CarId(@next_car_id)
  @check_name_is_free(new.name, id)
  for landing in new.landings { @check_has_floor(landing.floor) }

  @cars[id] = Car(new.name, Set.of(new.landings), new.emergency_return)
  @next_car_id += 1
  id
}

spec fn Plan.can_add(self, new: NewCar) -> Bool {
  @cars.size < max_cars
    and @is_name_free(new.name, none)
    and new.landings.has(new.emergency_return)
    and every landing in new.landings { @floors.has(landing.floor) }
}

spec fn is_as_described(car: Car, new: NewCar) -> Bool {
  car.name == new.name
    and car.emergency_return == new.emergency_return
    and car.buttons.is_empty()
    and car.parking is none
    and every landing: Landing { car.landings.has(landing) == new.landings.has(landing) }
}

pub fn Plan.edit_car(edit self, id: CarId, change: CarEdit) {
  claim succeeds == (old self).can_edit(id, change)
  claim if fails { identical(self, old self) } else { @differs_only_in(id, old self) }
  claim if succeeds {
    @cars.get(id) is some(car) and car.results_from(change, (old @cars)[id])
  }

  if not @cars.has(id) { fail Refusal.unknown_car(id) }
  if change is :rename(name) { @check_name_is_free(name, id) }
  if change is :add_landing(landing) { @check_has_floor(landing.floor) }
  @cars[id].apply(change)
}

spec fn Plan.can_edit(self, id: CarId, change: CarEdit) -> Bool {
  @cars.get(id) is some(car)
    and car.allows(change)
    and (if change is :rename(name) { @is_name_free(name, id) })
    and (if change is :add_landing(landing) { @floors.has(landing.floor) })
}

pub fn Plan.remove_car(edit self, id: CarId) {
  claim succeeds == (old @cars).has(id)
  claim not @cars.has(id) and @differs_only_in(id, old self)

  if not @cars.has(id) { fail Refusal.unknown_car(id) }
  @cars.retain((other, _) => other != id)
}

// The floors and all the other cars are as they were.
spec fn Plan.differs_only_in(self, id: CarId, was: Plan) -> Bool {
  @floors == was.floors and every other: CarId {
    other == id or identical(@cars.get(other), was.cars.get(other))
  }
}

fn Plan.check_has_floor(self, floor: FloorId) {
  if not @floors.has(floor) { fail Refusal.unknown_floor(floor) }
}

fn Plan.check_name_is_free(self, name: Str, wanted_by: CarId) {
  key = names.key(name)
  for id, car in @cars {
    if id != wanted_by and names.key(car.name) == key { fail Refusal.name_taken(id) }
  }
}
