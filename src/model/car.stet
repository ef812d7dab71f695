// One car's doors and settings.
import json { Json }
import ./ids { FloorId }
import ./names { Name }
import ./refusal { Refusal }

pub type Side = front | rear
pub Side is Json

// Where a car opens a door: one side of one floor.
pub data Landing { floor: FloorId, side: Side }
pub Landing is Json

// A button's place on the car's panel, which has nothing to do with its stop's number.
pub type ButtonNumber = Int where 1 <= it <= 500

pub type Car {
  pub readonly name: Name,
  pub readonly landings: Set<Landing>,
  pub readonly buttons: Map<ButtonNumber, Landing>,
  pub readonly parking: FloorId?,
  pub readonly emergency_return: Landing,
}
  // No setting points at a landing that the car doesn't serve.
  claim @landings.has(@emergency_return)
  claim every _, landing in @buttons { @landings.has(landing) }
  claim if @parking is some(floor) { has_door_at(@landings, floor) }

pub Car is Json

fn has_door_at(landings: Set<Landing>, floor: FloorId) -> Bool {
  landings.has(Landing { floor, side: :front }) or landings.has(Landing { floor, side: :rear })
}

pub fn Car.new(name: Name, landings: Set<Landing>, emergency_return: Landing) -> Car {
  claim fails == not landings.has(emergency_return)

  if not landings.has(emergency_return) { fail Refusal.landing_not_served(emergency_return) }
  Car { name, landings, buttons: Map(), parking: none, emergency_return }
}

pub fn Car.stops_at(self, floor: FloorId) -> Bool { has_door_at(@landings, floor) }

pub type CarEdit =
  | rename(Name)
  | add_landing(Landing)
  | remove_landing(Landing)
  | set_button(ButtonNumber, Landing)
  | remove_button(ButtonNumber)
  | set_parking(FloorId)
  | clear_parking
  | set_emergency_return(Landing)

pub fn Car.apply(edit self, change: CarEdit) {
  claim if fails { identical(self, old self) }

  // The emergency return only moves when an engineer names another.
  claim @emergency_return == old @emergency_return
    or change == :set_emergency_return(@emergency_return)

  claim if change == :remove_landing(old @emergency_return) { fails }

  // No button is pointed somewhere new, apart from the one that's being set.
  claim every number, landing in @buttons {
    (old @buttons).get(number) == landing or change == :set_button(number, landing)
  }

  match change {
    :rename(name) => @name = name
    :add_landing(landing) => @add_landing(landing)
    :remove_landing(landing) => @remove_landing(landing)
    :set_button(number, landing) => {
      @check_serves(landing)
      @buttons[number] = landing
    }
    :remove_button(number) => {
      if not @buttons.has(number) { fail Refusal.unknown_button(number) }
      _ = @buttons.swap_remove(number)
    }
    :set_parking(floor) => {
      if not @stops_at(floor) { fail Refusal.floor_not_served(floor) }
      @parking = floor
    }
    :clear_parking => @parking = none
    :set_emergency_return(landing) => {
      @check_serves(landing)
      @emergency_return = landing
    }
  }
}

fn Car.check_serves(self, landing: Landing) {
  if not @landings.has(landing) { fail Refusal.landing_not_served(landing) }
}

pub fn Car.add_landing(edit self, landing: Landing) { @landings.add(landing) }

fn Car.remove_landing(edit self, landing: Landing) {
  if not @landings.has(landing) { fail Refusal.unknown_landing(landing) }
  if landing == @emergency_return { fail Refusal.emergency_landing(landing) }
  @forget_landing(landing)
}

// Drops the floor's doors, and the settings that refer to them.
pub fn Car.forget_floor(edit self, floor: FloorId) {
  require @emergency_return.floor != floor
  claim every landing: Landing {
    @landings.has(landing) == ((old @landings).has(landing) and landing.floor != floor)
  }

  claim @only_lost(floor, old self)

  @forget_landing(Landing { floor, side: :front })
  @forget_landing(Landing { floor, side: :rear })
}

// Every setting of `was` that pointed at another floor is unchanged, and there's no new one.
pub spec fn Car.only_lost(self, floor: FloorId, was: Car) -> Bool {
  @emergency_return == was.emergency_return
    and (@parking == was.parking or (was.parking == floor and @parking is none))
    and (every number, landing in @buttons { was.buttons.get(number) == landing })
    and (every number, landing in was.buttons { landing.floor == floor or @buttons.has(number) })
}

// A setting that loses its landing is dropped. Moving it to a neighbor would send the car to a
// place that nobody chose.
fn Car.forget_landing(edit self, landing: Landing) {
  require landing != @emergency_return

  _ = @landings.swap_remove(landing)
  @buttons.retain((_, destination) => destination != landing)
  if @parking == landing.floor and not has_door_at(@landings, landing.floor) { @parking = none }
}
