// One car's doors and settings.
import json { Json }
import ./ids { FloorId }
import ./names { Name }
import ./refusal { Refusal }

pub type Side = front | rear
pub Side is Json

// Where a car opens a door: one side of one floor.
pub data Landing { floor: FloorId, side: Side }
pub Landing is Json

// A button's place on the car's panel, which has nothing to do with its stop's number.
pub type ButtonNumber = Int where 1 <= it <= 500

pub type Car {
  pub readonly name: Name,
  pub readonly landings: Set<Landing>,
  pub readonly buttons: Map<ButtonNumber, Landing>,
  pub readonly parking: FloorId?,
  pub readonly emergency_return: Landing,
}
  // No setting points at a landing that the car doesn't serve.
  claim @landings.has(@emergency_return)
  claim every _, landing in @buttons { @landings.has(landing) }
  claim if @parking is some(floor) { has_door_at(@landings, floor) }

pub Car is Json

fn has_door_at(landings: Set<Landing>, floor: FloorId) -> Bool {
  claim result == any landing in landings { landing.floor == floor }

  landings.has(Landing { floor, side: :front }) or landings.has(Landing { floor, side: :rear })
}

pub fn Car.new(name: Name, landings: Set<Landing>, emergency_return: Landing) -> Car {
  claim fails == not landings.has(emergency_return)
  claim if succeeds {
    result.name == name
      and identical(result.landings, landings)
      and result.emergency_return == emergency_return
      and result.buttons.is_empty()
      and result.parking is none
  }

  if not landings.has(emergency_return) { fail Refusal.landing_not_served(emergency_return) }
  Car { name, landings, buttons: Map(), parking: none, emergency_return }
}

pub fn Car.stops_at(self, floor: FloorId) -> Bool { has_door_at(@landings, floor) }

pub type CarEdit =
  | rename(Name)
  | add_landing(Landing)
  | remove_landing(Landing)
  | set_button(ButtonNumber, Landing)
  | remove_button(ButtonNumber)
  | set_parking(FloorId)
  | clear_parking
  | set_emergency_return(Landing)

pub fn Car.apply(edit self, change: CarEdit) {
  claim succeeds == (old self).allows(change)
  claim if fails { identical(self, old self) } else { @results_from(change, old self) }

  match change {
    :rename(name) => @name = name
    :add_landing(landing) => @add_landing(landing)
    :remove_landing(landing) => @remove_landing(landing)
    :set_button(number, landing) => {
      @check_serves(landing)
      @buttons[number] = landing
    }
    :remove_button(number) => {
      if not @buttons.has(number) { fail Refusal.unknown_button(number) }
      _ = @buttons.swap_remove(number)
    }
    :set_parking(floor) => {
      if not @stops_at(floor) { fail Refusal.floor_not_served(floor) }
      @parking = floor
    }
    :clear_parking => @parking = none
    :set_emergency_return(landing) => {
      @check_serves(landing)
      @emergency_return = landing
    }
  }
}

pub spec fn Car.allows(self, change: CarEdit) -> Bool {
  match change {
    :rename(_) | :add_landing(_) | :clear_parking => true
    :remove_landing(landing) => @landings.has(landing) and landing != @emergency_return
    :set_button(_, landing) | :set_emergency_return(landing) => @landings.has(landing)
    :remove_button(number) => @buttons.has(number)
    :set_parking(floor) => @stops_at(floor)
  }
}

// The edit has taken effect. Nothing else differs from `was`, except that a setting is gone if its
// landing is.
pub spec fn Car.results_from(self, change: CarEdit, was: Car) -> Bool {
  @name == (if change is :rename(name) { name } else { was.name })
    and @emergency_return
      == (if change is :set_emergency_return(landing) { landing } else { was.emergency_return })
    and @has_doors_after(change, was)
    and @has_buttons_after(change, was)
    and @has_parking_after(change, was)
}

spec fn Car.has_doors_after(self, change: CarEdit, was: Car) -> Bool {
  every landing: Landing {
    @landings.has(landing) == match change {
      :add_landing(added) if added == landing => true
      :remove_landing(removed) if removed == landing => false
      else => was.landings.has(landing)
    }
  }
}

spec fn Car.has_buttons_after(self, change: CarEdit, was: Car) -> Bool {
  every number: ButtonNumber {
    match change {
      :set_button(named, landing) if named == number => @buttons.get(number) == landing
      :remove_button(named) if named == number => not @buttons.has(number)
      :remove_landing(landing) if was.buttons.get(number) == landing => not @buttons.has(number)
      else => @buttons.get(number) == was.buttons.get(number)
    }
  }
}

spec fn Car.has_parking_after(self, change: CarEdit, was: Car) -> Bool {
  match change {
    :set_parking(floor) => @parking == floor
    :clear_parking => @parking is none
    :remove_landing(landing) if was.parking == landing.floor and not @stops_at(landing.floor) =>
      @parking is none
    else => @parking == was.parking
  }
}

fn Car.check_serves(self, landing: Landing) {
  if not @landings.has(landing) { fail Refusal.landing_not_served(landing) }
}

pub fn Car.add_landing(edit self, landing: Landing) { @landings.add(landing) }

fn Car.remove_landing(edit self, landing: Landing) {
  if not @landings.has(landing) { fail Refusal.unknown_landing(landing) }
  if landing == @emergency_return { fail Refusal.emergency_landing(landing) }
  @forget_landing(landing)
}

// Drops the floor's doors, and the settings that refer to them.
pub fn Car.forget_floor(edit self, floor: FloorId) {
  require @emergency_return.floor != floor
  claim @name == old @name
  claim @lost_doors_at(floor, old self)
  claim @only_lost(floor, old self)

  @forget_landing(Landing { floor, side: :front })
  @forget_landing(Landing { floor, side: :rear })
}

// The car has just those doors of `was` that are on other floors.
pub spec fn Car.lost_doors_at(self, floor: FloorId, was: Car) -> Bool {
  every landing: Landing {
    @landings.has(landing) == (was.landings.has(landing) and landing.floor != floor)
  }
}

// Every setting of `was` that pointed at another floor is unchanged, and there's no new one.
pub spec fn Car.only_lost(self, floor: FloorId, was: Car) -> Bool {
  @emergency_return == was.emergency_return
    and (@parking == was.parking or (was.parking == floor and @parking is none))
    and (every number, landing in @buttons { was.buttons.get(number) == landing })
    and (every number, landing in was.buttons { landing.floor == floor or @buttons.has(number) })
}

// A setting that loses its landing is dropped. Moving it to a neighbor would send the car to a
// place that nobody chose.
fn Car.forget_landing(edit self, landing: Landing) {
  require landing != @emergency_return

  _ = @landings.swap_remove(landing)
  @buttons.retain((_, destination) => destination != landing)
  if @parking == landing.floor and not has_door_at(@landings, landing.floor) { @parking = none }
}
