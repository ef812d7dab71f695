// Copies a tower's plan, with floors removed, updated and inserted on the way.
import ./car { ButtonNumber, Car, Landing }
import ./floors { Floor, FloorUpdate, Floors }
import ./ids { FloorId }
import ./plan { Door, NewFloor, Plan, lists_door }

// How the copy's floors differ from the original's.
pub data Alterations {
  removed: List<FloorId> = [],
  updated: List<FloorUpdate> = [],
  inserted: List<NewFloor> = [],
}

// In this order, each step can free the labels and heights that the next one needs.
pub fn Alterations.applied_to(self, original: Plan) -> Plan {
  claim if original.cars.any((_, car) => @removed.has(car.emergency_return.floor)) { fails }
  claim if @removed.is_empty() and @inserted.is_empty() {
    succeeds == original.floors.allows(@updated)
  }

  claim if succeeds { result.has_cars_of(original) }
  claim if succeeds { keeps_settings(original, result, @removed) }
  claim if succeeds { keeps_doors(original, result, @removed) }

  // It has the floors that were kept, as they were updated, the new ones, and no others.
  claim if succeeds {
    every floor in original.floors.all {
      @removed.has(floor.id) or result.floors.all.has(floor.after(@updated))
    }
  }

  claim if succeeds { has_new_floors(result, @inserted, original.floors) }
  claim if succeeds {
    every floor in result.floors.all {
      (any was in original.floors.all { not @removed.has(was.id) and floor == was.after(@updated) })
        or any new in @inserted { is_made_from(floor, new, original.floors) }
    }
  }

  var plan = copy original
  remove_floors(edit plan, @removed)

  // Each car still has its emergency return, so that floor is still there.
  prove every _, car in original.cars { plan.floors.has(car.emergency_return.floor) }
  prove every _, car in original.cars { not @removed.has(car.emergency_return.floor) }
  plan.update_floors(@updated)
  insert_floors(edit plan, @inserted)
  plan
}

// Each setting names the landing that it did, unless its floor was removed, and then it's gone.
spec fn keeps_settings(original: Plan, tower: Plan, removed: [FloorId]) -> Bool {
  every id, was in original.cars {
    tower.cars.get(id) is some(now)
      and now.emergency_return == was.emergency_return
      and keeps_parking(was, now, removed)
      and keeps_buttons(was, now, removed, original.floors)
  }
}

spec fn keeps_parking(was: Car, now: Car, removed: [FloorId]) -> Bool {
  if was.parking is some(floor) and removed.has(floor) {
    now.parking is none
  } else {
    now.parking == was.parking
  }
}

// Any other button leads to a new floor, and has_new_floors says which those are.
spec fn keeps_buttons(was: Car, now: Car, removed: [FloorId], original: Floors) -> Bool {
  every number: ButtonNumber {
    if was.buttons.get(number) is some(landing) and not removed.has(landing.floor) {
      now.buttons.get(number) == landing
    } else if now.buttons.get(number) is some(added) {
      not original.has_issued(added.floor)
    }
  }
}

// On the original's floors, each car has the doors that it had, unless the floor was removed.
spec fn keeps_doors(original: Plan, tower: Plan, removed: [FloorId]) -> Bool {
  every id, was in original.cars {
    tower.cars.get(id) is some(now) and every landing: Landing {
      if original.floors.has_issued(landing.floor) {
        now.landings.has(landing) == (was.landings.has(landing) and not removed.has(landing.floor))
      }
    }
  }
}

spec fn has_new_floors(tower: Plan, inserted: [NewFloor], original: Floors) -> Bool {
  every new in inserted {
    any floor in tower.floors.all {
      is_made_from(floor, new, original)
        and has_just_doors(tower, floor.id, new.doors)
        and has_just_buttons(tower, floor.id, new.doors)
    }
  }
}

// Its id was never one of the original's, so it can't be taken for a floor that was removed.
spec fn is_made_from(floor: Floor, new: NewFloor, original: Floors) -> Bool {
  floor.label == new.label
    and floor.height_mm == new.height_mm
    and not original.has_issued(floor.id)
}

spec fn has_just_doors(tower: Plan, floor: FloorId, doors: [Door]) -> Bool {
  every id, car in tower.cars {
    every landing: Landing {
      if landing.floor == floor {
        car.landings.has(landing) == lists_door(doors, id, landing.side)
      }
    }
  }
}

spec fn has_just_buttons(tower: Plan, floor: FloorId, doors: [Door]) -> Bool {
  every id, car in tower.cars {
    every button: ButtonNumber {
      every landing: Landing {
        if landing.floor == floor {
          (car.buttons.get(button) == landing)
            == doors.has(Door { car: id, side: landing.side, button })
        }
      }
    }
  }
}

fn remove_floors(edit plan: Plan, removed: [FloorId]) {
  claim if removed.is_empty() { succeeds and plan.floors == old plan.floors }
  claim if succeeds { results_from_removing(old plan, plan, removed) }

  for at, floor in removed {
    invariant results_from_removing(old plan, plan, removed[..at])

    spec before = plan
    plan.remove_floor(floor)
    prove keeps_settings(before, plan, [floor])
    prove every id: FloorId {
      removed[..at + 1].has(id) == (removed[..at].has(id) or id == floor)
    }
  }
}

spec fn results_from_removing(was: Plan, now: Plan, removed: [FloorId]) -> Bool {
  now.has_cars_of(was)
    and keeps_settings(was, now, removed)
    and keeps_doors(was, now, removed)
    and now.floors.remembers_ids_of(was.floors)
    and (every floor in was.floors.all { removed.has(floor.id) or now.floors.all.has(floor) })
    and every floor in now.floors.all { was.floors.all.has(floor) and not removed.has(floor.id) }
}

fn insert_floors(edit plan: Plan, inserted: [NewFloor]) {
  claim if inserted.is_empty() { succeeds }
  claim if succeeds { results_from_inserting(old plan, plan, inserted) }

  for at, new in inserted {
    invariant results_from_inserting(old plan, plan, inserted[..at])

    spec before = plan
    id = plan.insert_floor(new)
    proof has_one_more_new_floor(before, plan, id, new, inserted[..at], old plan.floors)
  }
}

proof fn has_one_more_new_floor(
  before: Plan,
  after: Plan,
  id: FloorId,
  new: NewFloor,
  earlier: [NewFloor],
  original: Floors,
) {
  require after.floors.gained(
    Floor { id, label: new.label, height_mm: new.height_mm },
    before.floors,
  )
  require after.has_cars_of(before), after.gained_doors(id, new.doors, before)
  require after.gained_buttons(id, new.doors, before)
  require before.floors.remembers_ids_of(original), has_new_floors(before, earlier, original)
  claim has_new_floors(after, earlier, original) and has_new_floors(after, [new], original)

  prove every car, _ in after.cars { before.cars.has(car) }
  prove not before.floors.has(id)
  prove has_just_doors(after, id, new.doors)
  prove every _, car in before.cars {
    every number: ButtonNumber { car.buttons.get(number)?.floor != id }
  }

  prove has_just_buttons(after, id, new.doors)
  prove every other in earlier {
    every floor in before.floors.all {
      if has_just_doors(before, floor.id, other.doors) {
        has_just_doors(after, floor.id, other.doors)
      }
    }
  }

  prove every other in earlier {
    every floor in before.floors.all {
      if has_just_buttons(before, floor.id, other.doors) {
        has_just_buttons(after, floor.id, other.doors)
      }
    }
  }
}

spec fn results_from_inserting(was: Plan, now: Plan, inserted: [NewFloor]) -> Bool {
  now.has_cars_of(was)
    and keeps_settings(was, now, [])
    and keeps_doors(was, now, [])
    and now.floors.remembers_ids_of(was.floors)
    and has_new_floors(now, inserted, was.floors)
    and (every floor in was.floors.all { now.floors.all.has(floor) })
    and every floor in now.floors.all {
      was.floors.all.has(floor) or any new in inserted { is_made_from(floor, new, was.floors) }
    }
}
