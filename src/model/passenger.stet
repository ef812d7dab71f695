// The rule that passengers rely on, stated without ids or labels. A controller only has stop
// numbers and heights, so this follows each setting through those, in the tables before and after.
import ./controller { Destination, Table, table_of }
import ./ids { CarId }
import ./plan { Plan }

pub proof fn a_new_floor_or_label_moves_no_destination(before: Plan, after: Plan, car: CarId) {
  // Plan.insert_floor claims this, and so does Plan.update_floors if it's only given labels.
  require after.keeps_heights_and_settings_of(before)
  claim if table_of(before, car) is some(was) {
    table_of(after, car) is some(now) and goes_to_the_same_places(was, now)
  }

  was = table_of(before, car) else return
  now = table_of(after, car) else return

  // An id names one floor, so a stop that has the same id has the same height.
  prove every one in after.floors.all {
    every other in after.floors.all {
      if one.id == other.id { one.height_mm == other.height_mm }
    }
  }

  prove every one in was.stops {
    every other in now.stops {
      if one.floor == other.floor { one.height_mm == other.height_mm }
    }
  }

  prove every button in was.buttons { before.cars[car].buttons.has(button.number) }
  prove every button in was.buttons { after.cars[car].buttons.has(button.number) }
  prove every button in was.buttons {
    any same in now.buttons { same.number == button.number }
  }
}

spec fn goes_to_the_same_places(was: Table, now: Table) -> Bool {
  is_same_place(was, was.emergency_return, now, now.emergency_return)
    and parking_height(was) == parking_height(now)
    and every button in was.buttons {
      any same in now.buttons {
        same.number == button.number
          and is_same_place(was, button.destination, now, same.destination)
      }
    }
}

spec fn is_same_place(was: Table, before: Destination, now: Table, after: Destination) -> Bool {
  height_of(was, before.stop) is some(height)
    and height_of(now, after.stop) == height
    and before.side == after.side
}

spec fn parking_height(made: Table) -> Int? { height_of(made, (try made.parking).stop) }
spec fn height_of(made: Table, stop: Int) -> Int? { (try made.stops.get(stop - 1)).height_mm }
