// The table that an installer enters into a car's controller. Stop numbers are only made here, and
// never stored, so none can go stale.
import ./car { ButtonNumber, Car, Landing, Side }
import ./floors { Floor, Floors, Height }
import ./ids { CarId, FloorId }
import ./names { Label, Name }
import ./plan { Plan }

pub data Table {
  name: Name,
  stops: List<Stop>,
  buttons: List<Button>,
  parking: Parking?,
  emergency_return: Destination,
}

pub data Stop {
  number: Int,
  floor: FloorId,
  label: Label,
  height_mm: Height,
  front: Bool,
  rear: Bool,
}

pub data Button { number: ButtonNumber, destination: Destination }
pub data Destination { stop: Int, floor: FloorId, label: Label, side: Side }
pub data Parking { stop: Int, floor: FloorId, label: Label }

// Returns none if the plan has no such car.
pub fn table_of(plan: Plan, id: CarId) -> Table? {
  claim (result is not none) == plan.cars.has(id)
  claim if result is some(made) and plan.cars.get(id) is some(car) {
    are_stops_of(made.stops, plan.floors, car) and has_settings_of(made, car)
  }

  claim if result is some(made) { made.lists_each_once() }

  make_table(plan.floors, try plan.cars.get(id))
}

// No floor has two stops, and the buttons' numbers rise.
pub spec fn Table.lists_each_once(self) -> Bool {
  @stops.all_distinct(stop => stop.floor) and are_in_panel_order(@buttons)
}

spec fn are_in_panel_order(buttons: [Button]) -> Bool {
  every later in 0..buttons.size {
    every earlier in 0..later { buttons[earlier].number < buttons[later].number }
  }
}

// The stops are the car's floors and no others, numbered 1, 2, 3… by height.
spec fn are_stops_of(stops: [Stop], floors: Floors, car: Car) -> Bool {
  (every at, stop in stops { stop.number == at + 1 and is_stop_of(stop, floors, car) })
    and (every at in 1..stops.size { stops[at - 1].height_mm < stops[at].height_mm })
    and every floor in floors.all {
      if car.stops_at(floor.id) {
        any stop in stops { stop.floor == floor.id }
      }
    }
}

spec fn is_stop_of(stop: Stop, floors: Floors, car: Car) -> Bool {
  floors.all.has(Floor { id: stop.floor, label: stop.label, height_mm: stop.height_mm })
    and stop.front == car.landings.has(Landing { floor: stop.floor, side: :front })
    and stop.rear == car.landings.has(Landing { floor: stop.floor, side: :rear })
    and (stop.front or stop.rear)
}

// The table has the car's name and each of its doors and settings, with the number and the label of
// the stop that the engineer meant.
spec fn has_settings_of(made: Table, car: Car) -> Bool {
  made.name == car.name
    and (every landing in car.landings { has_stop(made.stops, landing.floor) })
    and leads_to(made.stops, made.emergency_return, car.emergency_return)
    and made.parking?.floor == car.parking
    and (if made.parking is some(parking) {
      is_stop_at(made.stops, parking.stop, parking.floor, parking.label)
    })
    and are_buttons_of(made.buttons, made.stops, car)
}

spec fn are_buttons_of(buttons: [Button], stops: [Stop], car: Car) -> Bool {
  (every number, _ in car.buttons {
    any button in buttons { button.number == number }
  })
    and every button in buttons {
      car.buttons.get(button.number) is some(landing)
        and leads_to(stops, button.destination, landing)
    }
}

// A controller that knows only the stop's number and the side opens a door at this landing.
spec fn leads_to(stops: [Stop], destination: Destination, landing: Landing) -> Bool {
  is_stop_at(stops, destination.stop, landing.floor, destination.label)
    and destination.floor == landing.floor
    and destination.side == landing.side
}

spec fn is_stop_at(stops: [Stop], number: Int, floor: FloorId, label: Label) -> Bool {
  1 <= number <= stops.size
    and stops[number - 1].floor == floor
    and stops[number - 1].label == label
}

fn make_table(floors: Floors, car: Car) -> Table {
  proved require every landing in car.landings { floors.has(landing.floor) }
  claim are_stops_of(result.stops, floors, car) and has_settings_of(result, car)
  claim result.lists_each_once()

  stops = stops_of(floors, car)
  Table {
    name: car.name,
    buttons: buttons_of(stops, car),
    parking: car.parking.map(floor => parking_at(stops, floor)),
    emergency_return: destination_of(stops, car.emergency_return),
    stops,
  }
}

fn stops_of(floors: Floors, car: Car) -> List<Stop> {
  claim are_stops_of(result, floors, car)
  claim result.all_distinct(stop => stop.floor)

  served = floors.all.filter(floor => car.stops_at(floor.id))
  List.filled_by(served.size, at => {
    floor = served[at]
    Stop {
      number: at + 1,
      floor: floor.id,
      label: floor.label,
      height_mm: floor.height_mm,
      front: car.landings.has(Landing { floor: floor.id, side: :front }),
      rear: car.landings.has(Landing { floor: floor.id, side: :rear }),
    }
  })
}

fn buttons_of(stops: [Stop], car: Car) -> List<Button> {
  proved require are_numbered(stops)
  proved require every landing in car.landings { has_stop(stops, landing.floor) }
  claim are_buttons_of(result, stops, car)
  claim are_in_panel_order(result)

  car.buttons.keys().sorted().map(number => {
    Button { number, destination: destination_of(stops, car.buttons[number]) }
  })
}

fn destination_of(stops: [Stop], landing: Landing) -> Destination {
  proved require has_stop(stops, landing.floor)

  stop = stop_at(stops, landing.floor)
  Destination { stop: stop.number, floor: stop.floor, label: stop.label, side: landing.side }
}

fn parking_at(stops: [Stop], floor: FloorId) -> Parking {
  proved require has_stop(stops, floor)

  stop = stop_at(stops, floor)
  Parking { stop: stop.number, floor, label: stop.label }
}

fn stop_at(stops: [Stop], floor: FloorId) -> read Stop {
  proved require has_stop(stops, floor)

  stops.first_where(stop => stop.floor == floor)
    else panic("a setting's floor is one of its car's stops")
}

spec fn has_stop(stops: [Stop], floor: FloorId) -> Bool {
  any stop in stops { stop.floor == floor }
}

spec fn are_numbered(stops: [Stop]) -> Bool {
  every at, stop in stops { stop.number == at + 1 }
}
