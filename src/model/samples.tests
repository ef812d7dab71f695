// Shorthand for the model's tests.
import ./car { Landing }
import ./controller { Table, table_of }
import ./ids { CarId, FloorId }
import ./plan { Door, NewCar, NewFloor, Plan }

pub fn front(floor: Int) -> Landing { Landing { floor: FloorId(floor), side: :front } }
pub fn rear(floor: Int) -> Landing { Landing { floor: FloorId(floor), side: :rear } }

pub const local = CarId(1)
pub const express = CarId(2)

// Floors 1 to 4 are labeled K, 1, 2 and 3. The local car serves them all, and the express car only
// the lobby and the top. Each has a button for each of its landings, and parks at the top.
pub fn office() -> Plan {
  var plan = Plan()
  for at, label in ["K", "1", "2", "3"] {
    _ = plan.insert_floor(NewFloor { label, height_mm: (at - 1) * 6000 })
  }

  add_car(edit plan, "Local", [front(1), front(2), rear(2), front(3), front(4)])
  add_car(edit plan, "Express", [front(2), front(4)])
  plan
}

fn add_car(edit plan: Plan, name: Str, landings: [Landing]) {
  id = plan.add_car(NewCar { name, landings, emergency_return: front(2) })
  for at, landing in landings { plan.edit_car(id, :set_button(at + 1, landing)) }
  plan.edit_car(id, :set_parking(FloorId(4)))
}

// It's just above the office's lobby.
pub fn mezzanine() -> NewFloor {
  NewFloor { label: "M", height_mm: 3000, doors: [Door { car: local, side: :rear }] }
}

pub fn table_in(plan: Plan, car: CarId) -> Table { table_of(plan, car) else panic("no such car") }
