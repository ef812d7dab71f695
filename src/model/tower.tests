// Compares random copies of the office with a plain list of storeys. The claims say what a copy
// has, and this also says which copies are allowed.
import ./car { Side }
import ./controller { Destination }
import ./ids { CarId }
import ./samples { express, local, office, rear, table_in }

// The office has floors 1 to 4, at levels -2, 0, 2 and 4. With so few, alterations often clash.
type Id = Int where 1 <= it <= 5
type Level = Int where -2 <= it <= 5
const level_mm = 3000

table Sign  | label: Str {
  cellar    | "K"
  top       | "3"
  mezzanine | "M"
  garage    | "P"
  roof      | "R"
}

// The local car's buttons 4 and 5 lead to floors 3 and 4, and the other numbers are free.
type Key = Int where 4 <= it <= 7

data Opening { side: Side, button: Key? = none }
data Update { id: Id, sign: Sign?, level: Level? }
data Insertion { sign: Sign, level: Level, local_door: Opening?, express_door: Opening? }

data Order { removed: List<Id>, updated: List<Update>, inserted: List<Insertion> }
  where removed.size <= 2 and updated.size <= 2 and inserted.size <= 2

fn Insertion.doors(self) -> List<Door> {
  var doors = List<Door>()
  for (car, opening) in [(local, @local_door), (express, @express_door)] {
    if opening is some(door) {
      doors.push(Door { car, side: door.side, button: door.button })
    }
  }

  doors
}

fn Order.alterations(self) -> Alterations {
  Alterations {
    removed: @removed.map(id => FloorId(id)),
    updated: @updated.map(update => FloorUpdate {
      id: FloorId(update.id),
      label: update.sign?.label,
      height_mm: update.level.map(level => level * level_mm),
    }),
    inserted: @inserted.map(new => {
      NewFloor { label: new.sign.label, height_mm: new.level * level_mm, doors: new.doors() }
    }),
  }
}

// A new storey has no `origin` in the office, and only a new one lists its `doors`.
data Storey { origin: Id?, label: Text, level: Level, cars: List<CarId>, doors: List<Door> = [] }

const office_storeys: List<Storey> = [
  Storey { origin: 1, label: "K", level: -2, cars: [local] },
  Storey { origin: 2, label: "1", level: 0, cars: [local, express] },
  Storey { origin: 3, label: "2", level: 2, cars: [local] },
  Storey { origin: 4, label: "3", level: 4, cars: [local, express] },
]

const lobby: Id = 2

// Returns the copy's storeys from the lowest up, or none if it should be refused.
fn Order.storeys(self) -> List<Storey>? {
  if @removed.has(lobby) or repeats(@updated.map(update => update.id)) { return none }

  var storeys = copy office_storeys
  for id in @removed {
    _ = storeys.remove(try storeys.find_where(storey => storey.origin == id))
  }

  for update in @updated {
    edit updated = storeys.first_where(storey => storey.origin == update.id) else return none
    if update.sign is some(sign) { updated.label = sign.label }
    if update.level is some(level) { updated.level = level }
  }

  if not storeys.map(storey => storey.level).is_sorted() { return none }
  for new in @inserted {
    doors = new.doors()
    cars = doors.map(door => door.car)
    storeys.push(Storey { origin: none, label: new.sign.label, level: new.level, cars, doors })
  }

  if repeats(storeys.map(storey => storey.level)) { return none }
  if repeats(storeys.map(storey => storey.label)) { return none }
  for car in [local, express] {
    if repeats(panel(car, storeys).map(button => button.number)) { return none }
  }

  storeys.sorted_by(storey => storey.level)
}

data PanelButton { number: Int, stop: Int, side: Side }

// Returns the car's buttons in the office whose storeys are left, and those of the new storeys.
fn panel(car: CarId, storeys: [Storey]) -> List<PanelButton> {
  var buttons = List<PanelButton>()
  for at, storey in storeys.filter(storey => storey.cars.has(car)) {
    for number, landing in office().cars[car].buttons {
      if storey.origin == Int(landing.floor) {
        buttons.push(PanelButton { number, stop: at + 1, side: landing.side })
      }
    }

    for door in storey.doors {
      if door.car == car and door.button is some(number) {
        buttons.push(PanelButton { number, stop: at + 1, side: door.side })
      }
    }
  }

  buttons.sorted_by(button => button.number)
}

fn repeats<T: Equal>(items: [T]) -> Bool {
  items.any(item => items.count(other => other == item) > 1)
}

// Follows each of the office's settings to the stop that its storey should now be.
fn expect_table(tower: Plan, car: CarId, storeys: [Storey]) {
  (was, now) = (table_in(office(), car), table_in(tower, car))
  served = storeys.filter(storey => storey.cars.has(car))
  expect now.stops.size == served.size
  for at, stop in now.stops {
    expect stop.label == served[at].label and stop.height_mm == served[at].level * level_mm
  }

  expect panel(car, storeys) == now.buttons.map(button => PanelButton {
    number: button.number,
    stop: button.destination.stop,
    side: button.destination.side,
  })

  expect_follows(served, was.emergency_return, now.emergency_return)
  expect now.parking?.stop == stop_for(served, FloorId(4))
}

fn stop_for(served: [Storey], origin: FloorId) -> Int? {
  (try served.find_where(storey => storey.origin == Int(origin))) + 1
}

fn expect_follows(served: [Storey], was: Destination, now: Destination) {
  expect now.stop == stop_for(served, was.floor) and now.side == was.side
}

test "a copy is made just when its floors make sense, and its settings follow them" (order: Order) {
  if order.storeys() is some(storeys) {
    tower = order.alterations().applied_to(office())
    for car in [local, express] { expect_table(tower, car, storeys) }
  } else {
    expect order.alterations().applied_to(office()) fails _
  }
}

test "a copy with no alterations is the same plan" {
  expect Alterations {}.applied_to(office()) == office()
}

test "each step of a copy may take a label and a height that the step before it freed" {
  order = Order {
    removed: [4],
    updated: [Update { id: 3, sign: :top, level: 4 }, Update { id: 1, sign: :garage, level: -1 }],
    inserted: [
      Insertion {
        sign: :cellar,
        level: -2,
        local_door: Opening { side: :rear },
        express_door: none,
      },
    ],
  }

  made = table_in(order.alterations().applied_to(office()), local)
  expect made.stops.map(stop => "{stop.label}") == ["K", "P", "1", "3"]
  expect made.buttons.map(button => button.destination.stop) == [2, 3, 3, 4]
  expect made.parking is none
}

fn with_button(sign: Sign, level: Level, button: Key) -> Insertion {
  Insertion { sign, level, local_door: Opening { side: :rear, button }, express_door: none }
}

test "a new floor may only take a button's number if the copy removes that button's floor" {
  order = Order { removed: [4], updated: [], inserted: [with_button(:roof, 5, button: 5)] }
  expect order.alterations().applied_to(office()).cars[local].buttons[5] == rear(5)
  expect Order { ..order, removed: [3] }.alterations().applied_to(office()) fails :button_taken(
    _,
    5,
  )
}

test "two of a copy's new floors can't have the same button" {
  inserted = [with_button(:mezzanine, 1, button: 6), with_button(:roof, 5, button: 6)]
  order = Order { removed: [], updated: [], inserted }
  expect order.alterations().applied_to(office()) fails :button_taken(_, 6)
}
