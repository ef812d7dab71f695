// Compares random copies of the office with a plain list of storeys. The claims say what a copy
// has, and this also says which copies are allowed.
import ./car { Side }
import ./controller { Destination, Table, table_of }
import ./ids { CarId }
import ./samples { express, local, office }

// The office has floors 1 to 4, at levels -2, 0, 2 and 4. With so few, alterations often clash.
type Id = Int where 1 <= it <= 5
type Level = Int where -2 <= it <= 5
const level_mm = 3000

table Sign  | label: Str {
  cellar    | "K"
  top       | "3"
  mezzanine | "M"
  garage    | "P"
  roof      | "R"
}

data Update { id: Id, sign: Sign?, level: Level? }
data Insertion { sign: Sign, level: Level, local_door: Side?, express_door: Side? }

data Order { removed: List<Id>, updated: List<Update>, inserted: List<Insertion> }
  where removed.size <= 2 and updated.size <= 2 and inserted.size <= 2

fn Insertion.doors(self) -> List<Door> {
  var doors = List<Door>()
  if @local_door is some(side) { doors.push(Door { car: local, side }) }
  if @express_door is some(side) { doors.push(Door { car: express, side }) }
  doors
}

fn Order.alterations(self) -> Alterations {
  Alterations {
    removed: @removed.map(id => FloorId(id)),
    updated: @updated.map(update => FloorUpdate {
      id: FloorId(update.id),
      label: update.sign?.label,
      height_mm: update.level.map(level => level * level_mm),
    }),
    inserted: @inserted.map(new => {
      NewFloor { label: new.sign.label, height_mm: new.level * level_mm, doors: new.doors() }
    }),
  }
}

// A new storey has no `origin` in the office.
data Storey { origin: Id?, label: Text, level: Level, cars: List<CarId> }

const office_storeys: List<Storey> = [
  Storey { origin: 1, label: "K", level: -2, cars: [local] },
  Storey { origin: 2, label: "1", level: 0, cars: [local, express] },
  Storey { origin: 3, label: "2", level: 2, cars: [local] },
  Storey { origin: 4, label: "3", level: 4, cars: [local, express] },
]

const lobby: Id = 2

// Returns the copy's storeys from the lowest up, or none if it should be refused.
fn Order.storeys(self) -> List<Storey>? {
  if @removed.has(lobby) or repeats(@updated.map(update => update.id)) { return none }

  var storeys = copy office_storeys
  for id in @removed {
    _ = storeys.remove(try storeys.find_where(storey => storey.origin == id))
  }

  for update in @updated {
    edit updated = storeys.first_where(storey => storey.origin == update.id) else return none
    if update.sign is some(sign) { updated.label = sign.label }
    if update.level is some(level) { updated.level = level }
  }

  if not storeys.map(storey => storey.level).is_sorted() { return none }
  for new in @inserted {
    cars = new.doors().map(door => door.car)
    storeys.push(Storey { origin: none, label: new.sign.label, level: new.level, cars })
  }

  if repeats(storeys.map(storey => storey.level)) { return none }
  if repeats(storeys.map(storey => storey.label)) { return none }
  storeys.sorted_by(storey => storey.level)
}

fn repeats<T: Equal>(items: [T]) -> Bool {
  items.any(item => items.count(other => other == item) > 1)
}

fn table_in(plan: Plan, car: CarId) -> Table { table_of(plan, car) else panic("no such car") }

// Follows each of the office's settings to the stop that its storey should now be.
fn expect_table(tower: Plan, car: CarId, storeys: [Storey]) {
  (was, now) = (table_in(office(), car), table_in(tower, car))
  served = storeys.filter(storey => storey.cars.has(car))
  expect now.stops.size == served.size
  for at, stop in now.stops {
    expect stop.label == served[at].label and stop.height_mm == served[at].level * level_mm
  }

  kept = was.buttons.filter(button => stop_for(served, button.destination.floor) is not none)
  expect now.buttons.map(button => button.number) == kept.map(button => button.number)
  for at, button in kept {
    expect_follows(served, button.destination, now.buttons[at].destination)
  }

  expect_follows(served, was.emergency_return, now.emergency_return)
  expect now.parking?.stop == stop_for(served, FloorId(4))
}

fn stop_for(served: [Storey], origin: FloorId) -> Int? {
  (try served.find_where(storey => storey.origin == Int(origin))) + 1
}

fn expect_follows(served: [Storey], was: Destination, now: Destination) {
  expect now.stop == stop_for(served, was.floor) and now.side == was.side
}

test "a copy is made just when its floors make sense, and its settings follow them" (order: Order) {
  if order.storeys() is some(storeys) {
    tower = order.alterations().applied_to(office())
    for car in [local, express] { expect_table(tower, car, storeys) }
  } else {
    expect order.alterations().applied_to(office()) fails _
  }
}

test "a copy with no alterations is the same plan" {
  expect Alterations {}.applied_to(office()) == office()
}

test "each step of a copy may take a label and a height that the step before it freed" {
  order = Order {
    removed: [4],
    updated: [Update { id: 3, sign: :top, level: 4 }, Update { id: 1, sign: :garage, level: -1 }],
    inserted: [Insertion { sign: :cellar, level: -2, local_door: :rear, express_door: none }],
  }

  made = table_in(order.alterations().applied_to(office()), local)
  expect made.stops.map(stop => "{stop.label}") == ["K", "P", "1", "3"]
  expect made.buttons.map(button => button.destination.stop) == [2, 3, 3, 4]
  expect made.parking is none
}
