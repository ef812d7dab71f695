import error
import ./car { Landing }
import ./floors { max_floors }
import ./ids { CarId, FloorId }
import ./plan { Plan, max_cars }

// Why an edit to a plan isn't allowed.
pub type Refusal =
  | unknown_floor(FloorId)
  | too_many_floors
  | height_taken(FloorId)
  | label_repeated
  | floor_repeated(FloorId)
  | floors_reordered
  | unknown_landing(Landing)
  | unknown_button(Int)
  | button_repeated(CarId, Int)
  | button_taken(CarId, Int)
  | landing_not_served(Landing)
  | floor_not_served(FloorId)
  | emergency_landing(Landing)
  | emergency_floor(FloorId, CarId)
  | unknown_car(CarId)
  | too_many_cars
  | name_taken(CarId)

// What the engineer is told. The words may have labels and names in them.
pub data Explanation { status: u16, words: Text, code: error.Sentence }

// `saved` is the plan from before the edit or the copy, whose labels are those that the engineer
// sees.
pub fn Refusal.explain(self, saved: Plan) -> Explanation {
  match self {
    :unknown_floor(floor) if saved.floors.has(floor) =>
      refuse(404, "The copy has already removed {floor_in(saved, floor)}.", "unknown_floor")
    :unknown_floor(floor) => refuse(404, "There's no {floor_in(saved, floor)}.", "unknown_floor")
    :unknown_car(car) => refuse(404, "There's no {car_in(saved, car)}.", "unknown_car")
    :unknown_landing(landing) =>
      refuse(404, "The car has no {door_in(saved, landing)}.", "unknown_landing")
    :unknown_button(number) => refuse(404, "The car has no button {number}.", "unknown_button")
    :too_many_floors =>
      refuse(409, "A building has at most {max_floors} floors.", "too_many_floors")
    :too_many_cars => refuse(409, "A building has at most {max_cars} cars.", "too_many_cars")
    :height_taken(floor) if saved.floors.has(floor) =>
      refuse(409, "That's the height of {floor_in(saved, floor)}.", "height_taken")
    :height_taken(_) => refuse(409, "Two new floors have the same height.", "height_taken")
    :label_repeated => refuse(409, "Two floors would have the same label.", "label_repeated")
    :floor_repeated(floor) =>
      refuse(400, "The update lists {floor_in(saved, floor)} twice.", "floor_repeated")
    :floors_reordered => refuse(409, "A floor can't reach or pass another.", "floors_reordered")
    :button_repeated(car, number) =>
      refuse(400, "Button {number} of {car_in(saved, car)} is listed twice.", "button_repeated")
    :button_taken(car, number) =>
      refuse(409, "Button {number} of {car_in(saved, car)} leads to another floor.", "button_taken")
    :name_taken(car) => refuse(409, "That name is taken by {car_in(saved, car)}.", "name_taken")
    :landing_not_served(landing) =>
      refuse(409, "The car has no {door_in(saved, landing)}.", "landing_not_served")
    :floor_not_served(floor) =>
      refuse(409, "The car doesn't stop at {floor_in(saved, floor)}.", "floor_not_served")
    :emergency_landing(landing) => refuse(
      409,
      "The {door_in(saved, landing)} is the car's emergency return. "
        + "Name another landing that it serves first.",
      "emergency_return",
    )
    :emergency_floor(floor, car) => refuse(
      409,
      "The emergency return of {car_in(saved, car)} is at {floor_in(saved, floor)}. "
        + "Name another that it serves first.",
      "emergency_return",
    )
  }
}

// Labels and names are often numbers, so an id is never given bare.
fn floor_in(plan: Plan, id: FloorId) -> Text {
  floor = plan.floors.all.first_where(floor => floor.id == id) else return "floor with id {Int(id)}"
  "floor \"{floor.label}\" (id {Int(id)})"
}

fn car_in(plan: Plan, id: CarId) -> Text {
  car = plan.cars.get(id) else return "car with id {Int(id)}"
  "car \"{car.name}\" (id {Int(id)})"
}

fn door_in(plan: Plan, landing: Landing) -> Text {
  "{landing.side} door at {floor_in(plan, landing.floor)}"
}

fn refuse(status: u16, words: Str, code: error.Sentence) -> Explanation {
  Explanation { status, words, code }
}
