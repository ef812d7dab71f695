import error
import ./car { Landing }
import ./floors { max_floors }
import ./ids { CarId, FloorId }
import ./plan { max_cars }

// Why an edit to a plan isn't allowed.
pub type Refusal =
  | unknown_floor(FloorId)
  | too_many_floors
  | height_taken(FloorId)
  | label_repeated
  | floor_repeated(FloorId)
  | floors_reordered
  | unknown_landing(Landing)
  | unknown_button(Int)
  | button_repeated(CarId, Int)
  | button_taken(CarId, Int)
  | landing_not_served(Landing)
  | floor_not_served(FloorId)
  | emergency_landing(Landing)
  | emergency_floor(FloorId, CarId)
  | unknown_car(CarId)
  | too_many_cars
  | name_taken(CarId)

pub fn Refusal.error(self) -> error.Error {
  match self {
    :unknown_floor(floor) => error.new(404, "There's no floor {Int(floor)}.", "unknown_floor")
    :unknown_car(car) => error.new(404, "There's no car {Int(car)}.", "unknown_car")
    :unknown_landing(landing) =>
      error.new(404, "The car has no {door(landing)}.", "unknown_landing")
    :unknown_button(number) => error.new(404, "The car has no button {number}.", "unknown_button")
    :too_many_floors =>
      error.conflict("A building has at most {max_floors} floors.", "too_many_floors")
    :too_many_cars => error.conflict("A building has at most {max_cars} cars.", "too_many_cars")
    :height_taken(floor) => error.conflict("Floor {Int(floor)} is at that height.", "height_taken")
    :label_repeated => error.conflict("Two floors would have the same label.", "label_repeated")
    :floor_repeated(floor) =>
      error.bad_request("Floor {Int(floor)} is listed twice.", "floor_repeated")
    :floors_reordered => error.conflict("A floor can't reach or pass another.", "floors_reordered")
    :button_repeated(car, number) =>
      error.bad_request("Car {Int(car)}'s button {number} is listed twice.", "button_repeated")
    :button_taken(car, number) =>
      error.conflict("Car {Int(car)}'s button {number} leads to another floor.", "button_taken")
    :name_taken(car) => error.conflict("Car {Int(car)} has that name.", "name_taken")
    :landing_not_served(landing) =>
      error.conflict("The car has no {door(landing)}.", "landing_not_served")
    :floor_not_served(floor) =>
      error.conflict("The car doesn't stop at floor {Int(floor)}.", "floor_not_served")
    :emergency_landing(landing) => error.conflict(
      "The {door(landing)} is the car's emergency return. Name another landing that it serves first.",
      "emergency_return",
    )
    :emergency_floor(floor, car) => error.conflict(
      "Floor {Int(floor)} is car {Int(car)}'s emergency return. Name another that it serves first.",
      "emergency_return",
    )
  }
}

fn door(landing: Landing) -> error.Sentence { "{landing.side} door at floor {Int(landing.floor)}" }
