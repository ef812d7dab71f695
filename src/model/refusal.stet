import ./car { Landing }
import ./ids { CarId, FloorId }

// Why an edit to a plan isn't allowed.
pub type Refusal =
  | unknown_floor(FloorId)
  | too_many_floors
  | height_taken(FloorId)
  | label_repeated
  | floor_repeated(FloorId)
  | floors_reordered
  | unknown_landing(Landing)
  | unknown_button(Int)
  | landing_not_served(Landing)
  | floor_not_served(FloorId)
  | emergency_landing(Landing)
  | emergency_floor(FloorId, CarId)
  | unknown_car(CarId)
  | too_many_cars
  | name_taken(CarId)
