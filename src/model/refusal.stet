import ./ids { FloorId }

// Why an edit to a plan isn't allowed.
pub type Refusal =
  | unknown_floor(FloorId)
  | too_many_floors
  | height_taken(FloorId)
  | label_repeated
  | floor_repeated(FloorId)
  | floors_reordered
