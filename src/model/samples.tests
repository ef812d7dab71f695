// Shorthand for the model's tests.
import ./car { Landing }
import ./ids { FloorId }

pub fn front(floor: Int) -> Landing { Landing { floor: FloorId(floor), side: :front } }
pub fn rear(floor: Int) -> Landing { Landing { floor: FloorId(floor), side: :rear } }
