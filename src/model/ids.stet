// A floor or a car keeps its id whatever happens to its label, name or position. Settings refer to
// floors by these ids, and never by stop number, so renumbering can't redirect one.

pub type FloorId = distinct Int
pub type CarId = distinct Int
