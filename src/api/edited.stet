// The reply to an edit or a copy, which shows the engineer all that was renumbered or dropped.
import json { Json }
import server/row_ids
import /src/model/differences { CarStatus, Differences, Sheet }
import /src/model/ids { CarId }

// `id` is that of what was added, if anything: a floor, a car, or for a copy the new building.
pub data Edited { id: Int?, cars: List<AffectedCar> }
pub data AffectedCar { car: CarId, status: CarStatus, differences: Differences }
pub Edited is Json

// A building is never deleted, so a repeated request may always be shown the first one's reply.
pub Edited is row_ids.Searchable { skip cars }

pub fn Edited.new(affected: [Sheet], id: Int? = none) -> Edited {
  Edited {
    id,
    cars: affected.map(sheet => AffectedCar {
      car: sheet.car,
      status: sheet.status,
      differences: sheet.differences,
    }),
  }
}
