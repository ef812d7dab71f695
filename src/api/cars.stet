// Engineers record a draft's cars, with their doors, buttons and special destinations.
import error
import json { Json }
import server/db { Tx }
import server/http { Created }
import server/verbs { Verbs }
import /src/access { Bearer, Engineer }
import /src/drafts
import /src/inputs { NoBody, NoQuery }
import /src/model/car { ButtonNumber, CarEdit, Landing, Side }
import /src/model/ids { CarId, FloorId }
import /src/model/names { Name }
import /src/model/plan { NewCar }
import ./edited { Edited }
import ./plan_view { ButtonView }

pub fn add_routes(edit router: http.Router<Bearer>) {
  router.change("POST /buildings/:building/cars", add_car)
  router.change("PATCH /buildings/:building/cars/:car", update_car)
  router.change("DELETE /buildings/:building/cars/:car", remove_car)
  router.change("PUT /buildings/:building/cars/:car/landings/:floor/:side", add_landing)
  router.change("DELETE /buildings/:building/cars/:car/landings/:floor/:side", remove_landing)
  router.change("PUT /buildings/:building/cars/:car/buttons/:number", set_button)
  router.change("DELETE /buildings/:building/cars/:car/buttons/:number", remove_button)
}

data WholeCar is Json {
  name: Name,
  landings: List<Landing>,
  buttons: List<ButtonView> = [],
  parking_floor: FloorId? = none,
  emergency_return: Landing,
}

fn add_car(
  engineer: Engineer,
  edit tx: Tx,
  _: NoQuery,
  building: Int,
  body: WholeCar,
) -> Created<Edited> {
  numbers = Set.of(body.buttons.map(button => button.number))
  error.check(numbers.size == body.buttons.size, "A button is listed twice.", "button_repeated")

  new = NewCar { name: body.name, landings: body.landings, emergency_return: body.emergency_return }
  (id, affected) = drafts.change(edit tx, engineer, building, draft => {
    added = draft.add_car(new)
    for button in body.buttons {
      draft.edit_car(added, :set_button(button.number, button.landing))
    }

    if body.parking_floor is some(floor) { draft.edit_car(added, :set_parking(floor)) }
    added
  })

  Created(Edited(affected, Int(id)))
}

// What's left out stays as it is. Only the parking floor may be null, which clears it.
data CarUpdate { name: Name?, parking_floor: FloorId??, emergency_return: Landing? }
CarUpdate is Json { null_is_none = false }

fn update_car(
  engineer: Engineer,
  edit tx: Tx,
  _: NoQuery,
  building: Int,
  car: CarId,
  body: CarUpdate,
) -> Edited {
  var edits = List<CarEdit>()
  if body.name is some(name) { edits.push(:rename(name)) }
  if body.emergency_return is some(landing) { edits.push(:set_emergency_return(landing)) }
  if body.parking_floor is some(parking) {
    edits.push(if parking is some(floor) { :set_parking(floor) } else { :clear_parking })
  }

  error.check(not edits.is_empty(), "Name something to change.", "empty_update")
  edit_car(engineer, edit tx, building, car, edits)
}

fn remove_car(
  engineer: Engineer,
  edit tx: Tx,
  _: NoQuery,
  _: NoBody,
  building: Int,
  car: CarId,
) -> Edited {
  (_, affected) = drafts.change(edit tx, engineer, building, draft => draft.remove_car(car))
  Edited(affected)
}

fn add_landing(
  engineer: Engineer,
  edit tx: Tx,
  _: NoQuery,
  _: NoBody,
  building: Int,
  car: CarId,
  floor: FloorId,
  side: Side,
) -> Edited {
  edit_car(engineer, edit tx, building, car, [:add_landing(Landing { floor, side })])
}

fn remove_landing(
  engineer: Engineer,
  edit tx: Tx,
  _: NoQuery,
  _: NoBody,
  building: Int,
  car: CarId,
  floor: FloorId,
  side: Side,
) -> Edited {
  edit_car(engineer, edit tx, building, car, [:remove_landing(Landing { floor, side })])
}

fn set_button(
  engineer: Engineer,
  edit tx: Tx,
  _: NoQuery,
  building: Int,
  car: CarId,
  number: ButtonNumber,
  landing: Landing,
) -> Edited {
  edit_car(engineer, edit tx, building, car, [:set_button(number, landing)])
}

fn remove_button(
  engineer: Engineer,
  edit tx: Tx,
  _: NoQuery,
  _: NoBody,
  building: Int,
  car: CarId,
  number: ButtonNumber,
) -> Edited {
  edit_car(engineer, edit tx, building, car, [:remove_button(number)])
}

fn edit_car(
  engineer: Engineer,
  edit tx: Tx,
  building: Int,
  car: CarId,
  edits: [CarEdit],
) -> Edited {
  (_, affected) = drafts.change(edit tx, engineer, building, draft => {
    for change in edits { draft.edit_car(car, change) }
  })

  Edited(affected)
}
