// A plan as the API shows it.
import json { Json }
import /src/model/car { ButtonNumber, Car, Landing }
import /src/model/floors { Floor }
import /src/model/ids { CarId, FloorId }
import /src/model/plan { Plan }

pub data PlanView { floors: List<Floor>, cars: List<CarView> }
pub PlanView is Json

pub data CarView {
  id: CarId,
  name: Text,
  landings: List<Landing>,
  buttons: List<ButtonView>,
  parking_floor: FloorId?,
  emergency_return: Landing,
}

pub data ButtonView { number: ButtonNumber, landing: Landing }

pub fn PlanView.new(plan: Plan) -> PlanView {
  PlanView { floors: plan.floors.all, cars: plan.cars.map((id, car) => view_car(id, car)) }
}

fn view_car(id: CarId, car: Car) -> CarView {
  CarView {
    id,
    name: car.name,
    landings: car.landings.keys(),
    buttons: car.buttons.keys()
      .sorted()
      .map(number => ButtonView { number, landing: car.buttons[number] }),
    parking_floor: car.parking,
    emergency_return: car.emergency_return,
  }
}
