import ./samples { front, rear }

fn through_car() -> Car {
  var car = Car("A", Set.of([front(1), rear(1), front(2), rear(2)]), front(1))
  car.apply(:set_button(1, front(2)))
  car.apply(:set_button(2, rear(2)))
  car.apply(:set_parking(FloorId(2)))
  car
}

test "a setting can't point at a landing that the car doesn't serve" {
  var car = through_car()
  expect Car("A", Set.of([front(1)]), rear(1)) fails :landing_not_served(_)
  expect car.apply(:set_button(1, front(3))) fails :landing_not_served(_)
  expect car.apply(:set_emergency_return(front(3))) fails :landing_not_served(_)
  expect car.apply(:set_parking(FloorId(3))) fails :floor_not_served(_)
}

test "the emergency return stays until another is named, even if the floor has a second door" {
  var car = through_car()
  expect car.apply(:remove_landing(front(1))) fails :emergency_landing(_)
  car.apply(:set_emergency_return(rear(1)))
  car.apply(:remove_landing(front(1)))
  expect car.emergency_return == rear(1) and not car.landings.has(front(1))
}

test "a removed door takes its buttons, and a floor's last door takes the parking too" {
  var car = through_car()
  car.apply(:remove_landing(front(2)))
  expect car.buttons.keys() == [2] and car.parking == FloorId(2)
  car.apply(:remove_landing(rear(2)))
  expect car.buttons.is_empty() and car.parking is none
}

test "only what's there can be removed" {
  var car = through_car()
  expect car.apply(:remove_landing(front(3))) fails :unknown_landing(_)
  expect car.apply(:remove_button(3)) fails :unknown_button(3)
}
