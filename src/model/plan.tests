import ./samples { express, front, local, mezzanine, office, rear }

test "a new floor gets just the doors that were asked for" {
  var plan = office()
  expect plan.insert_floor(mezzanine()) == FloorId(5)
  expect plan.cars[local].landings.difference(office().cars[local].landings).keys() == [rear(5)]
  expect plan.cars[express] == office().cars[express]
}

test "a floor isn't added if one of its doors names no car" {
  var plan = office()
  plan.remove_car(local)
  expect plan.insert_floor(mezzanine()) fails :unknown_car(_)
  expect plan.floors == office().floors
}

fn mezzanine_with(doors: [Door]) -> NewFloor { NewFloor { ..mezzanine(), doors } }

test "a new floor's buttons are as if they had been set afterwards" {
  doors = [
    Door { car: local, side: :rear, button: 6 },
    Door { car: local, side: :rear, button: 500 },
    Door { car: local, side: :front },
    Door { car: express, side: :front, button: 6 },
  ]

  var at_once = office(), in_steps = office()
  _ = at_once.insert_floor(mezzanine_with(doors))
  _ = in_steps.insert_floor(mezzanine_with(doors.map(door => Door { ..door, button: none })))
  for number in [6, 500] { in_steps.edit_car(local, :set_button(number, rear(5))) }
  in_steps.edit_car(express, :set_button(6, front(5)))
  expect at_once == in_steps
}

test "a floor isn't added if it gives a car one number twice, even for the same door" {
  var plan = office()
  door = Door { car: local, side: :rear, button: 6 }
  doors = [door, Door { ..door, car: express }, Door { ..door, side: each(Side.all) }]
  expect plan.insert_floor(mezzanine_with(doors)) fails :button_repeated(_, 6)
  expect plan == office()
}

test "a new floor can't have a button's number until that car has stopped using it" {
  var plan = office()
  new = mezzanine_with([
    Door { car: express, side: :front, button: 3 },
    Door { car: local, side: :rear, button: 3 },
  ])
  expect plan.insert_floor(new) fails :button_taken(_, 3)
  expect plan == office()

  plan.edit_car(local, :remove_button(3))
  _ = plan.insert_floor(new)
  expect plan.cars[local].buttons[3] == rear(5)
  expect plan.insert_floor(new) fails :height_taken(_)
}

test "a removed floor takes its doors, buttons and parking from every car" {
  var plan = office()
  plan.remove_floor(FloorId(4))
  expect plan.cars[local].buttons.keys() == [1, 2, 3, 4]
  expect plan.cars[express].buttons.keys() == [1]
  expect plan.cars.all((_, car) => car.parking is none and not car.stops_at(FloorId(4)))
}

test "the lobby stays until every car returns somewhere else" {
  var plan = office()
  for car in [local, express] {
    expect plan.remove_floor(FloorId(2)) fails :emergency_floor(_, _)
    plan.edit_car(car, :set_emergency_return(front(4)))
  }

  plan.remove_floor(FloorId(2))
  expect not plan.floors.has(FloorId(2))
}

test "a car's doors have to be on the building's floors" {
  var plan = office()
  expect plan.edit_car(local, :add_landing(front(9))) fails :unknown_floor(_)
  expect plan.add_car(NewCar {
    name: "Goods",
    landings: [front(9)],
    emergency_return: front(9),
  }) fails :unknown_floor(_)
}

test "no two cars share a name" {
  var plan = office()
  expect plan.edit_car(express, :rename("LOCAL")) fails :name_taken(_)
  plan.edit_car(local, :rename("LOCAL"))
  expect plan.cars[local].name == "LOCAL"
}

test "a building has up to 150 cars, and a removed car's id isn't used again" {
  var plan = office()
  spare = NewCar { name: "Spare", landings: [front(1)], emergency_return: front(1) }
  for n in 3..=150 { _ = plan.add_car(NewCar { ..spare, name: "{n}" }) }
  expect plan.add_car(spare) fails :too_many_cars
  plan.remove_car(CarId(150))
  expect plan.add_car(spare) == CarId(151)
}

test "a saved plan isn't read if its floors are out of order, or a setting points nowhere" {
  saved = json.encode(office())
  (sound, damaged) = each(
    (`"height_mm":6000`, `"height_mm":-1`),
    (`"id":4`, `"id":0`),
    (`"parking":4`, `"parking":3`),
    (`"emergency_return":{"floor":2`, `"emergency_return":{"floor":1`),
  )
  expect json.try_decode<Plan>(saved) == office()
  expect json.try_decode<Plan>(saved.replace(sound, damaged)) is none
}

test "a saved plan that repeats a label is still read, and relabeling mends it" {
  var plan = json.decode<Plan>(json.encode(office()).replace(`"label":"K"`, `"label":"1\u200b"`))
  expect plan.insert_floor(mezzanine()) fails :label_repeated
  plan.update_floors([FloorUpdate { id: FloorId(1), label: "K" }])
  expect plan == office()
}
