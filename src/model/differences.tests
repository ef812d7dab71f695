import ./floors { FloorUpdate }
import ./ids { FloorId }
import ./plan { Door, NewFloor }
import ./samples { express, front, local, mezzanine, office, rear }

fn since_office(plan: Plan, car: CarId) -> Differences {
  (sheet_for(office(), plan, car) else panic("no such car")).differences
}

fn Differences.stop_numbers(self) -> List<(Int?, Int?)> {
  @stops.map(stop => (stop.before?.number, stop.after?.number))
}

test "a mezzanine shows as a new stop, with the stops and settings that it renumbers" {
  var plan = office()
  _ = plan.insert_floor(mezzanine())
  expect sheets(office(), plan).map(sheet => sheet.status) == [:changed, :unchanged]

  found = since_office(plan, local)
  expect found.stop_numbers() == [(none, 3), (3, 4), (4, 5)]
  expect found.buttons.map(button => button.after?.number) == [4, 5]
  expect found.parking?.before?.stop == 4 and found.parking?.after?.stop == 5
  expect found.emergency_return is none and found.name is none
}

test "a new label, height or door is a difference, though no number changes" {
  var plan = office()
  plan.update_floors([
    FloorUpdate { id: FloorId(1), label: "P" },
    FloorUpdate { id: FloorId(3), height_mm: 6001 },
  ])
  plan.edit_car(local, :add_landing(rear(4)))
  expect since_office(plan, local).stop_numbers() == [(1, 1), (3, 3), (4, 4)]
}

test "a new floor with a removed floor's label isn't taken for it" {
  var plan = office()
  plan.remove_floor(FloorId(4))
  _ = plan.insert_floor(NewFloor {
    label: "3",
    height_mm: 13_000,
    doors: [Door { car: express, side: :front }],
  })

  found = since_office(plan, express)
  expect found.stop_numbers() == [(2, none), (none, 2)]
  expect found.buttons is [button] and button.before?.number == 2 and button.after is none
  expect found.parking is some(parking) and parking.after is none
}

test "a new name and a new emergency return are listed" {
  var plan = office()
  plan.edit_car(express, :rename("Pika"))
  plan.edit_car(express, :set_emergency_return(front(4)))
  found = since_office(plan, express)
  expect found.name?.after == "Pika" and found.emergency_return?.after?.stop == 2
  expect found.stops.is_empty() and found.buttons.is_empty()
}

test "added and removed cars get sheets too" {
  expect sheets(Plan(), office()).map(sheet => sheet.status) == [:added, :added]
  expect sheets(office(), Plan()).map(sheet => sheet.status) == [:removed, :removed]
  expect since_office(Plan(), express).stop_numbers() == [(1, none), (2, none)]
}

test "an edit that was undone leaves no difference" {
  var plan = office()
  plan.remove_floor(plan.insert_floor(mezzanine()))
  plan.edit_car(local, :remove_button(1))
  plan.edit_car(local, :set_button(1, front(1)))
  expect sheets(office(), plan).all(sheet => sheet.status == :unchanged)
}
