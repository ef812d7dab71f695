import ./floors { FloorUpdate }
import ./samples { express, front, local, mezzanine, office, table_in }

fn Table.stop_list(self) -> Text { @stops.map(stop => "{stop.number}={stop.label}").join(" ") }
fn Table.button_stops(self) -> List<Int> { @buttons.map(button => button.destination.stop) }

test "each car numbers its own stops, and a floor with two doors is one stop" {
  expect table_in(office(), express).stop_list() == "1=1 2=3"
  made = table_in(office(), local)
  expect made.stop_list() == "1=K 2=1 3=2 4=3"
  expect made.stops.map(stop => stop.rear) == [false, true, false, false]
  expect made.button_stops() == [1, 2, 2, 3, 4]
}

test "a mezzanine renumbers the stops above it, and the settings follow their floors" {
  var plan = office()
  _ = plan.insert_floor(mezzanine())
  made = table_in(plan, local)
  expect made.stop_list() == "1=K 2=1 3=M 4=2 5=3"
  expect made.button_stops() == [1, 2, 2, 4, 5]
  expect made.parking == Parking { stop: 5, floor: FloorId(4), label: "3" }
  expect made.emergency_return
    == Destination { stop: 2, floor: FloorId(2), label: "1", side: :front }
  expect table_in(plan, express) == table_in(office(), express)
}

test "removing the cellar leaves no gap in the numbers" {
  var plan = office()
  plan.remove_floor(FloorId(1))
  made = table_in(plan, local)
  expect made.stop_list() == "1=1 2=2 3=3"
  expect made.button_stops() == [1, 1, 2, 3] and made.emergency_return.stop == 1
}

test "labels don't affect the numbers" {
  var plan = office()
  plan.update_floors([
    FloorUpdate { id: FloorId(1), label: "3" },
    FloorUpdate { id: FloorId(4), label: "K" },
  ])
  expect table_in(plan, local).stop_list() == "1=3 2=1 3=2 4=K"
  expect table_in(plan, local).button_stops() == [1, 2, 2, 3, 4]
}

test "buttons are listed by their place on the panel" {
  var plan = office()
  plan.edit_car(express, :set_button(9, front(2)))
  plan.edit_car(express, :set_button(5, front(4)))
  expect table_in(plan, express).buttons.map(button => button.number) == [1, 2, 5, 9]
}
