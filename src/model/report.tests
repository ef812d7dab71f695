import ./samples { express, local, office }

fn without_express() -> Plan {
  var plan = office()
  plan.remove_car(express)
  plan
}

test "a named controller gets the revision, or is emptied if that lacks its car" {
  cars = [ReportedCar { car: express, from: 1 }, ReportedCar { car: local }]
  expect transitions(Map.of_pairs([(express, 1)]), 2, without_express(), cars) == [
    Transition { car: express, before: 1, after: none },
    Transition { car: local, before: none, after: 2 },
  ]
}

test "an older revision may be reported, and so may the one that's held" {
  revision = each(1, 2)
  cars = [ReportedCar { car: local, from: 2 }]
  expect transitions(Map.of_pairs([(local, 2)]), revision, office(), cars)
    == [Transition { car: local, before: 2, after: revision }]
}

test "a sheet is stale if its `from` is wrong, whether that's given or left out" {
  holdings: Holdings = Map.of_pairs([(local, 2)])
  named = each(
    ReportedCar { car: local },
    ReportedCar { car: local, from: 1 },
    ReportedCar { car: express, from: 2 },
  )
  expect transitions(holdings, 3, office(), [named]) fails :stale_sheet(_, _)
}

test "an unknown car is refused before a stale sheet that's listed ahead of it" {
  cars = [ReportedCar { car: local, from: 1 }, ReportedCar { car: express, from: 1 }]
  expect transitions(Map(), 2, without_express(), cars) fails :unknown_car(_)
}
