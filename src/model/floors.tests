const ground = FloorId(1)
const top = FloorId(2)

fn two_floors() -> Floors {
  var floors = Floors()
  _ = floors.insert("1", 0)
  _ = floors.insert("Ylä", 6000)
  floors
}

fn Floors.labels(self) -> Text { @all.map(floor => "{floor.label}").join(" ") }

test "floors are ordered by height, and not by label or by when they were added" {
  var floors = two_floors()
  _ = floors.insert("P", -3000)
  _ = floors.insert("0", 3000)
  expect floors.labels() == "P 1 0 Ylä"
}

test "no two floors share a height or a label" {
  var floors = two_floors()
  expect floors.insert("M", 6000) fails :height_taken(_)
  expect floors.insert(each("Ylä", "YLÄ", " 1"), 3000) fails :label_repeated
  expect floors.update([FloorUpdate { id: top, label: "1" }]) fails :label_repeated
  expect floors == two_floors()
}

test "a removed floor's id isn't used again" {
  var floors = two_floors()
  floors.remove(top)
  expect floors.remove(top) fails :unknown_floor(_)
  expect floors.insert("Ylä", 6000) == FloorId(3)
}

test "two floors swap labels and rise together" {
  var floors = two_floors()
  floors.update([
    FloorUpdate { id: ground, label: "Ylä", height_mm: 7000 },
    FloorUpdate { id: top, label: "1", height_mm: 9000 },
  ])
  expect floors.labels() == "Ylä 1"
  expect floors.all.map(floor => floor.height_mm) == [7000, 9000]
}

test "a floor can't reach or pass its neighbor" {
  var floors = two_floors()
  expect floors.update([
    FloorUpdate { id: ground, height_mm: each(6000, 6001) },
  ]) fails :floors_reordered
}

test "an update names each floor once, and only floors that exist" {
  var floors = two_floors()
  expect floors.update([FloorUpdate { id: top }, FloorUpdate { id: top }]) fails :floor_repeated(_)
  expect floors.update([FloorUpdate { id: FloorId(9) }]) fails :unknown_floor(_)
}

test "a building has up to 250 floors" {
  var floors = Floors()
  for n in 0..250 { _ = floors.insert("{n}", n * 3000) }
  expect floors.insert("K", -3000) fails :too_many_floors
}
