import ./plan { Plan }
import ./report { ReportRefusal }
import ./samples { office }

// Once the plan's floors and cars are taken out, where they're given rightly, each number that's
// left has to say what it is, and can't be the id of one of those.
fn expect_no_bare_ids(message: Str, plan: Plan) {
  var rest = copy message
  for floor in plan.floors.all {
    rest = rest.replace("floor \"{floor.label}\" (id {Int(floor.id)})", "it")
  }

  for id, car in plan.cars {
    rest = rest.replace("car \"{car.name}\" (id {Int(id)})", "it")
  }

  words = rest.words().list()
  for at, word in words {
    if not word.bytes.any(byte => byte.is_digit()) { continue }
    number = word.trim_chars(".").to_int() else panic("a number runs into a word")
    expect match words[..at] {
      [.., "floor", "with", "id"] => not plan.floors.has(FloorId(number))
      [.., "car", "with", "id"] => not plan.cars.has(CarId(number))
      [.., "button" | "Button" | "revision" | "most"] => true
      else => false
    }
  }
}

test "no refusal of an edit gives an id that could be taken for a label" (refusal: Refusal) {
  plan = each(office(), Plan())
  expect_no_bare_ids(refusal.explain(plan).words, plan)
}

test "a refused report calls each id an id" (refusal: ReportRefusal) {
  expect_no_bare_ids(refusal.error().public_message(), Plan())
}
