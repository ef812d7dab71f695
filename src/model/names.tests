// Which labels and names are legible, and which spellings of them count as the same.
import json
import ./floors { FloorUpdate }
import ./ids { FloorId }
import ./plan { NewCar, NewFloor, Plan }
import ./samples { express, front, local, mezzanine, office }

test "a label or a name has to be short and visible" {
  expect not is_legible(
    each("", " ", "\u{a0}", "1\n", "\u{0}", "\u{200b}", "\u{200b} \u{200b}", "seventeen letters"),
    16,
  )
  expect is_legible(each("K", "-1", "1½", "★", "Pysäköintikerros"), 16)
}

test "a zero-width space doesn't make a label or a name a different one" {
  var plan = office()
  expect plan.insert_floor(NewFloor { label: "1\u{200b}", height_mm: 3000 }) fails :label_repeated
  expect plan.edit_car(express, :rename("Local\u{200b}")) fails :name_taken(_)
}

table Invisible      | text: Str {
  nothing            | ""
  soft_hyphen        | "\u{ad}"
  grapheme_joiner    | "\u{34f}"
  zero_width_space   | "\u{200b}"
  variation_selector | "\u{fe0f}"
  byte_order_mark    | "\u{feff}"
}

table Gap     | text: Str {
  plain       | " "
  doubled     | "  "
  no_break    | "\u{a0}"
  narrow      | "\u{202f}"
  interrupted | " \u{200b} "
}

table Letter   | text: Str {
  capital      | "Ä"
  small        | "ä"
  in_two_parts | "A\u{308}"
}

table Dash        | text: Str {
  hyphen_minus    | "-"
  hyphen          | "\u{2010}"
  no_break_hyphen | "\u{2011}"
  figure_dash     | "\u{2012}"
  en_dash         | "\u{2013}"
  em_dash         | "\u{2014}"
  horizontal_bar  | "\u{2015}"
  minus_sign      | "\u{2212}"
}

// One way to write "Ä -1".
data Spelling { letter: Letter, gap: Gap, dash: Dash, margin: Gap?, hidden: [Invisible; 3] }

fn Spelling.written(self) -> Text {
  [first, middle, last] = @hidden
  number = "{@dash.text}1{@margin?.text else ""}"
  "{first.text}{@letter.text}{middle.text}{@gap.text}{number}{last.text}"
}

test "no edit gives two floors or two cars names that read the same" (
  one: Spelling,
  other: Spelling,
) {
  var plan = office()
  plan.update_floors([FloorUpdate { id: FloorId(1), label: one.written() }])
  plan.edit_car(local, :rename(one.written()))

  twin = other.written()
  expect plan.insert_floor(NewFloor { label: twin, height_mm: 3000 }) fails :label_repeated
  expect plan.update_floors([FloorUpdate { id: FloorId(2), label: twin }]) fails :label_repeated
  expect plan.edit_car(express, :rename(twin)) fails :name_taken(_)
  twin_car = NewCar { name: twin, landings: [front(1)], emergency_return: front(1) }
  expect plan.add_car(twin_car) fails :name_taken(_)

  for different in ["A -1", "Ä-1", "Ä--1", "Ä -11", "Ä 1", "Ä --1", "Ä \u{2016}1", "Ä \u{2213}1"] {
    plan.update_floors([FloorUpdate { id: FloorId(2), label: different }])
    plan.edit_car(express, :rename(different))
  }
}

test "a saved plan that has two spellings of a dash is one that repeats a label and a name" {
  saved = json.encode(office())
    .replace(`"label":"K"`, `"label":"-1"`)
    .replace(`"label":"1"`, `"label":"\u22121"`)
  var plan = json.decode<Plan>(saved.replace("Local", "A-1").replace("Express", `A\u20131`))
  expect plan.insert_floor(mezzanine()) fails :label_repeated
  expect plan.update_floors([FloorUpdate { id: FloorId(4), label: "R" }]) fails :label_repeated
  plan.edit_car(express, :clear_parking)

  plan.update_floors([FloorUpdate { id: FloorId(1), label: "-2" }])
  expect plan.insert_floor(mezzanine()) == FloorId(5)
}
