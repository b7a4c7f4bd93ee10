import ./measure { inch, millimeter }

fn Form.filled(self, answers: [Text]) -> Form {
  var form = copy self
  for at, answer in answers { form.fields[at].typed = answer }
  form
}

test "each answer goes where its label says, in the units that are in use" {
  (units, unit) = each((Units.inches, inch), (Units.millimeters, millimeter))
  (letter, grain) = each(("l", Grain.length), ("Width", Grain.width), ("a", Grain.any))
  part = add_parts("plywood").filled(["door", "20", "30", letter, "4", "elm"])
  expect part.design(units)
    == Design { name: "door", length: 20 * unit, width: 30 * unit, grain, material: "elm" }
  expect part.quantity() == 4

  // The grain may run along the shorter side.
  usual = Board { material: "plywood", length: 1, width: 1 }
  expect add_sheet(usual, units).filled(["oak", "48", "96"]).board(units)
    == Board { material: "oak", length: 48 * unit, width: 96 * unit }
  expect set_saw(Saw { kerf: 1, min_leftover: 1 }, units).filled(["2", "50"]).saw(units)
    == Saw { kerf: 2 * unit, min_leftover: 50 * unit }
}

test "every field that takes a length refuses a loose hyphen" {
  (first, second) = each(("24 - 1/8", "1"), ("1", "24 - 1/8"))
  usual = Board { material: "oak", length: 1, width: 1 }
  expect add_parts("plywood").filled(["", first, second]).design(:inches) fails BadAnswer { .. }
  expect add_sheet(usual, :inches).filled(["", first, second]).board(:inches) fails BadAnswer { .. }
  expect set_saw(Saw { kerf: 1, min_leftover: 1 }, :inches)
    .filled([first, second])
    .saw(:inches) fails BadAnswer { .. }
}

test "in millimeters, every field that takes a length refuses a fraction with no unit" {
  fraction = each("1/8", "23 1/2", "23-1/2")
  (first, second) = each((fraction, "1"), ("1", fraction))
  (usual, saw) = (Board { material: "oak", length: 1, width: 1 }, Saw { kerf: 1, min_leftover: 1 })
  design = add_parts("oak").filled(["", "1", "1"]).design(:millimeters)
  part = each(add_parts("oak"), edit_part(0, design, :millimeters))
  expect part.filled(["", first, second]).design(:millimeters) fails BadAnswer { .. }
  expect add_sheet(usual, :millimeters)
    .filled(["", first, second])
    .board(:millimeters) fails BadAnswer { .. }
  expect set_saw(saw, :millimeters).filled([first, second]).saw(:millimeters) fails BadAnswer { .. }
}

test "a form that's left blank changes nothing" (
  design: Design,
  board: Board,
  saw: Saw,
  units: Units,
) {
  expect edit_part(0, design, units).design(units) == design
  expect add_sheet(board, units).board(units) == board
  expect set_saw(saw, units).saw(units) == saw
}

expect add_parts("plywood").filled(["", "1", "1"]).design(:inches).grain == :length
