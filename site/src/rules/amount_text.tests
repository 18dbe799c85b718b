import ./amount_reading { read_amount }

fn said(written: Str) -> Text {
  amount = read_amount(written)
  kitchen_text(amount.grains, amount.unit)
}

test "an amount is said in the unit that suits its size" {
  expect said("6 tsp") == "2 tbsp"
  expect said("12 tbsp") == "¾ cup"
  expect said("1/2 tbsp") == "1½ tsp"
  expect said("1 quart") == "4 cups"
  expect said("20 oz") == "1¼ lb"
  expect said("17 oz") == "17 oz"
  expect said("1250 g") == "1.25 kg"
  expect said(".1 l") == "100 ml"
}

test "an amount is said to the nearest kitchen fraction" {
  expect said("0.34 cups") == "⅓ cup"
  expect said("1.01 cups") == "1 cup"
  expect said("1.99 cloves") == "2 cloves"
  expect said("2.5") == "2½"
  expect said("0.01 tsp") == "a little"
}

expect own_unit_text(read_amount("14.5 ounces")) == "14½ oz"
expect own_unit_text(read_amount("16.9 fl oz")) == "16.9 fl oz"

test "an amount in its own unit isn't rounded if it's in thirds, eighths or hundredths" (
  top: u8,
  unit: Unit,
) {
  if unit == :to_taste { return }
  amount = read_amount("{Int(top) + 1}/{each(1, 3, 8, 100)} {unit.plural}")
  expect read_amount(own_unit_text(amount)) == amount
}

test "a form shows any fraction so that it reads back the same" (top: u8, bottom: u8, unit: Unit) {
  if unit == :to_taste { return }
  amount = read_amount("{Int(top) + 1}/{Int(bottom) + 2} {unit.plural}")
  expect read_amount(field_text(amount)) == amount
}

expect field_text(read_amount("17/16 lb")) == "1 1/16 lb"
expect field_text(read_amount("16.9 fl oz")) == "16.9 fl oz"
