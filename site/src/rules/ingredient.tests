import sim { one_of }
import ./amount_text { own_unit_text }
import ./helpers { bought }
import ./product { Product }
import ./reading_helpers { Count, parts, planned }

test "a line has an amount and a name, and its remarks are left out" {
  expect parts("2 cups rice") == "2 cups | rice"
  expect parts("• 3 cloves of garlic, minced") == "3 cloves | garlic"
  expect parts("- 1 cup (about 4 oz, packed) cheddar") == "1 cup | cheddar"
  expect parts("2 lb boneless, skinless chicken, cubed") == "2 lb | boneless skinless chicken"
  expect parts("An onion") == "1 | onion"
  expect parts("pinch of salt") == "1 pinch | salt"
  expect parts("8 (6-inch) tortillas") == "8 | tortillas"
}

test "a line needn't have an amount" {
  expect parts(each("salt", "salt to taste", "salt, to taste", "a little salt"))
    == "a little | salt"
}

test "no part of an amount is lost, wherever it's written" {
  expect parts(each("rice, 2 cups", "rice: 2 cups, rinsed", "rice (about 2 cups)"))
    == "2 cups | rice"
  expect parts("1 lb 4 oz beef") == "1¼ lb | beef"
  expect parts("1 cup plus 2 tbsp flour") == "1⅛ cups | flour"
  expect parts("2 x 400g tins beans") == "800 g | beans"
  expect parts("15 oz can beans") == "15 oz | beans"
  expect parts("2 large cloves garlic") == "2 cloves | garlic"
}

test "a name or a remark may only start like a number" {
  name = each("half and half", "Half-and-half", "five spice powder", "five-spice", "tenderloin")
  expect parts(name) == "a little | {name}"
  expect parts(each("1 cup {name}", "{name}, 1 cup")) == "1 cup | {name}"
}

test "a product's name keeps its number" {
  salad =
    read_ingredient("Three bean salad, 2 cups", Catalog([Product { name: "three bean salad" }]))
  expect salad.name == "Three bean salad" and own_unit_text(salad.amount) == "2 cups"
}

expect parts(each("dill, a handful", "dill (half for the top)", "A little dill"))
  == "a little | dill"

expect parts("roughly chopped dill") == "a little | roughly chopped dill"

expect parts("2 cups") fails ReadError.no_name
expect parts("0 eggs") fails ReadError.bad_number
expect parts("9999 (900 kg) bags rice") fails ReadError.too_large

expect parts("1 cup flaxseed, ground") == "1 cup | flaxseed"

test "capitals don't keep a remark in the name" {
  expect parts(each("Salt To Taste", "Salt FOR SERVING", "Salt to Serve")) == "a little | Salt"
}

test "a comma between adjectives doesn't cut off the ingredient" {
  expect bought(planned([
    "1 cup cooked, shredded chicken",
    "1 cup cooked, diced ham",
    "2 medium, ripe avocados",
  ]))
    == [
      "cooked chicken: 1 cup, no price",
      "cooked ham: 1 cup, no price",
      "avocados: 2 loose, $2.38",
    ]
}

test "a line buys the same with commas between its adjectives as without" (count: Count) {
  adjectives = List.filled_by(count % 3 + 2, _ => one_of([
    "Cooked", "medium", "cold", "fresh", "finely chopped", "thawed", "bone-in", "lean", "raw",
  ]))
  (label, name) = one_of([("", "shrimp"), ("", "salmon"), ("Filling: ", "salmon")])
  ending = one_of(["", ", cut up", ", plus 2 oz", ", plus 2 oz melted, cooled", ", plus 2 oz milk"])
  [with_commas, without] = [", ", " "].map(between => {
    bought(planned(["{label}{count} oz {adjectives.join(between)} {name}{ending}"]))
  }) else panic("expected two lists")

  expect with_commas == without and with_commas[0].contains(name)
}
