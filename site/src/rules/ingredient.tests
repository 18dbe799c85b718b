import ./amount_text { exact_text }
import ./product { Product }

fn parts(line: Str) -> Text {
  ingredient = read_ingredient(line, Catalog([]))
  "{exact_text(ingredient.amount)} | {ingredient.name}"
}

test "a line has an amount and a name, and its remarks are left out" {
  expect parts("2 cups rice") == "2 cups | rice"
  expect parts("• 3 cloves of garlic, minced") == "3 cloves | garlic"
  expect parts("- 1 cup (about 4 oz, packed) cheddar") == "1 cup | cheddar"
  expect parts("2 lb boneless, skinless chicken, cubed") == "2 lb | boneless skinless chicken"
  expect parts("An onion") == "1 | onion"
  expect parts("pinch of salt") == "1 pinch | salt"
  expect parts("8 (6-inch) tortillas") == "8 | tortillas"
}

test "a line needn't have an amount" {
  expect parts(each("salt", "salt to taste", "salt, to taste", "a little salt"))
    == "a little | salt"
}

test "containers of a stated size count as what's in them" {
  line = each("2 (15 oz) cans beans, drained", "2 15-ounce cans of beans", "2 cans (15 oz) beans")
  expect parts(line) == "30 oz | beans"
  expect parts("4 (6 oz) salmon fillets") == "24 oz | salmon fillets"
  expect parts("2 cans beans") == "2 cans | beans"
}

test "brackets that aren't a container's size leave the amount alone" {
  expect parts(
    each(
      "2 cans beans (1 cup for the top)",
      "2 cans beans (1 drained)",
      "2 cans beans (1 can drained)",
    )
  ) == "2 cans | beans"
  expect parts(each("2 avocados (6 oz each)", "2 (about 1 lb) avocados")) == "2 | avocados"
  expect parts("2 (15 oz) cans beans (425 g)") == "30 oz | beans"
  expect parts("chicken (2 lb), 1-inch cubes") == "2 lb | chicken"
}

expect parts(each("2 packs (10) tortillas", "2 bags tortillas (10 count)")) == "20 | tortillas"
expect parts("6 packs (6 count) pitas") == "36 | pitas"
expect parts(each("a dozen (12) eggs", "twelve (12) eggs")) == "12 | eggs"
expect parts("two (2) cans beans") == "2 cans | beans"
expect parts("1 can tomatoes (28 oz with juices)") == "28 oz | tomatoes"
expect parts("1 lb brick cheese") == "1 lb | brick cheese"

test "no part of an amount is lost, wherever it's written" {
  expect parts(each("rice, 2 cups", "rice: 2 cups, rinsed", "rice (about 2 cups)"))
    == "2 cups | rice"
  expect parts("1 lb 4 oz beef") == "1¼ lb | beef"
  expect parts("1 cup plus 2 tbsp flour") == "1⅛ cups | flour"
  expect parts("2 x 400g tins beans") == "800 g | beans"
  expect parts("15 oz can beans") == "15 oz | beans"
  expect parts("2 large cloves garlic") == "2 cloves | garlic"
}

test "a plus can stand before the name, or add another container" {
  expect parts(each("1 cup (240 ml) + 2 tbsp milk", "1 cup (plus 2 tbsp) milk")) == "1⅛ cups | milk"
  expect parts("1 cup milk, plus more (plus 1 cup)") == "2 cups | milk"
  expect parts("2 eggs, plus 1 for the glaze") == "3 | eggs"
  expect parts("1 can beans (28 oz), plus 1 can (14 oz)") == "42 oz | beans"
  expect parts("2 boxes pasta (24 oz total), plus 1 more box") == "36 oz | pasta"
}

test "a plus doesn't always add" {
  expect parts("2 onions, plus 1 bag") == "2 | onions"
  expect parts("10 tbsp butter (1 stick plus 2 tbsp)") == "10 tbsp | butter"
  expect parts("salt + pepper, 1 tsp") == "1 tsp | salt + pepper"
}

test "the words before a colon are the name, if no other follows" {
  expect parts(each("farro: 2 cups, rinsed", "farro: 2 cups cooked", "Salad: farro: 2 cups"))
    == "2 cups | farro"
  expect parts(each("leeks: 2 large, sliced", "leeks: 2 for the stock")) == "2 | leeks"
  expect parts(each("tofu: 14 oz firm", "tofu: 14 oz smoked")) == "14 oz | tofu"
  expect parts("1 cup ale: 1 bottle is plenty") == "1 cup | ale: 1 bottle is plenty"
}

test "a name or a remark may only start like a number" {
  name = each("half and half", "Half-and-half", "five spice powder", "five-spice", "tenderloin")
  expect parts(name) == "a little | {name}"
  expect parts(each("1 cup {name}", "{name}, 1 cup")) == "1 cup | {name}"
}

test "a product's name keeps its number" {
  salad =
    read_ingredient("Three bean salad, 2 cups", Catalog([Product { name: "three bean salad" }]))
  expect salad.name == "Three bean salad" and exact_text(salad.amount) == "2 cups"
}

expect parts(each("dill, a handful", "dill (half for the top)", "A little dill"))
  == "a little | dill"

expect parts("roughly chopped dill") == "a little | roughly chopped dill"
expect parts("1 cup milk plus an egg") == "1 cup | milk plus an egg"

expect parts(each("two 1/2 lb steaks", "2 half-pound steaks", "Two - 1/2 lb steaks"))
  == "1 lb | steaks"

expect parts("2 cups") fails ReadError.no_name
expect parts("0 eggs") fails ReadError.bad_number
expect parts("9999 (900 kg) bags rice") fails ReadError.too_large

test "an adjective after a plus or a colon can still be followed by a remark" {
  expect parts("1 cup lard, plus 1 cup cold, cut up") == "2 cups | lard"
  expect parts("lard: 2 cups cold, cut up") == "2 cups | lard"
}

expect parts("1 cup flaxseed, ground") == "1 cup | flaxseed"

test "capitals don't keep a remark in the name" {
  expect parts(each("Salt To Taste", "Salt FOR SERVING", "Salt to Serve")) == "a little | Salt"
}

expect parts(each("- 4. 8 oz cheddar", "4. • 8 oz cheddar", "\u{a0}4. 8 oz cheddar"))
  == "8 oz | cheddar"

expect parts(each("celery: 2 ribs", "2ribs celery", "2-rib celery")) == "2 stalks | celery"
expect parts("rib of celery") == "1 stalk | celery"
expect parts("rib of beef") == "a little | rib of beef"
expect parts(each("lamb, eight ribs", "lamb ribs (8 ribs)")) == "8 | lamb ribs"
