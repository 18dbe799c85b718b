import sim { one_of }
import test_tabs
import ../page_helpers { add_to_pantry, groceries, open, plan_recipe, sample_store, save_with }
import ./amount_reading { read_amount }
import ./amount_text { own_unit_text }
import ./helpers { bought }
import ./ingredient { read_ingredient }
import ./product { Package }
import ./reading_helpers { planned }

fn measured(line: Str) -> Measured {
  bag = Package { size: read_amount("3 lb"), label: "bag", cents: 300 }
  catalog = Catalog([
    Product {
      name: "onions",
      other_names: ["yellow onion"],
      equivalents: [read_amount("1"), read_amount("1 cup"), read_amount("6 oz")],
      packages: [bag],
    },
    Product { name: "tomatoes" },
    Product { name: "diced tomatoes" },
  ])
  ingredient = read_ingredient(line, catalog)
  catalog.measure(ingredient.name, ingredient.amount)
}

test "cups, ounces and counts of one product meet on one line" {
  found = measured(each("8 tbsp chopped Onion", "3 oz yellow onions", "1/2 large onion"))
  expect found.key == measured("1 onion").key
  expect found.name == "onions" and own_unit_text(found.amount) == "½"
}

test "a unit that the product doesn't relate keeps its own line and amount" {
  expect measured("2 slices onion").key != measured("1 onion").key
  expect own_unit_text(measured("2 slices onion").amount) == "2 slices"
}

test "another name for the product doesn't make its units convert" {
  expect measured("2 slices yellow onion").key != measured("1 onion").key
  expect measured("2 slices yellow onion").key == measured("1 slice onion").key
}

test "something that isn't in the store merges within a measure" {
  expect measured("1 cup chopped leeks").key == measured("2 tbsp leek").key
  expect measured("1 cup leeks").key != measured("2 oz leeks").key
}

expect measured("1 cup diced tomatoes").key != measured("1 cup tomatoes").key
expect measured("onion, to taste").key == measured("1 onion").key

test "minced before a name is its own food, unless the store lists only the plain one" (
  lists_plain: Bool,
  lists_minced: Bool,
) {
  food = one_of(["beef", "lamb shoulder"])
  var products = List<Product>()
  if lists_plain { products.push(Product { name: food }) }
  if lists_minced { products.push(Product { name: "minced {food}" }) }
  catalog = Catalog(products)

  others = ["", "finely ", "fresh ", "sliced ", "boneless, ", "fresh, chopped "]
  minced = one_of(["", "minced ", "Minced "])
  ending = one_of(["", ", minced", " (minced)", " minced", " minced finely"])
  name = "{one_of(others)}{minced}{one_of(others)}{food}{ending}"
  is_minced = not minced.is_empty() and (lists_minced or not lists_plain)

  ingredient = read_ingredient("1 lb {name}", catalog)
  product = catalog.product(ingredient.name)
  expect (name, product.name.lower_ascii())
    == (name, "{if is_minced { "minced " } else { "" }}{food}")
  expect (catalog.find(ingredient.name) is not none)
    == if is_minced { lists_minced } else { lists_plain }
}

test "the name under which an amount is listed leads back to its own product" {
  pieces = ["", "beef", "Minced", "minced beef", "fresh", "diced tomatoes", "tomatoes", " \t"]
  catalog = Catalog([
    Product { name: one_of(["beef", "minced beef", "fresh beef"]), other_names: ["tomato"] },
    Product { name: one_of(["diced tomatoes", "tomatoes", "minced"]), other_names: ["beef"] },
  ])

  for first in pieces {
    for second in pieces {
      name = "{first} {second} {one_of(pieces)}"
      listed = catalog.measure(name, read_amount("1 lb")).name
      expect (name, catalog.product(listed)) == (name, catalog.product(name))
    }
  }
}

// Each bit of `chosen` keeps one of the words before the food.
fn cheese_with(chosen: Int) -> Text {
  words = ["small", "thinly", "shredded", "ripe"]
  var name = ""
  for at, word in words {
    if (chosen >> at) & 1 == 1 { name.add("{word} ") }
  }

  "{name}goat cheese"
}

test "the store's longest name that fits wins, unless it alone would make the food canned" (
  listed: u16,
  canned: u16,
  is_other_name: Bool,
) {
  sold = List.filled_by(16, at => at).filter(at => (listed >> at) & 1 == 1)
  cans = sold.filter(at => (canned >> at) & 1 == 1)
  products = sold.map(at => Product {
    name: if is_other_name { "brand {at}" } else { cheese_with(at) },
    other_names: List.filled(Int(is_other_name), cheese_with(at).upper_ascii()),
    emoji: "{at}",
    aisle: if cans.has(at) { :canned } else { :dairy },
  })

  catalog = Catalog(one_of([products, products.reversed()]))

  for written in 0..16 {
    fitting = sold.filter(at => {
      at & written == at and (at == written or not cans.has(at) or cans.has(0))
    })

    found = catalog.find(cheese_with(written)).map(it => it.emoji.to_int() else panic("a number"))
    expect found.map(at => fitting.has(at)) != false
    expect found.map(at => cheese_with(at).size) == fitting.map(at => cheese_with(at).size).max()
  }
}

test "minced beef isn't sliced beef" {
  expect bought(planned([
    "1 lb minced beef",
    "8 oz sliced beef",
    "2 shallots, minced",
    "2 tsp minced garlic",
  ]))
    == [
      "minced beef: 1 lb, no price",
      "beef: 8 oz, no price",
      "shallots: 2, no price",
      "garlic: 1 head, $0.69",
    ]
}

test "sliced fresh mozzarella is fresh mozzarella" with test_tabs {
  tab = open("store", sample_store())
  tab.click("New product")
  save_with(tab, [("Name", "fresh mozzarella"), ("Size 1", "8 oz"), ("Price 1", "4.99")])
  add_to_pantry(tab, "fresh mozzarella", "8 oz")
  is_more = each(false, true)
  more: Str = if is_more { "4 oz shredded mozzarella" } else { "" }
  expect plan_recipe(tab, ["8 oz sliced fresh mozzarella", more]) == []
  expect groceries(tab) == List.filled(Int(is_more), "mozzarella | 1 × 8 oz bag | $2.79")
}

test "finely diced tomatoes are fresh ones" with test_tabs {
  tab = open("list", sample_store())
  _ = plan_recipe(tab, ["2 cups {each("finely", "fresh")} diced tomatoes"])
  expect groceries(tab) == ["tomatoes | 4 loose | $2.36"]
}
