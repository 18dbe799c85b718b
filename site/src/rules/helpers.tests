// A small store and its helpers, for the tests of the rules.
import ./ages { Age, first_week }
import ./amount_reading { read_amount }
import ./catalog { Catalog }
import ./ingredient { read_ingredient }
import ./kitchen { Kitchen, Recipe, Stock }
import ./line_text { price_text, purchase_text }
import ./lines { Line, all_lines }
import ./product { Cents, Package, Product }
import ./units { People }

pub fn package(size: Str, label: Str, cents: Cents) -> Package {
  Package { size: read_amount(size), label, cents }
}

pub fn small_kitchen() -> Kitchen {
  var kitchen = Kitchen()
  kitchen.products = [
    Product {
      name: "onions",
      aisle: :produce,
      equivalents: [read_amount("1"), read_amount("1 cup"), read_amount("6 oz")],
      packages: [package("1", "", 100), package("3 lb", "bag", 350)],
    },
    Product {
      name: "cheddar",
      aisle: :dairy,
      equivalents: [read_amount("4 oz"), read_amount("1 cup")],
      packages: [package("8 oz", "block", 300), package("1 lb", "block", 500)],
    },
  ]
  kitchen
}

// Saves a recipe, and returns its id.
pub fn save(edit kitchen: Kitchen, lines: [Str], serves: People = 4, title: Str = "Pie") -> Int {
  ingredients = lines.map(line => read_ingredient(line, Catalog(kitchen.products)))
  kitchen.add_recipe(Recipe { title, emoji: "", serves, ingredients })
  kitchen.recipes.keys().max() else panic("a recipe was just added")
}

// Plans a dinner of a new recipe, and returns the dinner's id.
pub fn plan(edit kitchen: Kitchen, lines: [Str], serves: People = 4, eaters: People = 4) -> Int {
  recipe_id = save(edit kitchen, lines, serves)
  kitchen.add_dinner(recipe_id, :monday)
  id = kitchen.dinners[kitchen.dinners.size - 1].id
  kitchen.set_eaters(id, eaters)
  id
}

pub fn stock(line: Str, age: Age = first_week) -> Stock {
  ingredient = read_ingredient(line, Catalog([]))
  Stock { name: ingredient.name, amount: ingredient.amount, age }
}

pub fn grains(amount: Str) -> Int { read_amount(amount).grains }

pub fn lines_of(kitchen: Kitchen) -> List<Line> { all_lines(kitchen, Catalog(kitchen.products)) }

// Returns what the list buys, such as "cheddar: 1 × 8 oz block, $2.79".
pub fn bought(kitchen: Kitchen) -> List<Text> {
  lines_of(kitchen)
    .filter(line => line.to_buy() > 0)
    .map(line => "{line.name}: {purchase_text(line)}, {price_text(line.price())}")
}
