// The kitchen that a first visit starts with. Its text goes through the same readers as the forms.
import ../rules/ages { first_week }
import ../rules/catalog { Catalog }
import ../rules/ingredient { read_ingredient }
import ../rules/kitchen { Day, Kitchen, Recipe, Stock }
import ../rules/lines { add_up }
import ../rules/needs { stock_entries }
import ../rules/product { Aisle, Product }
import ../rules/product_draft { PackageDraft, ProductDraft }
import ../rules/recipe_draft { RecipeDraft }

// Under each "# aisle" are lines of "emoji | name | other names | equivalents | packages | weeks".
const store_text: Str = embed "store.txt"

// Each paragraph has a line of "emoji | title | serves | method", and then the ingredients.
const recipes_text: Str = embed "recipes.txt"

const pantry = [
  "5 cups rice", "1 onion", "10 eggs", "2 sticks butter", "2 oz cheddar", "3 cups flour",
  "1 cup soy sauce", "4 tbsp chili powder", "3 tbsp cumin",
]

pub fn sample_kitchen() -> Kitchen {
  read_sample() catch _ { panic("the tests read the sample") }
}

// Whether the dinners and the pantry are still the sample's, however they came to be entered.
pub fn has_sample_week(kitchen: Kitchen, catalog: Catalog) -> Bool {
  sample = sample_kitchen()
  (ours, theirs) = (stock_entries(kitchen.pantry, catalog), stock_entries(sample.pantry, catalog))
  menu(kitchen) == menu(sample)
    and kitchen.pantry.all(stock => stock.age == first_week)
    and (ours + theirs).all(entry => add_up(ours, entry.key) == add_up(theirs, entry.key))
}

fn menu(kitchen: Kitchen) -> List<(Int, Int, Int)> {
  kitchen.dinners.map(dinner => (Int(dinner.day), dinner.recipe_id, Int(dinner.eaters))).sorted()
}

fn read_sample() -> Kitchen {
  var kitchen = Kitchen()
  kitchen.is_sample = true
  kitchen.products = read_store()
  kitchen.staples = [
    "salt", "black pepper", "salt and pepper", "olive oil", "vegetable oil", "water",
  ]
  catalog = Catalog(kitchen.products)
  for line in pantry {
    ingredient = read_ingredient(line, catalog)
    kitchen.pantry.push(Stock { name: ingredient.name, amount: ingredient.amount })
  }

  for paragraph in recipes_text.split_text("\n\n") {
    kitchen.add_recipe(read_recipe(paragraph, catalog))
  }

  ids = kitchen.recipes.keys()
  for at, weekday in Day.all[1..6] { kitchen.add_dinner(ids[at], weekday) }
  kitchen.set_eaters(kitchen.dinners[0].id, 6)
  kitchen
}

fn columns(line: Str, separator: u8) -> List<Text> {
  line.split(separator).list().map(column => "{column.trim()}")
}

fn read_store() -> List<Product> {
  var products = List<Product>(), aisle = Aisle.other
  for line in store_text.lines() {
    if line.strip_prefix("# ") is some(name) {
      aisle = Aisle.from_name(name) else panic("unknown aisle")
    } else {
      products.push(read_product(line, aisle))
    }
  }

  products
}

fn read_product(line: Str, aisle: Aisle) -> Product {
  [emoji, name, other_names, equivalents, sizes, keeps_for] =
    columns(line, '|') else panic("bad product")
  packages = columns(sizes, ';').map(package => {
    [size, label, price] = columns(package, ',') else panic("bad package")
    PackageDraft { size, label, price }
  })

  ProductDraft { name, emoji, aisle, other_names, equivalents, packages, keeps_for }.to_product()
}

fn read_recipe(paragraph: Str, catalog: Catalog) -> Recipe {
  (heading, some(rest)) = paragraph.cut('\n') else panic("no ingredients")
  [emoji, title, serves, method] = columns(heading, '|') else panic("bad recipe")
  people = serves.to_int() else panic("bad number")
  RecipeDraft {
    title,
    emoji,
    serves: people,
    ingredients: rest.replace(";", "\n"),
    method,
  }.to_recipe(catalog)
}
