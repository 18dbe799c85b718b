// "Pepper" by itself is the spice, unless it's plural or counted. Counted pepper is saved as
// "peppers", so that from then on the name alone says which food it is.
import ./catalog { Catalog }
import ./ingredient { Ingredient }
import ./kitchen { Kitchen, Recipe, Stock }
import ./names { name_key, without_preparation }
import ./product { Product }
import ./units { Amount }

// Turns "large pepper" into "large peppers", and leaves any other name as it is.
pub fn as_counted(name: Str) -> Text {
  if name_key(without_preparation(name)) != "pepper" { return name }
  name.words()
    .list()
    .map(word => if name_key(word) == "pepper" { "peppers" } else { word })
    .join(" ")
}

// Returns the name under which an amount of something is saved.
pub fn name_for(name: Str, amount: Amount) -> Text {
  if amount.unit is :whole | :slice { as_counted(name) } else { name }
}

// Pepper that's sold loose, by the piece, is counted too.
pub fn with_counted_names(take product: Product) -> Product {
  if not product.packages.any(it => it.size.unit == :whole and it.label.is_empty()) {
    return product
  }

  Product {
    ..product,
    name: as_counted(product.name),
    other_names: product.other_names.map(name => as_counted(name)),
  }
}

// Brings an older save or backup up to date. Only names change.
pub fn with_peppers_apart(take kitchen: Kitchen) -> Kitchen {
  if kitchen.has_peppers_apart { return kitchen }
  kitchen.products = kitchen.products.map(product => with_counted_names(product))
  catalog = Catalog(kitchen.products)
  kitchen.pantry = kitchen.pantry.map(stock => renamed(stock, catalog))
  kitchen.cart = kitchen.cart.map(stock => renamed(stock, catalog))
  for id, recipe in copy kitchen.recipes {
    ingredients =
      recipe.ingredients.map(it => Ingredient { ..it, name: name_for(it.name, it.amount) })
    kitchen.save_recipe(id, Recipe { ..recipe, ingredients })
  }

  kitchen.has_peppers_apart = true
  kitchen
}

// If the store sells the spice as "1" jar, then a count of it is a count of jars.
fn renamed(stock: Stock, catalog: Catalog) -> Stock {
  if catalog.product(stock.name).packages.any(it => it.size.unit == :whole) { return stock }
  Stock { ..stock, name: name_for(stock.name, stock.amount) }
}
