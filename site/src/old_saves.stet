// Brings a save or a backup that an older version of the page wrote up to date.
import ./rules/catalog { Catalog }
import ./rules/ingredient { Ingredient }
import ./rules/kitchen { Kitchen, Recipe, Stock }
import ./rules/names { name_key }
import ./rules/peppers { name_pepper_by_amount, name_pepper_by_packages }
import ./sample/sample { sample_kitchen }

pub fn brought_up_to_date(take kitchen: Kitchen) -> Kitchen {
  with_peppers_apart(with_times(kitchen))
}

// Gives an older kitchen's products the sample's times.
fn with_times(take kitchen: Kitchen) -> Kitchen {
  if kitchen.has_times { return kitchen }
  times = Map.of(sample_kitchen().products, it => (name_key(it.name), it.keeps_for))
  for edit product in kitchen.products {
    if times.get(name_key(product.name)) is some(weeks) { product.keeps_for = weeks }
  }

  kitchen.has_times = true
  kitchen
}

// Saves counted pepper as "peppers". Only names change.
fn with_peppers_apart(take kitchen: Kitchen) -> Kitchen {
  if kitchen.has_peppers_apart { return kitchen }
  kitchen.products = kitchen.products.map(product => name_pepper_by_packages(product))
  catalog = Catalog(kitchen.products)
  kitchen.pantry = kitchen.pantry.map(stock => name_pepper_in_stock(stock, catalog))
  kitchen.cart = kitchen.cart.map(stock => name_pepper_in_stock(stock, catalog))
  for id, recipe in copy kitchen.recipes {
    ingredients = recipe.ingredients.map(it => Ingredient {
      ..it,
      name: name_pepper_by_amount(it.name, it.amount),
    })

    kitchen.save_recipe(id, Recipe { ..recipe, ingredients })
  }

  kitchen.has_peppers_apart = true
  kitchen
}

// If the store sells the spice as "1" jar, then a count of it is a count of jars.
fn name_pepper_in_stock(stock: Stock, catalog: Catalog) -> Stock {
  if catalog.product(stock.name).packages.any(it => it.size.unit == :whole) { return stock }
  Stock { ..stock, name: name_pepper_by_amount(stock.name, stock.amount) }
}
