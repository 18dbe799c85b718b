// What the week's dinners need, and what's at home.
import ./catalog { Catalog, LineKey, Measured }
import ./kitchen { Dinner, Kitchen, Recipe, Stock }

// These three define the figures that the claims speak of, straight from what's saved.
pub spec fn contribution(
  recipes: Map<Int, Recipe>,
  catalog: Catalog,
  dinner: Dinner,
  key: LineKey,
) -> Int {
  recipe = recipes.get(dinner.recipe_id) else return 0
  recipe.ingredients.sum(ingredient => {
    measured = catalog.measure(ingredient.name, ingredient.amount)
    if measured.key == key { measured.amount.grains * dinner.eaters / recipe.serves } else { 0 }
  })
}

pub spec fn needed(kitchen: Kitchen, catalog: Catalog, key: LineKey) -> Int {
  kitchen.dinners.sum(dinner => contribution(kitchen.recipes, catalog, dinner, key))
}

pub spec fn stocked(stocks: [Stock], catalog: Catalog, key: LineKey) -> Int {
  stocks.sum(stock => {
    measured = catalog.measure(stock.name, stock.amount)
    if measured.key == key { measured.amount.grains } else { 0 }
  })
}
