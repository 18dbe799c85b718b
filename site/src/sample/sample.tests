import ../rules/catalog { Catalog }
import ../rules/product_draft { draft_of, save_product }

test "the sample store has every ingredient of the sample recipes" {
  kitchen = sample_kitchen()
  catalog = Catalog(kitchen.products)
  names = kitchen.recipes.values().flat_map(recipe => recipe.ingredients.map(it => it.name))
  expect names.filter(name => catalog.find(name) is none) == ["water"]
}

test "each sample product can be opened and saved unchanged, and shares no name" {
  var kitchen = sample_kitchen()
  for product in copy kitchen.products {
    expect draft_of(product).to_product() == product
    save_product(edit kitchen, product.name, product)
  }
}
