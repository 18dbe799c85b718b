import ../rules/catalog { Catalog }
import ../rules/product_draft { draft_of, save_product }

test "the sample store has every ingredient of the sample recipes" {
  kitchen = sample_kitchen()
  catalog = Catalog(kitchen.products)
  names = kitchen.recipes.values().flat_map(recipe => recipe.ingredients.map(it => it.name))
  expect names.filter(name => catalog.find(name) is none) == ["water"]
}

test "each sample product can be opened and saved unchanged, and shares no name" {
  var kitchen = sample_kitchen()
  for product in copy kitchen.products {
    expect draft_of(product).to_product() == product
    save_product(edit kitchen, product.name, product)
  }
}

test "only the sample's produce, bakery, meat and dairy have times" {
  for product in sample_kitchen().products {
    is_tender = product.name is "spinach" | "mushrooms" | "cilantro" | "parsley" | "basil"
    if product.aisle == :meat or is_tender {
      expect product.keeps_for == 1
    } else if product.name is "milk" | "sour cream" {
      expect product.keeps_for == 2
    } else if product.aisle is :produce | :bakery | :dairy {
      expect product.keeps_for is some(weeks) and weeks >= 2
    } else {
      expect product.keeps_for is none
    }
  }
}
