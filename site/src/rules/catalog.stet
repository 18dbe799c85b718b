// Finds the product that a name means, and decides which line of the list an amount belongs on.
import ./names { name_key, without_preparation }
import ./product { Product, Rounding }
import ./units { Amount, Measure }

// Amounts are merged just when they have the same key.
pub data LineKey { item: Text, measure: Measure }

// An amount of something, under the name and in the unit that the list uses for it.
pub data Measured { key: LineKey, name: Text, amount: Amount }

pub type Catalog { by_name: Map<Text, Frozen<Product>> }

pub fn Catalog.new(products: [Product]) -> Catalog {
  var by_name = Map<Text, Frozen<Product>>()
  for product in products {
    shared = Frozen.of(product)
    by_name[name_key(product.name)] = shared
    for name in product.other_names { by_name[name_key(name)] = shared }
  }

  Catalog { by_name }
}

// The whole name is tried first, since "diced tomatoes" may be a product of its own.
pub fn Catalog.find(self, name: Str) -> Frozen<Product>? {
  if @by_name.get(name_key(name)) is some(product) { return product }
  @by_name.get(name_key(without_preparation(name)))
}

// Something that the store doesn't list still goes on the list, with no packages or conversions.
pub fn Catalog.product(self, name: Str) -> Frozen<Product> {
  @find(name) else Frozen.of(Product { name: without_preparation(name) })
}

// The part of a line's key that all the names of one product share.
pub fn Catalog.item(self, name: Str) -> Text { name_key(@product(name).name) }

pub fn Catalog.measure(self, name: Str, amount: Amount, rounding: Rounding = :down) -> Measured {
  claim result.key.measure == result.amount.unit.measure

  product = @product(name)
  converted = product.convert(amount, rounding)
  key = LineKey { item: name_key(product.name), measure: converted.unit.measure }
  Measured { key, name: product.name, amount: converted }
}

// Two amounts in different measures never share a line, unless their product relates both.
pub proof fn unconvertible_amounts_stay_apart(
  catalog: Catalog,
  name: Str,
  first: Amount,
  second: Amount,
) {
  require first.unit != :to_taste and second.unit != :to_taste
  require first.unit.measure != second.unit.measure
  require not catalog.product(name).knows(first)
  claim catalog.measure(name, first).key != catalog.measure(name, second).key
}
