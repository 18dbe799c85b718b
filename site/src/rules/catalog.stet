// Finds the product that a name means, and decides which line of the list an amount belongs on.
import ./names {
  as_bought, can_shorten_to, cleaning_twice_changes_nothing, name_key, plain_key,
  without_preparation,
}
import ./product { Product, Rounding }
import ./units { Amount, Measure }

// Amounts are merged just when they have the same key.
pub data LineKey { item: Text, measure: Measure }

// An amount of something, under the name and in the unit that the list uses for it.
pub data Measured { key: LineKey, name: Text, amount: Amount }

pub type Catalog {
  // Both are keyed by `name_key`, and another name leads to its product's key.
  products: Map<Text, Frozen<Product>>,
  other_names: Map<Text, Text>,
  // The names that have a word such as "fresh" or "diced", by `plain_key`, and the longest first.
  longer_names: Map<Text, List<Text>>,
}
  claim every key, product in @products { name_key(product.name) == key }

// The form refuses a name that's taken, but a backup can have one. Then a product's own name wins.
pub fn Catalog.new(products: [Product]) -> Catalog {
  // It has all of the store's products, under all of their names, and nothing else.
  claim every product in products { result.products.has(name_key(product.name)) }
  claim every product in products {
    every name in product.other_names { result.other_names.has(name_key(name)) }
  }

  claim every _, found in result.products {
    any product in products { found == Frozen.of(product) }
  }

  var by_key = Map<Text, Frozen<Product>>(), other_names = Map<Text, Text>()
  for product in products {
    key = name_key(product.name)
    by_key[key] = Frozen.of(product)
    for name in product.other_names { other_names[name_key(name)] = key }
  }

  Catalog { products: by_key, other_names, longer_names: longer_names_of(products) }
}

fn longer_names_of(products: [Product]) -> Map<Text, List<Text>> {
  names = products
    .flat_map(product => [product.name] + product.other_names)
    .filter(name => without_preparation(name).size < name.size)
    .sorted_by(name => (without_preparation(name).size - name.size, name_key(name)))

  var by_key = Map<Text, List<Text>>()
  for name in names { by_key.get_or_insert(plain_key(name), []).push(name) }
  by_key
}

fn Catalog.with_key(self, key: Str) -> Frozen<Product>? {
  if @products.get(key) is some(product) { return product }
  @products.get(try @other_names.get(key))
}

// The whole name is tried first, since "diced tomatoes" may be a product of its own.
pub fn Catalog.find(self, name: Str) -> Frozen<Product>? {
  claim if result is some(product) { @products.get(name_key(product.name)) == product }

  if @with_key(name_key(name)) is some(product) { return product }
  (bought, plain) = (as_bought(name), plain_key(name))
  if bought != name
      and @longest_name_in(name, plain) is some(longest)
      and @with_key(name_key(longest)) is some(product) {
    return product
  }

  if @with_key(name_key(bought)) is some(product) { return product }
  @with_key(plain)
}

// Finds "fresh mozzarella" in "sliced fresh mozzarella". It passes over the can of "diced tomatoes"
// in "finely diced tomatoes", since those aren't canned otherwise. `plain` is the name's
// `plain_key`.
fn Catalog.longest_name_in(self, name: Str, plain: Str) -> Text? {
  @longer_names_in(name, plain).first_where(longer => {
    not @means_can_or_jar(name_key(longer))
      or @means_can_or_jar(plain)
      or plain.words().list().has("canned")
  })
}

// The same for a line that says that it's a can.
pub fn Catalog.can_or_jar_name_in(self, name: Str) -> Text? {
  @longer_names_in(name, plain_key(name)).first_where(longer => @means_can_or_jar(name_key(longer)))
}

fn Catalog.longer_names_in(self, name: Str, plain: Str) -> List<Text> {
  names = @longer_names.get(plain) else return []
  names.filter(longer => can_shorten_to(name, longer))
}

fn Catalog.means_can_or_jar(self, key: Str) -> Bool {
  @with_key(key)?.is_sold_in_can_or_jar() == true
}

// Something that the store doesn't list still goes on the list, with no packages or conversions.
pub fn Catalog.product(self, name: Str) -> Frozen<Product> {
  @find(name) else Frozen.of(Product { name: as_bought(name) })
}

// The part of a line's key that all the names of one product share.
pub fn Catalog.item(self, name: Str) -> Text { name_key(@product(name).name) }

pub fn Catalog.measure(self, name: Str, amount: Amount, rounding: Rounding = :down) -> Measured {
  claim result.key.item == @item(name) and result.key.measure == result.amount.unit.measure
  claim result.amount == @product(name).convert(amount, rounding)
  claim @product(result.name) == @product(name)

  proof own_name_finds_product(self, name)
  proof cleaning_twice_changes_nothing(name)
  product = @product(name)
  converted = product.convert(amount, rounding)
  key = LineKey { item: name_key(product.name), measure: converted.unit.measure }
  Measured { key, name: product.name, amount: converted }
}

// Ticks and leftovers are saved under their product's name, which can't lead to another product.
pub proof fn own_name_finds_product(catalog: Catalog, name: Str) {
  claim catalog.product(catalog.product(name).name) == catalog.product(name)

  cleaning_twice_changes_nothing(name)
}

// A product of the store never shares a line with anything else.
pub proof fn one_line_has_one_product(catalog: Catalog, name: Str, other_name: Str) {
  require catalog.find(name) is not none
  require catalog.item(name) == catalog.item(other_name)
  claim catalog.product(name) == catalog.product(other_name)
}

// Two amounts in different measures never share a line, unless their product relates both. That
// holds under any two names, and for what's needed as well as what's at home.
pub proof fn unconvertible_amounts_stay_apart(
  catalog: Catalog,
  first_name: Str,
  first: Amount,
  second_name: Str,
  second: Amount,
  roundings: (Rounding, Rounding),
) {
  require first.unit != :to_taste and second.unit != :to_taste
  require first.unit.measure != second.unit.measure
  require not catalog.product(first_name).knows(first)
  claim catalog.measure(first_name, first, roundings.0).key
    != catalog.measure(second_name, second, roundings.1).key
}

// The reverse, without which a list that merged nothing would pass.
pub proof fn convertible_amounts_merge(
  catalog: Catalog,
  first_name: Str,
  first: Amount,
  second_name: Str,
  second: Amount,
  roundings: (Rounding, Rounding),
) {
  spec product = catalog.product(first_name)

  require catalog.item(first_name) == catalog.item(second_name)
  require first.unit != :to_taste and second.unit != :to_taste
  require first.unit.measure == second.unit.measure
    or (product.knows(first) and product.knows(second))
  require not product.is_too_large(first) and not product.is_too_large(second)

  claim catalog.measure(first_name, first, roundings.0).key
    == catalog.measure(second_name, second, roundings.1).key
}
