// A product as it's typed into its form.
import ./amount_reading { explain, read_supply }
import ./amount_text { exact_text }
import ./kitchen { Kitchen }
import ./money { dollars, price_hint, read_price }
import ./names { name_key }
import ./peppers { as_counted, with_counted_names }
import ./product { Aisle, Package, Product, Weeks, max_weeks }
import ./units { Amount }

// What's wrong with a form, in words for whoever filled it in.
pub data Mistake { message: Text }

pub data PackageDraft { size: Text = "", label: Text = "", price: Text = "" }

pub data ProductDraft {
  name: Text = "",
  emoji: Text = "",
  aisle: Aisle = :other,
  other_names: Text = "",
  equivalents: Text = "",
  packages: List<PackageDraft> = [],
  keeps_for: Text = "",
}

pub fn draft_of(product: Product) -> ProductDraft {
  packages = product.packages.map(package => PackageDraft {
    size: exact_text(package.size),
    label: package.label,
    price: dollars(package.cents),
  })

  ProductDraft {
    name: product.name,
    emoji: product.emoji,
    aisle: product.aisle,
    other_names: product.other_names.join(", "),
    equivalents: product.equivalents.map(exact_text).join(" = "),
    packages: if packages.is_empty() { [PackageDraft {}] } else { packages },
    keeps_for: product.keeps_for.map(weeks => "{weeks}") else "",
  }
}

pub fn ProductDraft.to_product(self) -> Product {
  if @name.is_blank() { fail Mistake { message: "Give the product a name." } }
  filled =
    @packages.filter(package => not "{package.size}{package.label}{package.price}".is_blank())

  named = Product { name: @name.trim(), other_names: parts_of(@other_names, ',') }

  Product {
    ..named,
    emoji: @emoji,
    aisle: @aisle,
    equivalents: read_equivalents(@equivalents, named),
    packages: filled.map(package => Package {
      size: read_size(package.size, named),
      label: package.label.trim(),
      cents: read_price(package.price) else fail Mistake { message: price_hint },
    }),
    keeps_for: read_weeks(@keeps_for),
  }
}

pub fn parts_of(text: Str, separator: u8) -> List<Text> {
  text.split(separator).list().filter(part => not part.is_blank()).map(part => "{part.trim()}")
}

fn read_size(text: Str, product: Product) -> Amount {
  read_supply(text, product) catch error { fail Mistake { message: explain(error) } }
}

fn read_equivalents(text: Str, product: Product) -> List<Amount> {
  amounts = parts_of(text, '=').map(part => read_size(part, product))
  measures = Set.of(amounts.map(amount => amount.unit.measure))
  if amounts.size == 1 or measures.size < amounts.size {
    fail Mistake { message: "A conversion joins different kinds of unit, as in 1 cup = 4 oz." }
  }

  amounts
}

fn read_weeks(text: Str) -> Weeks? {
  if text.is_blank() { return none }
  if text.trim().parse_digits(10) is some(number) and Weeks.of(number) is some(weeks) {
    return weeks
  }

  fail Mistake { message: "Give 1 to {max_weeks} whole weeks, or leave it blank for always." }
}

// Saves a product, in place of the one named `replacing` if there is one.
pub fn save_product(edit kitchen: Kitchen, replacing: Text?, take product: Product) {
  // The recipes and the pantry still say the old name, so it has to go on matching. But "pepper"
  // never stands for "peppers".
  if replacing is some(old_name) {
    keys = names_of(product).map(name => name_key(as_counted(name)))
    if not keys.has(name_key(as_counted(old_name))) { product.other_names.push(old_name) }
  }

  product = with_counted_names(product)

  for other in kitchen.products {
    if other.name == replacing { continue }
    if names_of(product).first_where(name => is_called(other, name)) is some(taken) {
      fail Mistake { message: "“{taken}” already means {other.name}." }
    }
  }

  kitchen.products.retain(other => other.name != replacing)
  kitchen.products.push(product)
}

fn names_of(product: Product) -> List<Text> { [product.name] + product.other_names }

fn is_called(product: Product, name: Str) -> Bool {
  names_of(product).any(own => name_key(own) == name_key(name))
}
