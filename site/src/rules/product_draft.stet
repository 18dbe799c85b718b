// A product as it's typed into its form.
import ./amount_reading { explain, read_supply }
import ./amount_text { field_text }
import ./forms { Mistake, parts_of }
import ./kitchen { Kitchen }
import ./money { dollars, price_hint, read_price }
import ./names { name_key }
import ./peppers { pepper_as_vegetable, name_pepper_by_packages }
import ./product { Aisle, Package, Product, Weeks, max_weeks }
import ./units { Amount }

// A draft keeps what it was `opened` from, since text can't hold every amount or list of names.
// Whatever still reads as it did then is taken from there.
pub data PackageDraft {
  size: Text = "",
  label: Text = "",
  price: Text = "",
  opened: Package? = none,
}

pub data ProductDraft {
  name: Text = "",
  emoji: Text = "",
  aisle: Aisle = :other,
  other_names: Text = "",
  equivalents: Text = "",
  packages: List<PackageDraft> = [],
  keeps_for: Text = "",
  opened: Product = Product { name: "" },
}

pub fn draft_of(product: Product) -> ProductDraft {
  packages = product.packages.map(package => PackageDraft {
    size: field_text(package.size),
    label: package.label,
    price: dollars(package.cents),
    opened: package,
  })

  ProductDraft {
    name: product.name,
    emoji: product.emoji,
    aisle: product.aisle,
    other_names: names_text(product.other_names),
    equivalents: equivalents_text(product.equivalents),
    packages: if packages.is_empty() { [PackageDraft {}] } else { packages },
    keeps_for: product.keeps_for.map(weeks => "{weeks}") else "",
    opened: product,
  }
}

fn names_text(names: [Text]) -> Text { names.join(", ") }

fn equivalents_text(amounts: [Amount]) -> Text { amounts.map(field_text).join(" = ") }

pub fn ProductDraft.to_product(self) -> Product {
  if @name.is_blank() { fail Mistake { message: "Give the product a name." } }
  filled = @packages.filter(package => not package.is_blank())

  named = Product {
    name: if @name == @opened.name { @name } else { @name.trim() },
    other_names: read_names(@other_names, @opened.other_names),
  }

  Product {
    ..named,
    emoji: @emoji,
    aisle: @aisle,
    equivalents: read_equivalents(@equivalents, @opened.equivalents, named),
    packages: filled.map(package => package.to_package(named)),
    keeps_for: read_weeks(@keeps_for),
  }
}

fn PackageDraft.is_blank(self) -> Bool {
  @size.is_blank() and @label.is_blank() and @price.is_blank()
}

fn PackageDraft.to_package(self, product: Product) -> Package {
  Package {
    size: match @opened {
      some(opened) if @size == field_text(opened.size) => opened.size
      else => read_size(@size, product)
    },
    label: if @label == @opened?.label { @label } else { @label.trim() },
    cents: read_price(@price) else fail Mistake { message: price_hint },
  }
}

// A form in which only prices were typed gives the same product, but for those prices.
pub proof fn only_prices_change(product: Product, draft: ProductDraft) {
  spec opened = draft_of(product)

  require draft == ProductDraft { ..opened, packages: draft.packages }
  require draft.packages.size == product.packages.size
  require every at, row in draft.packages {
    row == PackageDraft { ..opened.packages[at], price: row.price } and not row.price.is_blank()
  }

  claim if draft.to_product() returns saved {
    saved == Product { ..product, packages: saved.packages }
      and saved.packages.size == product.packages.size
      and every at, package in saved.packages {
        package == Package { ..product.packages[at], cents: package.cents }
          and read_price(draft.packages[at].price) == package.cents
      }
  }

  prove read_names(draft.other_names, draft.opened.other_names) == product.other_names
  prove every row in draft.packages { not row.is_blank() }
  prove draft.packages.filter(package => not package.is_blank()) == draft.packages
  prove if read_weeks(draft.keeps_for) returns weeks { weeks == product.keeps_for }
}

// A name may have commas of its own, such as "beef, ground", if it was once the product's own.
fn read_names(text: Str, opened: [Text]) -> List<Text> {
  if text == names_text(opened) { return opened }
  var names = parts_of(text, ',')
  for name in opened {
    parts = parts_of(name, ',')
    for at in 0..names.size {
      if parts.is_empty() or not names[at..].starts_with(parts) { continue }
      names.remove_range(at, at + parts.size)
      names.insert(at, name)
      break
    }
  }

  names
}

fn read_size(text: Str, product: Product) -> Amount {
  read_supply(text, product) catch error { fail Mistake { message: explain(error) } }
}

fn read_equivalents(text: Str, opened: [Amount], product: Product) -> List<Amount> {
  if text == equivalents_text(opened) { return opened }
  var amounts = List<Amount>()
  for part in parts_of(text, '=') {
    unedited = opened.first_where(amount => field_text(amount) == part and not amounts.has(amount))
    amounts.push(unedited else read_size(part, product))
  }

  measures = Set.of(amounts.map(amount => amount.unit.measure))
  if amounts.size == 1 or measures.size < amounts.size {
    fail Mistake { message: "A conversion joins different kinds of unit, as in 1 cup = 4 oz." }
  }

  amounts
}

fn read_weeks(text: Str) -> Weeks? {
  if text.is_blank() { return none }
  if text.trim().parse_digits(10) is some(number) and Weeks.of(number) is some(weeks) {
    return weeks
  }

  fail Mistake { message: "Give 1 to {max_weeks} whole weeks, or leave it blank for always." }
}

// Saves a product, in place of the one named `replacing` if there is one.
pub fn save_product(edit kitchen: Kitchen, replacing: Text?, take product: Product) {
  // The pantry, the cart and the recipes are left alone, and so is every other product.
  claim kitchen.differs_only_in_products(old kitchen)
  claim every other in old kitchen.products {
    other.name == replacing or kitchen.products.has(other)
  }

  // The recipes and the pantry still say the old name, so it has to go on matching. But "pepper"
  // never stands for "peppers".
  if replacing is some(old_name) {
    keys = names_of(product).map(name => name_key(pepper_as_vegetable(name)))
    if not keys.has(name_key(pepper_as_vegetable(old_name))) { product.other_names.push(old_name) }
  }

  product = name_pepper_by_packages(product)

  for other in kitchen.products {
    if other.name == replacing { continue }
    if names_of(product).first_where(name => is_called(other, name)) is some(taken) {
      fail Mistake { message: "“{taken}” already means {other.name}." }
    }
  }

  at = kitchen.products.find_where(other => other.name == replacing) else kitchen.products.size
  kitchen.products.retain(other => other.name != replacing)
  kitchen.products.insert(at, product)
}

fn names_of(product: Product) -> List<Text> { [product.name] + product.other_names }

fn is_called(product: Product, name: Str) -> Bool {
  names_of(product).any(own => name_key(own) == name_key(name))
}
