// What the store sells, and how its units convert.
import json { Json }
import ./units { Amount, Grains, Unit, max_grains }
import ./wording { ingredient_in }

pub table Aisle | title: Str        | emoji: Str {
  produce       | "Produce"         | "🥬"
  bakery        | "Bakery"          | "🥖"
  meat          | "Meat & fish"     | "🥩"
  dry_goods     | "Pasta & grains"  | "🌾"
  canned        | "Cans & jars"     | "🥫"
  spices        | "Oils & spices"   | "🧂"
  dairy         | "Dairy & eggs"    | "🥛"
  frozen        | "Frozen"          | "🧊"
  household     | "Household"       | "🧻"
  other         | "Everything else" | "🛒"
}

pub Aisle is Json

pub type Cents = Int where 0 <= it <= 1_000_000

// The label says what it comes in, such as "bag", and is empty for something that's sold loose.
pub data Package { size: Amount, label: Text, cents: Cents }
pub Package is Json

// The search for the cheapest packages grows quickly with each size.
pub const max_package_sizes = 4

pub const max_weeks = 52

pub type Weeks = Int where 1 <= it <= max_weeks

pub data Product {
  name: Text,
  emoji: Text = "",
  aisle: Aisle = :other,
  other_names: List<Text> = [],
  // Amounts that are all the same quantity, such as 1 onion, 1 cup and 6 oz. The product is added
  // up in the unit of the first.
  equivalents: List<Amount> = [],
  packages: List<Package> = [],
  // None means always.
  keeps_for: Weeks? = none,
} where packages.size <= max_package_sizes

pub Product is Json

pub fn Product.picture(self) -> Str {
  if @emoji.is_empty() { @aisle.emoji } else { @emoji }
}

// Whether it's sold fresh or frozen, and not in a can.
pub fn Product.is_fresh(self) -> Bool {
  @aisle is :produce | :meat | :frozen and not @comes_in_a_can()
}

pub fn Product.is_sold_in_can_or_jar(self) -> Bool {
  @aisle == :canned
    or @comes_in_a_can()
    or @packages.any(it => it.size.unit == :jar or it.label.lower_ascii() == "jar")
}

fn Product.comes_in_a_can(self) -> Bool {
  @packages.any(it => it.size.unit == :can or it.label.lower_ascii() is "can" | "tin")
}

// "Rib" is a unit only of celery.
pub fn Product.is_celery(self) -> Bool {
  ([@name] + @other_names)
    .filter_map(name => ingredient_in(name))
    .any(name => name.words().list().has("celery"))
}

pub fn Product.knows(self, amount: Amount) -> Bool {
  @equivalents.any(known => known.unit.measure == amount.unit.measure)
}

// A conversion seldom comes to a whole number of grains. What's needed is rounded down, and what's
// at home or in a package up, or else two 4 lb bags could fall a grain short of 8 lb.
pub type Rounding = down | up

// Whether `converted` is to `amount` as `to` is to `from`, with less than a grain of error. An
// amount that would come to more than the limit is left as it is.
spec fn is_in_proportion(
  converted: Amount,
  amount: Amount,
  from: Amount,
  to: Amount,
  rounding: Rounding,
) -> Bool {
  exact = amount.grains * to.grains
  if exact > max_grains * from.grains { return converted == amount }
  error = converted.grains * from.grains - exact
  is_rounded = if rounding == :up { error >= 0 } else { error <= 0 or converted.grains == 1 }
  converted.unit == to.unit and -from.grains < error < from.grains and is_rounded
}

// Whether an amount would convert to more than a metric ton, a thousand liters or a million items.
pub spec fn Product.is_too_large(self, amount: Amount) -> Bool {
  any from in @equivalents {
    from.unit.measure == amount.unit.measure
      and amount.grains * @equivalents[0].grains > max_grains * from.grains
  }
}

// Returns an amount in the product's own unit, or else as it is.
pub fn Product.convert(self, amount: Amount, rounding: Rounding = :down) -> Amount {
  // No conversion is ever guessed.
  claim if amount.unit != :to_taste and not @knows(amount) { result == amount }

  // A conversion gives the same quantity, by what the product says.
  claim if amount.unit != :to_taste and @knows(amount) {
    any from in @equivalents {
      from.unit.measure == amount.unit.measure
        and is_in_proportion(result, amount, from, @equivalents[0], rounding)
    }
  }

  // Whatever the product says, a weight that stays a weight is no more or less than it was.
  claim if amount.unit != :to_taste and result.unit.measure == amount.unit.measure {
    result.grains == amount.grains
  }

  // "To taste" goes with the packages, as the least that there can be of one.
  if amount.unit == :to_taste and @packages.first() is some(package) {
    return Amount { grains: 1, unit: @by_equivalents(package.size, :up).unit }
  }

  @by_equivalents(amount, rounding)
}

// Whether every amount in this unit is added up as it is, rather than converted to another measure.
pub fn Product.adds_up_in(self, unit: Unit) -> Bool {
  if unit == :to_taste and not @packages.is_empty() { return false }
  (@equivalents.find_where(known => known.unit.measure == unit.measure) else 0) == 0
}

pub proof fn unconverted_amounts_stay(product: Product, amount: Amount) {
  require product.adds_up_in(amount.unit)
  claim product.convert(amount, rounding: :up).grains == amount.grains
  claim product.convert(amount, rounding: :up).unit.measure == amount.unit.measure
}

// Only an amount that's too large to convert ends up in a unit that its product isn't added up in.
pub proof fn converted_units_add_up(product: Product, amount: Amount, rounding: Rounding) {
  spec unit = product.convert(amount, rounding).unit

  require amount.unit != :to_taste and unit != :to_taste

  claim product.adds_up_in(unit) or product.is_too_large(amount)
}

fn Product.by_equivalents(self, amount: Amount, rounding: Rounding) -> Amount {
  from =
    @equivalents.first_where(known => known.unit.measure == amount.unit.measure) else return amount
  to = @equivalents[0]
  exact = i128(amount.grains) * to.grains
  most = Grains.of((exact + from.grains - 1) / from.grains) else return amount
  grains = if rounding == :up { most } else { Int(max(exact / from.grains, 1)) }
  Amount { grains, unit: to.unit }
}
