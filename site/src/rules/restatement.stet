// Decides whether a second amount only repeats the first, as in "1 cup (240 ml)".
import ./product { Product }
import ./units { Amount, Unit }

// `is_of_each` means that it can't be about the whole line, as in "2 steaks (8 oz each)".
pub data Restatement { first: Amount, second: Amount, is_of_each: Bool, written: Text }

// The brackets in "1 cup plus 2 tbsp (270 ml)" repeat the line's total.
pub fn Restatement.holds(self, total: Amount, product: Product) -> Bool {
  agree(@first, @second, product) or (not @is_of_each and agree(total, @second, product))
}

// Of an amount and its restatement, the first counts. But 454 g is only a pound, rounded up.
pub fn amount_meant(first: Amount, second: Amount) -> Amount {
  // It never takes more than a hundredth off what a recipe asks for, or changes its kind of unit.
  claim 99 * first.grains <= 100 * result.grains <= 100 * first.grains
  claim result.unit.measure == first.unit.measure

  is_rounded = first.unit is :gram | :kg
    and second.unit is :oz | :lb
    and 0 < 100 * (first.grains - second.grains) <= first.grains
  if is_rounded { second } else { first }
}

pub fn agree(first: Amount, second: Amount, product: Product) -> Bool {
  (ours, theirs) = (product.convert(first), product.convert(second))

  // With no conversion to check it by, a recipe is believed about what its cups weigh.
  if ours.unit.measure != theirs.unit.measure {
    return first.unit.is_size() and second.unit.is_size()
  }

  // If it's the second that the packages are measured in, the list would fall short of it.
  is_short = theirs.grains > ours.grains
    and is_sold_by(product, second.unit)
    and not is_sold_by(product, first.unit)
  leeway = if is_short { shortfall_percent } else { leeway_percent(first.unit, second.unit) }
  100 * (theirs.grains - ours.grains).abs() <= leeway * ours.grains
}

fn is_sold_by(product: Product, unit: Unit) -> Bool {
  product.packages.any(package => package.size.unit.measure == unit.measure)
}

// This leaves room for calling a pound 500 g.
const shortfall_percent = 12

// Recipes round their conversions. Onions vary more than that, and what a cup holds varies most.
fn leeway_percent(first: Unit, second: Unit) -> Int {
  if first == second { return 0 }
  if first.measure == second.measure { return 24 }
  if first.is_size() and second.is_size() { 99 } else { 34 }
}
