// Corrects an amount in the pantry.
import ./ages { Batch, first_week, forever, use_down_to, younger }
import ./amount_reading { read_supply }
import ./catalog { Catalog }
import ./kitchen { Stock }
import ./lines { Line }
import ./needs { stocked_younger }
import ./peppers { name_pepper_by_amount }
import ./product { unconverted_amounts_stay }
import ./stocks { can_stock }
import ./units { Amount, handy_unit }

// Reads what was typed over a pantry line's amount. A bare number keeps the unit that was shown,
// and 0 means that it's gone.
pub fn read_correction(line: Line, catalog: Catalog, typed: Str) -> List<Stock> {
  if typed.trim().cut(' ').0 == "0" { return [] }
  product = catalog.product(line.name)
  var amount = read_supply(typed, product)
  if amount.unit == :whole {
    amount = read_supply("{typed} {handy_unit(line.at_home, line.unit).plural}", product)
  }

  corrected(line, catalog, amount)
}

// Less comes off in the order that dinners would use it, and more is new food.
fn corrected(line: Line, catalog: Catalog, amount: Amount) -> List<Stock> {
  spec typed = catalog.measure(line.name, amount, rounding: :up)
  claim if typed.key == line.key and can_stock(line, catalog) {
    every age in 0..=forever {
      more = if age > first_week { max(typed.amount.grains - line.at_home, 0) } else { 0 }
      stocked_younger(result, catalog, line.key, age)
        == min(typed.amount.grains, younger(line.batches, age) + more)
    }
  }

  measured = catalog.measure(line.name, amount, rounding: :up)

  // An amount that can't be compared is the same food in other words, so it gets no younger.
  if measured.key != line.key or not can_stock(line, catalog) {
    oldest = line.batches.map(batch => batch.age).max() else first_week
    return [Stock { name: name_pepper_by_amount(line.name, amount), amount, age: oldest }]
  }

  added = Batch { age: first_week, grains: max(measured.amount.grains - line.at_home, 0) }
  batches = use_down_to(line.batches + [added], measured.amount.grains)

  prove every age: Int {
    younger(line.batches + [added], age)
      == younger(line.batches, age) + if age > first_week { added.grains } else { 0 }
  }

  // Unless it has to be split, it stays as it was typed, in case its conversion is corrected.
  if batches is [only] {
    prove every age: Int {
      younger(batches, age) == if only.age < age { only.grains } else { 0 }
    }

    prove only.grains == measured.amount.grains
    return [Stock { name: line.name, amount, age: only.age }]
  }

  var stocks = List<Stock>()
  for at, batch in batches {
    invariant every age: Int {
      stocked_younger(stocks, catalog, line.key, age) == younger(batches[..at], age)
    }

    part = Amount { grains: batch.grains, unit: measured.amount.unit }
    proof unconverted_amounts_stay(catalog.product(line.name), part)
    stocks.push(Stock { name: line.name, amount: part, age: batch.age })
  }

  stocks
}
