// Turns a line's amounts into what's saved in the pantry or the cart.
import ./ages { Age, first_week }
import ./catalog { Catalog, LineKey }
import ./kitchen { Stock }
import ./lines { Line }
import ./needs { stocked }
import ./product { unconverted_amounts_stay }
import ./units { Amount, Grains, max_grains }

// Replaces all that counts toward one line, under any of its names and units.
pub fn replace_stock(
  edit stocks: List<Stock>,
  catalog: Catalog,
  key: LineKey,
  replacement: [Stock],
) {
  claim every other: LineKey {
    stocked(stocks, catalog, other)
      == stocked(replacement, catalog, other)
        + if other == key { 0 } else { stocked(old stocks, catalog, other) }
  }

  stocks.retain(stock => catalog.measure(stock.name, stock.amount, rounding: :up).key != key)
  stocks.extend(replacement)
}

// Whether an amount that's saved under a line's name and unit would count toward that same line.
// If not, it would turn up as food on another. That happens if the line is too large to convert,
// since a part of it would convert, or if the store has changed since the line was drawn.
pub fn can_stock(line: Line, catalog: Catalog) -> Bool {
  catalog.item(line.name) == line.key.item and catalog.product(line.name).adds_up_in(line.unit)
}

// Returns an amount of a line's ingredient, in as many parts as it takes to hold it.
pub fn as_stock(line: Line, catalog: Catalog, grains: Int, age: Age = first_week) -> List<Stock> {
  // It reads back as just that much, on the same line.
  claim every key: LineKey {
    stocked(result, catalog, key)
      == if key == line.key and can_stock(line, catalog) { max(grains, 0) } else { 0 }
  }

  claim every stock in result { stock.age == age }

  if not can_stock(line, catalog) { return [] }
  var stocks = List<Stock>(), rest = grains
  while Grains.of(min(rest, max_grains)) is some(part) {
    invariant every key: LineKey {
      stocked(stocks, catalog, key) == if key == line.key { grains - rest } else { 0 }
    }

    amount = Amount { grains: part, unit: line.unit }
    proof unconverted_amounts_stay(catalog.product(line.name), amount)
    stocks.push(Stock { name: line.name, amount, age })
    rest -= part
  }

  stocks
}
