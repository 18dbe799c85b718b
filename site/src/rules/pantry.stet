// Changes to the pantry and the cart.
import ./amount_reading { read_amount }
import ./amount_text { handy_unit }
import ./catalog { Catalog, LineKey }
import ./kitchen { Kitchen, Stock }
import ./lines { Line, all_lines }
import ./needs { stocked }
import ./packing { contents }
import ./product { kept_amounts_stay }
import ./units { Amount, Grains, max_grains }

// Replaces all that counts toward one line, under any of its names and units.
pub fn replace_stock(
  edit stocks: List<Stock>,
  catalog: Catalog,
  key: LineKey,
  replacement: [Stock],
) {
  claim every other: LineKey {
    stocked(stocks, catalog, other)
      == stocked(replacement, catalog, other)
        + if other == key { 0 } else { stocked(old stocks, catalog, other) }
  }

  stocks.retain(stock => catalog.measure(stock.name, stock.amount, rounding: :up).key != key)
  stocks.extend(replacement)
}

// Reads what was typed over a pantry line's amount. A bare number keeps the unit that was shown,
// and 0 means that it's gone.
pub fn read_correction(line: Line, typed: Str) -> List<Stock> {
  if typed.trim().cut(' ').0 == "0" { return [] }
  var amount = read_amount(typed)
  if amount.unit == :whole {
    amount = read_amount("{typed} {handy_unit(line.at_home, line.unit).plural}")
  }

  [Stock { name: line.name, amount }]
}

// An amount that's too large to convert has a line of its own. A part of it would convert, and turn
// up as food on another line. So nothing from such a line goes into the cart or the pantry.
fn can_stock(line: Line, catalog: Catalog) -> Bool { catalog.product(line.name).keeps(line.unit) }

// Returns an amount of a line's ingredient, in as many parts as it takes to hold it.
fn as_stock(line: Line, catalog: Catalog, grains: Int) -> List<Stock> {
  // It reads back as just that much, on the same line.
  claim if catalog.item(line.name) returns item and item == line.key.item {
    every key: LineKey {
      stocked(result, catalog, key)
        == if key == line.key and can_stock(line, catalog) { max(grains, 0) } else { 0 }
    }
  }

  if not can_stock(line, catalog) { return [] }
  var stocks = List<Stock>(), rest = grains
  while Grains.of(min(rest, max_grains)) is some(part) {
    invariant rest == grains or 0 <= rest <= grains
    invariant if catalog.item(line.name) returns item and item == line.key.item {
      every key: LineKey {
        stocked(stocks, catalog, key) == if key == line.key { grains - rest } else { 0 }
      }
    }

    amount = Amount { grains: part, unit: line.unit }
    proof kept_amounts_stay(catalog.product(line.name), amount)
    stocks.push(Stock { name: line.name, amount })
    rest -= part
  }

  stocks
}

pub fn tick(edit kitchen: Kitchen, line: Line, is_ticked: Bool) {
  claim kitchen.differs_only_in_cart(old kitchen)

  // The cart comes to hold just what the line says to buy, or none of it, and no other line
  // changes.
  spec store = Catalog(old kitchen.products)
  spec wanted = if is_ticked and can_stock(line, store) {
    contents(line.picks) + line.loose
  } else {
    0
  }

  claim if store.item(line.name) == line.key.item {
    every key: LineKey {
      stocked(kitchen.cart, store, key)
        == if key == line.key { wanted } else { stocked(old kitchen.cart, store, key) }
    }
  }

  catalog = Catalog(kitchen.products)
  picked_up = as_stock(line, catalog, if is_ticked { line.to_buy() } else { 0 })
  replace_stock(edit kitchen.cart, catalog, line.key, picked_up)
}

// Takes the dinners as cooked, and makes what's left the new pantry.
pub fn finish_week(edit kitchen: Kitchen, bought_unticked: Bool) {
  catalog = Catalog(kitchen.products)
  lines = all_lines(kitchen, catalog)
  kitchen.pantry = lines.flat_map(line => {
    bought = if bought_unticked { line.coming_home() } else { line.in_cart }
    as_stock(line, catalog, line.left_after_buying(bought))
  })

  kitchen.cart = []
  kitchen.is_sample = false
  kitchen.clear_dinners()
  for id, extra in copy kitchen.extras {
    if extra.is_ticked or bought_unticked { kitchen.remove_extra(id) }
  }
}
