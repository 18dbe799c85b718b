// Changes to the pantry and the cart.
import ./amount_reading { read_amount }
import ./amount_text { handy_unit }
import ./catalog { Catalog, LineKey }
import ./kitchen { Kitchen, Stock }
import ./lines { Line, all_lines }
import ./units { Amount, Grains, max_grains }

// Replaces all that counts toward one line, under any of its names and units.
pub fn replace_stock(
  edit stocks: List<Stock>,
  catalog: Catalog,
  key: LineKey,
  replacement: [Stock],
) {
  stocks.retain(stock => catalog.measure(stock.name, stock.amount, rounding: :up).key != key)
  stocks.extend(replacement)
}

// Reads what was typed over a pantry line's amount. A bare number keeps the unit that was shown,
// and 0 means that it's gone.
pub fn read_correction(line: Line, typed: Str) -> List<Stock> {
  if typed.trim().cut(' ').0 == "0" { return [] }
  var amount = read_amount(typed)
  if amount.unit == :whole {
    amount = read_amount("{typed} {handy_unit(line.at_home, line.unit).plural}")
  }

  [Stock { name: line.name, amount }]
}

// Returns an amount of a line's ingredient, in as many parts as it takes to hold it.
fn as_stock(line: Line, grains: Int) -> List<Stock> {
  var stocks = List<Stock>(), rest = grains
  while Grains.of(min(rest, max_grains)) is some(part) {
    stocks.push(Stock { name: line.name, amount: Amount { grains: part, unit: line.unit } })
    rest -= part
  }

  stocks
}

pub fn tick(edit kitchen: Kitchen, line: Line, is_ticked: Bool) {
  picked_up = as_stock(line, if is_ticked { line.to_buy() } else { 0 })
  replace_stock(edit kitchen.cart, Catalog(kitchen.products), line.key, picked_up)
}

// Takes the dinners as cooked, and makes what's left the new pantry.
pub fn finish_week(edit kitchen: Kitchen, bought_unticked: Bool) {
  lines = all_lines(kitchen, Catalog(kitchen.products))
  kitchen.pantry = lines.flat_map(line => {
    bought = if bought_unticked { line.coming_home() } else { line.in_cart }
    as_stock(line, line.left_after_buying(bought))
  })

  kitchen.cart = []
  kitchen.is_sample = false
  kitchen.clear_dinners()
  for id, extra in copy kitchen.extras {
    if extra.is_ticked or bought_unticked { kitchen.remove_extra(id) }
  }
}
