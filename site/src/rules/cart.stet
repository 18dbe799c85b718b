// Ticks a line, which puts what it says to buy in the cart.
import ./catalog { Catalog, LineKey }
import ./kitchen { Kitchen, Stock }
import ./lines { Line }
import ./needs { stocked }
import ./packing { Pick, contents }
import ./stocks { as_stock, can_stock, replace_stock }

pub fn tick(edit kitchen: Kitchen, line: Line, is_ticked: Bool) {
  spec store = Catalog(old kitchen.products)

  // Only this line's part of the cart changes.
  claim kitchen.differs_only_in_cart(old kitchen)
  claim every key: LineKey {
    key == line.key or stocked(kitchen.cart, store, key) == stocked(old kitchen.cart, store, key)
  }

  // The cart comes to hold just what the line says to buy, or else none of it.
  spec is_ordinary =
    store.item(line.name) == line.key.item and store.product(line.name).adds_up_in(line.unit)
  claim stocked(kitchen.cart, store, line.key)
    == if is_ticked and is_ordinary { contents(line.picks) + line.loose } else { 0 }

  catalog = Catalog(kitchen.products)
  picked_up = if is_ticked { purchase_of(line, catalog) } else { [] }
  replace_stock(edit kitchen.cart, catalog, line.key, picked_up)
}

// Returns what a line says to buy. A package keeps its own unit, so that a head of garlic is still
// one head if its conversion to cloves is corrected.
fn purchase_of(line: Line, catalog: Catalog) -> List<Stock> {
  claim every key: LineKey {
    stocked(result, catalog, key)
      == if key == line.key and can_stock(line, catalog) {
        contents(line.picks) + line.loose
      } else {
        0
      }
  }

  if not can_stock(line, catalog) { return [] }
  var stocks = as_stock(line, catalog, line.loose)
  for at, pick in line.picks {
    invariant every key: LineKey {
      stocked(stocks, catalog, key)
        == if key == line.key { contents(line.picks[..at]) + line.loose } else { 0 }
    }

    stocks.append(as_packages(pick, line, catalog))
  }

  stocks
}

// Each package is an entry in the cart, so more than this would slow the page.
const max_packages_in_cart = 200

fn as_packages(pick: Pick, line: Line, catalog: Catalog) -> List<Stock> {
  proved require can_stock(line, catalog)

  claim every key: LineKey {
    stocked(result, catalog, key)
      == if key == line.key { pick.count * pick.offer.grains } else { 0 }
  }

  package = Stock { name: line.name, amount: pick.offer.package.size }
  measured = catalog.measure(package.name, package.amount, rounding: :up)
  is_as_drawn = measured.key == line.key and measured.amount.grains == pick.offer.grains
  if not is_as_drawn or pick.count > max_packages_in_cart {
    return as_stock(line, catalog, pick.count * pick.offer.grains)
  }

  var stocks = List<Stock>()
  for done in 0..pick.count {
    invariant every key: LineKey {
      stocked(stocks, catalog, key) == if key == line.key { done * pick.offer.grains } else { 0 }
    }

    stocks.push(package)
  }

  stocks
}
