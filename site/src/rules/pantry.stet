// Changes to the pantry and the cart.
import ./ages { Age, Batch, first_week, forever, use_down_to, younger }
import ./amount_reading { read_supply }
import ./catalog { Catalog, LineKey }
import ./keeping { Fate, carried_over, carried_younger, fate_of, spoiled_trace, spoils }
import ./kitchen { Kitchen, Stock }
import ./lines { Line, all_lines, brought_home, lines_postponing, remainder }
import ./needs { needed, needed_by_postponed, stocked, stocked_younger }
import ./packing { Pick, contents }
import ./peppers { name_pepper_by_amount }
import ./product { unconverted_amounts_stay }
import ./units { Amount, Grains, handy_unit, max_grains }

// Replaces all that counts toward one line, under any of its names and units.
pub fn replace_stock(
  edit stocks: List<Stock>,
  catalog: Catalog,
  key: LineKey,
  replacement: [Stock],
) {
  claim every other: LineKey {
    stocked(stocks, catalog, other)
      == stocked(replacement, catalog, other)
        + if other == key { 0 } else { stocked(old stocks, catalog, other) }
  }

  stocks.retain(stock => catalog.measure(stock.name, stock.amount, rounding: :up).key != key)
  stocks.extend(replacement)
}

// Reads what was typed over a pantry line's amount. A bare number keeps the unit that was shown,
// and 0 means that it's gone.
pub fn read_correction(line: Line, catalog: Catalog, typed: Str) -> List<Stock> {
  if typed.trim().cut(' ').0 == "0" { return [] }
  product = catalog.product(line.name)
  var amount = read_supply(typed, product)
  if amount.unit == :whole {
    amount = read_supply("{typed} {handy_unit(line.at_home, line.unit).plural}", product)
  }

  corrected(line, catalog, amount)
}

// Less comes off in the order that dinners would use it, and more is new food.
fn corrected(line: Line, catalog: Catalog, amount: Amount) -> List<Stock> {
  spec typed = catalog.measure(line.name, amount, rounding: :up)
  claim if typed.key == line.key and can_stock(line, catalog) {
    every age in 0..=forever {
      more = if age > first_week { max(typed.amount.grains - line.at_home, 0) } else { 0 }
      stocked_younger(result, catalog, line.key, age)
        == min(typed.amount.grains, younger(line.batches, age) + more)
    }
  }

  measured = catalog.measure(line.name, amount, rounding: :up)

  // An amount that can't be compared is the same food in other words, so it gets no younger.
  if measured.key != line.key or not can_stock(line, catalog) {
    oldest = line.batches.map(batch => batch.age).max() else first_week
    return [Stock { name: name_pepper_by_amount(line.name, amount), amount, age: oldest }]
  }

  added = Batch { age: first_week, grains: max(measured.amount.grains - line.at_home, 0) }
  batches = use_down_to(line.batches + [added], measured.amount.grains)

  prove every age: Int {
    younger(line.batches + [added], age)
      == younger(line.batches, age) + if age > first_week { added.grains } else { 0 }
  }

  // Unless it has to be split, it stays as it was typed, in case its conversion is corrected.
  if batches is [only] {
    prove every age: Int {
      younger(batches, age) == if only.age < age { only.grains } else { 0 }
    }

    prove only.grains == measured.amount.grains
    return [Stock { name: line.name, amount, age: only.age }]
  }

  var stocks = List<Stock>()
  for at, batch in batches {
    invariant every age: Int {
      stocked_younger(stocks, catalog, line.key, age) == younger(batches[..at], age)
    }

    part = Amount { grains: batch.grains, unit: measured.amount.unit }
    proof unconverted_amounts_stay(catalog.product(line.name), part)
    stocks.push(Stock { name: line.name, amount: part, age: batch.age })
  }

  stocks
}

// Whether an amount that's saved under a line's name and unit would count toward that same line.
// If not, it would turn up as food on another. That happens if the line is too large to convert,
// since a part of it would convert, or if the store has changed since the line was drawn.
fn can_stock(line: Line, catalog: Catalog) -> Bool {
  catalog.item(line.name) == line.key.item and catalog.product(line.name).adds_up_in(line.unit)
}

// Returns an amount of a line's ingredient, in as many parts as it takes to hold it.
fn as_stock(line: Line, catalog: Catalog, grains: Int, age: Age = first_week) -> List<Stock> {
  // It reads back as just that much, on the same line.
  claim every key: LineKey {
    stocked(result, catalog, key)
      == if key == line.key and can_stock(line, catalog) { max(grains, 0) } else { 0 }
  }

  claim every stock in result { stock.age == age }

  if not can_stock(line, catalog) { return [] }
  var stocks = List<Stock>(), rest = grains
  while Grains.of(min(rest, max_grains)) is some(part) {
    invariant every key: LineKey {
      stocked(stocks, catalog, key) == if key == line.key { grains - rest } else { 0 }
    }

    amount = Amount { grains: part, unit: line.unit }
    proof unconverted_amounts_stay(catalog.product(line.name), amount)
    stocks.push(Stock { name: line.name, amount, age })
    rest -= part
  }

  stocks
}

fn as_aged_stock(line: Line, catalog: Catalog, batches: [Batch]) -> List<Stock> {
  proved require can_stock(line, catalog)

  claim every key: LineKey {
    every age: Int {
      stocked_younger(result, catalog, key, age)
        == if key == line.key { younger(batches, age) } else { 0 }
    }
  }

  var stocks = List<Stock>()
  for at, batch in batches {
    invariant every key: LineKey {
      every age: Int {
        stocked_younger(stocks, catalog, key, age)
          == if key == line.key { younger(batches[..at], age) } else { 0 }
      }
    }

    stocks.append(as_stock(line, catalog, batch.grains, batch.age))
  }

  stocks
}

// Each package is an entry in the cart, so more than this would slow the page.
const max_packages_in_cart = 200

// Returns what a line says to buy. A package keeps its own unit, so that a head of garlic is still
// one head if its conversion to cloves is corrected.
fn purchase_of(line: Line, catalog: Catalog) -> List<Stock> {
  claim every key: LineKey {
    stocked(result, catalog, key)
      == if key == line.key and can_stock(line, catalog) {
        contents(line.picks) + line.loose
      } else {
        0
      }
  }

  if not can_stock(line, catalog) { return [] }
  var stocks = as_stock(line, catalog, line.loose)
  for at, pick in line.picks {
    invariant every key: LineKey {
      stocked(stocks, catalog, key)
        == if key == line.key { contents(line.picks[..at]) + line.loose } else { 0 }
    }

    stocks.append(as_packages(pick, line, catalog))
  }

  stocks
}

fn as_packages(pick: Pick, line: Line, catalog: Catalog) -> List<Stock> {
  proved require can_stock(line, catalog)

  claim every key: LineKey {
    stocked(result, catalog, key)
      == if key == line.key { pick.count * pick.offer.grains } else { 0 }
  }

  package = Stock { name: line.name, amount: pick.offer.package.size }
  measured = catalog.measure(package.name, package.amount, rounding: :up)
  is_as_drawn = measured.key == line.key and measured.amount.grains == pick.offer.grains
  if not is_as_drawn or pick.count > max_packages_in_cart {
    return as_stock(line, catalog, pick.count * pick.offer.grains)
  }

  var stocks = List<Stock>()
  for done in 0..pick.count {
    invariant every key: LineKey {
      stocked(stocks, catalog, key) == if key == line.key { done * pick.offer.grains } else { 0 }
    }

    stocks.push(package)
  }

  stocks
}

pub fn tick(edit kitchen: Kitchen, line: Line, is_ticked: Bool) {
  spec store = Catalog(old kitchen.products)

  // Only this line's part of the cart changes.
  claim kitchen.differs_only_in_cart(old kitchen)
  claim every key: LineKey {
    key == line.key or stocked(kitchen.cart, store, key) == stocked(old kitchen.cart, store, key)
  }

  // The cart comes to hold just what the line says to buy, or else none of it.
  spec is_ordinary =
    store.item(line.name) == line.key.item and store.product(line.name).adds_up_in(line.unit)
  claim stocked(kitchen.cart, store, line.key)
    == if is_ticked and is_ordinary { contents(line.picks) + line.loose } else { 0 }

  catalog = Catalog(kitchen.products)
  picked_up = if is_ticked { purchase_of(line, catalog) } else { [] }
  replace_stock(edit kitchen.cart, catalog, line.key, picked_up)
}

// Takes the dinners as cooked, but for those whose ids are in `postponed`, and makes what's left
// the new pantry, a week older. What won't keep is thrown out, unless its line has another fate.
pub fn finish_week(
  edit kitchen: Kitchen,
  bought_unticked: Bool,
  fates: Map<LineKey, Fate> = Map(),
  postponed: Set<Int> = Set(),
) {
  spec store = Catalog(old kitchen.products)
  spec list = lines_postponing(old kitchen, store, postponed)

  // No food is made up. All that's in the new pantry was at home or bought, and wasn't cooked.
  claim every key: LineKey {
    cooked =
      needed(old kitchen, store, key) - needed_by_postponed(old kitchen, store, postponed, key)
    stocked(kitchen.pantry, store, key) == 0 or any line in list {
      line.key == key
        and stocked(kitchen.pantry, store, key) + cooked
          <= stocked(old kitchen.pantry, store, key) + brought_home(line, bought_unticked)
    }
  }

  // None is lost either, but for a trace and what's thrown out.
  claim every line in list {
    bought = brought_home(line, bought_unticked)
    thrown_out = if fate_of(fates, line.key) == :throw_out { spoils(line, bought) } else { 0 }
    if store.product(line.name).adds_up_in(line.unit) {
      stocked(kitchen.pantry, store, line.key) + thrown_out + spoiled_trace(line, bought)
        == remainder(line, bought)
    }
  }

  // Food in its last week stays behind, unless it was frozen or said to be still good. So the new
  // pantry has no more than there was of younger food.
  claim every line in list {
    if store.product(line.name).keeps_for is some(weeks)
        and not line.is_staple
        and fate_of(fates, line.key) == :throw_out {
      stocked(kitchen.pantry, store, line.key)
        <= stocked_younger(old kitchen.pantry, store, line.key, weeks)
          + if weeks > first_week { brought_home(line, bought_unticked) } else { 0 }
    }
  }

  // What stays is a week older, or else frozen.
  claim every line in list {
    is_carried_over(line, kitchen.pantry, store, bought_unticked, fates)
  }

  // Nobody pays twice for a postponed dinner. If the week had enough of something, the new pantry
  // has enough for the new week, but for what wouldn't keep.
  claim every line in list {
    bought = brought_home(line, bought_unticked)
    thrown_out = if fate_of(fates, line.key) == :throw_out { spoils(line, bought) } else { 0 }
    had_enough =
      stocked(old kitchen.pantry, store, line.key) + bought >= needed(old kitchen, store, line.key)
    if had_enough and store.product(line.name).adds_up_in(line.unit) {
      stocked(kitchen.pantry, store, line.key) + thrown_out + spoiled_trace(line, bought)
        >= needed(kitchen, store, line.key)
    }
  }

  // With no dinner postponed, all of the above is about the list as it's shown.
  claim if every dinner in old kitchen.dinners { not postponed.has(dinner.id) } {
    list == all_lines(old kitchen, store)
  }

  // A hand-added item stays on the list until it's bought.
  claim every id: Int {
    match (old kitchen.extras).get(id) {
      some(extra) if not extra.is_ticked and not bought_unticked => kitchen.extras.get(id) == extra
      else => not kitchen.extras.has(id)
    }
  }

  // The new week has just the postponed dinners, each once and as it was, and no ticks.
  claim kitchen.dinners == (old kitchen.dinners).filter(dinner => postponed.has(dinner.id))
  claim kitchen.cart.is_empty()
  claim kitchen.differs_only_in_week(old kitchen)

  catalog = Catalog(kitchen.products)
  lines = lines_postponing(kitchen, catalog, postponed)
  kitchen.pantry = what_is_left(lines, catalog, bought_unticked, fates)

  prove every key: LineKey {
    stocked(kitchen.pantry, store, key) == stocked_younger(kitchen.pantry, store, key, forever)
  }

  prove every line in list {
    stocked(kitchen.pantry, store, line.key)
      == if store.product(line.name).adds_up_in(line.unit) {
        carried_younger(
          line,
          brought_home(line, bought_unticked),
          fate_of(fates, line.key),
          forever,
        )
      } else {
        0
      }
  }

  prove every line in list {
    0
      <= stocked(kitchen.pantry, store, line.key)
      <= remainder(line, brought_home(line, bought_unticked))
  }

  kitchen.cart = []
  kitchen.is_sample = false
  kitchen.remove_cooked_dinners(postponed)
  kitchen.remove_bought_extras(bought_unticked)
}

spec fn is_carried_over(
  line: Line,
  pantry: [Stock],
  catalog: Catalog,
  bought_unticked: Bool,
  fates: Map<LineKey, Fate>,
) -> Bool {
  every age in first_week..=forever {
    stocked_younger(pantry, catalog, line.key, age)
      == if catalog.product(line.name).adds_up_in(line.unit) {
        carried_younger(line, brought_home(line, bought_unticked), fate_of(fates, line.key), age)
      } else {
        0
      }
  }
}

fn what_is_left(
  lines: [Line],
  catalog: Catalog,
  bought_unticked: Bool,
  fates: Map<LineKey, Fate>,
) -> List<Stock> {
  proved require every line in lines {
    if catalog.item(line.name) returns item { item == line.key.item }
  }

  proved require every later in 0..lines.size {
    every earlier in 0..later { lines[earlier].key != lines[later].key }
  }

  claim every key: LineKey {
    stocked(result, catalog, key) == 0 or any line in lines { line.key == key }
  }

  claim every line in lines {
    is_carried_over(line, result, catalog, bought_unticked, fates)
  }

  var pantry = List<Stock>()
  for at, line in lines {
    invariant every key: LineKey {
      every age: Int {
        stocked_younger(pantry, catalog, key, age) == 0
          or any done in lines[..at] { done.key == key }
      }
    }

    invariant every done in lines[..at] {
      is_carried_over(done, pantry, catalog, bought_unticked, fates)
    }

    if not can_stock(line, catalog) { continue }
    batches = carried_over(line, line.bought(bought_unticked), fate_of(fates, line.key))
    part = as_aged_stock(line, catalog, batches)
    spec before = pantry
    spec added = part
    pantry.append(part)

    prove every key: LineKey {
      every age: Int {
        stocked_younger(pantry, catalog, key, age)
          == stocked_younger(before, catalog, key, age) + stocked_younger(added, catalog, key, age)
      }
    }

    prove every age: Int { stocked_younger(before, catalog, line.key, age) == 0 }
    prove can_stock(line, catalog) == catalog.product(line.name).adds_up_in(line.unit)
    prove is_carried_over(line, pantry, catalog, bought_unticked, fates)
    prove every done in lines[..at] {
      every age: Int {
        stocked_younger(pantry, catalog, done.key, age)
          == stocked_younger(before, catalog, done.key, age)
      }
    }
  }

  pantry
}
