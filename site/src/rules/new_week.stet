// "Start next week". A dinner that's marked "Didn't cook" is said to be postponed.
import ./ages { Batch, first_week, forever, younger }
import ./catalog { Catalog, LineKey }
import ./keeping { Fate, carried_over, carried_younger, fate_of, spoiled_trace, spoils }
import ./kitchen { Kitchen, Stock }
import ./lines { Line, all_lines, brought_home, lines_postponing, remainder }
import ./needs { needed, needed_by_postponed, stocked, stocked_younger }
import ./stocks { as_stock, can_stock }

// Takes the dinners as cooked, but for those whose ids are in `postponed`, and makes what's left
// the new pantry, a week older. What won't keep is thrown out, unless its line has another fate.
pub fn finish_week(
  edit kitchen: Kitchen,
  bought_unticked: Bool,
  fates: Map<LineKey, Fate> = Map(),
  postponed: Set<Int> = Set(),
) {
  spec store = Catalog(old kitchen.products)
  spec list = lines_postponing(old kitchen, store, postponed)

  // No food is made up. All that's in the new pantry was at home or bought, and wasn't cooked.
  claim every key: LineKey {
    cooked =
      needed(old kitchen, store, key) - needed_by_postponed(old kitchen, store, postponed, key)
    stocked(kitchen.pantry, store, key) == 0 or any line in list {
      line.key == key
        and stocked(kitchen.pantry, store, key) + cooked
          <= stocked(old kitchen.pantry, store, key) + brought_home(line, bought_unticked)
    }
  }

  // None is lost either, but for a trace and what's thrown out.
  claim every line in list {
    bought = brought_home(line, bought_unticked)
    thrown_out = if fate_of(fates, line.key) == :throw_out { spoils(line, bought) } else { 0 }
    if store.product(line.name).adds_up_in(line.unit) {
      stocked(kitchen.pantry, store, line.key) + thrown_out + spoiled_trace(line, bought)
        == remainder(line, bought)
    }
  }

  // Food in its last week stays behind, unless it was frozen or said to be still good. So the new
  // pantry has no more than there was of younger food.
  claim every line in list {
    if store.product(line.name).keeps_for is some(weeks)
        and not line.is_staple
        and fate_of(fates, line.key) == :throw_out {
      stocked(kitchen.pantry, store, line.key)
        <= stocked_younger(old kitchen.pantry, store, line.key, weeks)
          + if weeks > first_week { brought_home(line, bought_unticked) } else { 0 }
    }
  }

  // What stays is a week older, or else frozen.
  claim every line in list {
    is_carried_over(line, kitchen.pantry, store, bought_unticked, fates)
  }

  // Nobody pays twice for a postponed dinner. If the week had enough of something, the new pantry
  // has enough for the new week, but for what wouldn't keep.
  claim every line in list {
    bought = brought_home(line, bought_unticked)
    thrown_out = if fate_of(fates, line.key) == :throw_out { spoils(line, bought) } else { 0 }
    had_enough =
      stocked(old kitchen.pantry, store, line.key) + bought >= needed(old kitchen, store, line.key)
    if had_enough and store.product(line.name).adds_up_in(line.unit) {
      stocked(kitchen.pantry, store, line.key) + thrown_out + spoiled_trace(line, bought)
        >= needed(kitchen, store, line.key)
    }
  }

  // With no dinner postponed, all of the above is about the list as it's shown.
  claim if every dinner in old kitchen.dinners { not postponed.has(dinner.id) } {
    list == all_lines(old kitchen, store)
  }

  // A hand-added item stays on the list until it's bought.
  claim every id: Int {
    match (old kitchen.extras).get(id) {
      some(extra) if not extra.is_ticked and not bought_unticked => kitchen.extras.get(id) == extra
      else => not kitchen.extras.has(id)
    }
  }

  // The new week has just the postponed dinners, each once and as it was, and no ticks.
  claim kitchen.dinners == (old kitchen.dinners).filter(dinner => postponed.has(dinner.id))
  claim kitchen.cart.is_empty()
  claim kitchen.differs_only_in_week(old kitchen)

  catalog = Catalog(kitchen.products)
  lines = lines_postponing(kitchen, catalog, postponed)
  kitchen.pantry = what_is_left(lines, catalog, bought_unticked, fates)

  prove every key: LineKey {
    stocked(kitchen.pantry, store, key) == stocked_younger(kitchen.pantry, store, key, forever)
  }

  prove every line in list {
    stocked(kitchen.pantry, store, line.key)
      == if store.product(line.name).adds_up_in(line.unit) {
        carried_younger(
          line,
          brought_home(line, bought_unticked),
          fate_of(fates, line.key),
          forever,
        )
      } else {
        0
      }
  }

  prove every line in list {
    0
      <= stocked(kitchen.pantry, store, line.key)
      <= remainder(line, brought_home(line, bought_unticked))
  }

  kitchen.cart = []
  kitchen.is_sample = false
  kitchen.remove_cooked_dinners(postponed)
  kitchen.remove_bought_extras(bought_unticked)
}

spec fn is_carried_over(
  line: Line,
  pantry: [Stock],
  catalog: Catalog,
  bought_unticked: Bool,
  fates: Map<LineKey, Fate>,
) -> Bool {
  every age in first_week..=forever {
    stocked_younger(pantry, catalog, line.key, age)
      == if catalog.product(line.name).adds_up_in(line.unit) {
        carried_younger(line, brought_home(line, bought_unticked), fate_of(fates, line.key), age)
      } else {
        0
      }
  }
}

fn what_is_left(
  lines: [Line],
  catalog: Catalog,
  bought_unticked: Bool,
  fates: Map<LineKey, Fate>,
) -> List<Stock> {
  proved require every line in lines {
    if catalog.item(line.name) returns item { item == line.key.item }
  }

  proved require every later in 0..lines.size {
    every earlier in 0..later { lines[earlier].key != lines[later].key }
  }

  claim every key: LineKey {
    stocked(result, catalog, key) == 0 or any line in lines { line.key == key }
  }

  claim every line in lines {
    is_carried_over(line, result, catalog, bought_unticked, fates)
  }

  var pantry = List<Stock>()
  for at, line in lines {
    invariant every key: LineKey {
      every age: Int {
        stocked_younger(pantry, catalog, key, age) == 0
          or any done in lines[..at] { done.key == key }
      }
    }

    invariant every done in lines[..at] {
      is_carried_over(done, pantry, catalog, bought_unticked, fates)
    }

    if not can_stock(line, catalog) { continue }
    batches = carried_over(line, line.bought(bought_unticked), fate_of(fates, line.key))
    part = as_aged_stock(line, catalog, batches)
    spec before = pantry
    spec added = part
    pantry.append(part)

    prove every key: LineKey {
      every age: Int {
        stocked_younger(pantry, catalog, key, age)
          == stocked_younger(before, catalog, key, age) + stocked_younger(added, catalog, key, age)
      }
    }

    prove every age: Int { stocked_younger(before, catalog, line.key, age) == 0 }
    prove can_stock(line, catalog) == catalog.product(line.name).adds_up_in(line.unit)
    prove is_carried_over(line, pantry, catalog, bought_unticked, fates)
    prove every done in lines[..at] {
      every age: Int {
        stocked_younger(pantry, catalog, done.key, age)
          == stocked_younger(before, catalog, done.key, age)
      }
    }
  }

  pantry
}

fn as_aged_stock(line: Line, catalog: Catalog, batches: [Batch]) -> List<Stock> {
  proved require can_stock(line, catalog)

  claim every key: LineKey {
    every age: Int {
      stocked_younger(result, catalog, key, age)
        == if key == line.key { younger(batches, age) } else { 0 }
    }
  }

  var stocks = List<Stock>()
  for at, batch in batches {
    invariant every key: LineKey {
      every age: Int {
        stocked_younger(stocks, catalog, key, age)
          == if key == line.key { younger(batches[..at], age) } else { 0 }
      }
    }

    stocks.append(as_stock(line, catalog, batch.grains, batch.age))
  }

  stocks
}
