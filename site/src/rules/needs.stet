// What the week's dinners need, and what's at home.
import ./ages { Age, first_week }
import ./catalog { Catalog, LineKey }
import ./kitchen { Day, Dinner, Kitchen, Recipe, Stock }
import ./units { Unit, scale }

// These define the figures that the claims speak of, straight from what's saved. "To taste" isn't
// an amount, so it adds nothing to a need.
pub spec fn contribution(
  recipes: Map<Int, Recipe>,
  catalog: Catalog,
  dinner: Dinner,
  key: LineKey,
) -> Int {
  recipe = recipes.get(dinner.recipe_id) else return 0
  recipe.ingredients.sum(ingredient => {
    measured = catalog.measure(ingredient.name, ingredient.amount)
    if measured.key == key and ingredient.amount.unit != :to_taste {
      scale(measured.amount.grains, recipe.serves, dinner.eaters)
    } else {
      0
    }
  })
}

pub spec fn needed(kitchen: Kitchen, catalog: Catalog, key: LineKey) -> Int {
  kitchen.dinners.sum(dinner => contribution(kitchen.recipes, catalog, dinner, key))
}

pub spec fn stocked(stocks: [Stock], catalog: Catalog, key: LineKey) -> Int {
  stocks.sum(stock => {
    measured = catalog.measure(stock.name, stock.amount, rounding: :up)
    if measured.key == key { measured.amount.grains } else { 0 }
  })
}

// The part of that which is frozen, or younger than an age.
pub spec fn stocked_younger(stocks: [Stock], catalog: Catalog, key: LineKey, age: Int) -> Int {
  stocks.sum(stock => {
    measured = catalog.measure(stock.name, stock.amount, rounding: :up)
    if measured.key == key and stock.age < age { measured.amount.grains } else { 0 }
  })
}

// Whether a dinner has an ingredient with no amount, which would be bought on this line.
pub spec fn has_to_taste(
  recipes: Map<Int, Recipe>,
  catalog: Catalog,
  dinner: Dinner,
  key: LineKey,
) -> Bool {
  recipe = recipes.get(dinner.recipe_id) else return false
  any ingredient in recipe.ingredients {
    ingredient.amount.unit == :to_taste
      and catalog.measure(ingredient.name, ingredient.amount).key == key
  }
}

pub spec fn wanted_to_taste(kitchen: Kitchen, catalog: Catalog, key: LineKey) -> Bool {
  any dinner in kitchen.dinners { has_to_taste(kitchen.recipes, catalog, dinner, key) }
}

// The part of a need that's for postponed dinners, which weren't cooked and stay for next week.
pub spec fn needed_by_postponed(
  kitchen: Kitchen,
  catalog: Catalog,
  postponed: Set<Int>,
  key: LineKey,
) -> Int {
  kitchen.dinners.sum(dinner => {
    if postponed.has(dinner.id) { contribution(kitchen.recipes, catalog, dinner, key) } else { 0 }
  })
}

pub spec fn postponed_has_to_taste(
  kitchen: Kitchen,
  catalog: Catalog,
  postponed: Set<Int>,
  key: LineKey,
) -> Bool {
  any dinner in kitchen.dinners {
    postponed.has(dinner.id) and has_to_taste(kitchen.recipes, catalog, dinner, key)
  }
}

// An amount that counts toward one line of the list.
pub data Entry {
  key: LineKey,
  name: Text,
  unit: Unit,
  grains: Int,
  is_to_taste: Bool = false,
  reason: Reason? = none,
  age: Age = first_week,
} where unit.measure == key.measure and grains >= 0

// Which dinner asked for an entry, and for how much in the recipe's own unit.
pub data Reason { day: Day, title: Text, grains: Int, unit: Unit }

pub spec fn total(entries: [Entry], key: LineKey) -> Int {
  entries.sum(entry => if entry.key == key { entry.grains } else { 0 })
}

pub spec fn total_younger(entries: [Entry], key: LineKey, age: Int) -> Int {
  entries.sum(entry => if entry.key == key and entry.age < age { entry.grains } else { 0 })
}

pub fn any_to_taste(entries: [Entry], key: LineKey) -> Bool {
  entries.any(entry => entry.is_to_taste and entry.key == key)
}

pub fn week_entries(kitchen: Kitchen, catalog: Catalog) -> List<Entry> {
  claim every key: LineKey { total(result, key) == needed(kitchen, catalog, key) }
  claim every key: LineKey {
    any_to_taste(result, key) == wanted_to_taste(kitchen, catalog, key)
  }

  claim every entry in result {
    if catalog.item(entry.name) returns item { item == entry.key.item }
  }

  var entries = List<Entry>()
  for dinner in kitchen.dinners { entries.append(dinner_entries(kitchen, catalog, dinner)) }
  entries
}

pub fn postponed_entries(kitchen: Kitchen, catalog: Catalog, postponed: Set<Int>) -> List<Entry> {
  claim every key: LineKey {
    total(result, key) == needed_by_postponed(kitchen, catalog, postponed, key)
  }

  claim every key: LineKey { total(result, key) <= needed(kitchen, catalog, key) }
  claim every key: LineKey {
    any_to_taste(result, key) == postponed_has_to_taste(kitchen, catalog, postponed, key)
  }

  var entries = List<Entry>()
  for at, dinner in kitchen.dinners {
    invariant every key: LineKey {
      total(entries, key) == kitchen.dinners[..at].sum(done => {
        if postponed.has(done.id) { contribution(kitchen.recipes, catalog, done, key) } else { 0 }
      })
    }

    invariant every key: LineKey {
      any_to_taste(entries, key) == any done in kitchen.dinners[..at] {
        postponed.has(done.id) and has_to_taste(kitchen.recipes, catalog, done, key)
      }
    }

    if postponed.has(dinner.id) { entries.append(dinner_entries(kitchen, catalog, dinner)) }
  }

  entries
}

pub fn dinner_entries(kitchen: Kitchen, catalog: Catalog, dinner: Dinner) -> List<Entry> {
  claim every key: LineKey {
    total(result, key) == contribution(kitchen.recipes, catalog, dinner, key)
  }

  claim every key: LineKey {
    any_to_taste(result, key) == has_to_taste(kitchen.recipes, catalog, dinner, key)
  }

  claim every entry in result {
    if catalog.item(entry.name) returns item { item == entry.key.item }
  }

  recipe = kitchen.recipe_for(dinner)
  var entries = List<Entry>()
  for ingredient in recipe.ingredients {
    measured = catalog.measure(ingredient.name, ingredient.amount)
    reason = Reason {
      day: dinner.day,
      title: recipe.title,
      grains: scale(ingredient.amount.grains, recipe.serves, dinner.eaters),
      unit: ingredient.amount.unit,
    }

    is_to_taste = ingredient.amount.unit == :to_taste
    entries.push(Entry {
      key: measured.key,
      name: measured.name,
      unit: measured.amount.unit,
      grains: if is_to_taste {
        0
      } else {
        scale(measured.amount.grains, recipe.serves, dinner.eaters)
      },
      is_to_taste,
      reason,
    })
  }

  entries
}

pub fn stock_entries(stocks: [Stock], catalog: Catalog) -> List<Entry> {
  claim every key: LineKey { total(result, key) == stocked(stocks, catalog, key) }
  claim every key: LineKey {
    every age: Int {
      total_younger(result, key, age) == stocked_younger(stocks, catalog, key, age)
    }
  }

  claim every entry in result {
    if catalog.item(entry.name) returns item { item == entry.key.item }
  }

  var entries = List<Entry>()
  for stock in stocks {
    measured = catalog.measure(stock.name, stock.amount, rounding: :up)
    (unit, grains) = (measured.amount.unit, measured.amount.grains)
    entries.push(Entry { key: measured.key, name: measured.name, unit, grains, age: stock.age })
  }

  entries
}
