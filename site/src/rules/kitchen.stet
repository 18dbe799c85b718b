// Everything that the page saves. The grocery list isn't part of it. That's worked out afresh from
// a Kitchen, so nothing that a recipe put there can outlast the recipe.
import json { Json }
import ./ages { Age, first_week }
import ./catalog { Catalog, LineKey }
import ./ingredient { Ingredient }
import ./needs { contribution, needed, needed_by_postponed, wanted_to_taste }
import ./product { Aisle, Cents, Product }
import ./units { Amount, People }

pub table Day | title: Str  | short: Str {
  sunday      | "Sunday"    | "Sun"
  monday      | "Monday"    | "Mon"
  tuesday     | "Tuesday"   | "Tue"
  wednesday   | "Wednesday" | "Wed"
  thursday    | "Thursday"  | "Thu"
  friday      | "Friday"    | "Fri"
  saturday    | "Saturday"  | "Sat"
}

pub data Recipe {
  title: Text,
  emoji: Text,
  serves: People,
  ingredients: List<Ingredient>,
  method: Text = "",
}

pub data Dinner { key id: Int, day: Day, recipe_id: Int, eaters: People }

// An amount of something, in the pantry or in the cart.
pub data Stock { name: Text, amount: Amount, age: Age = first_week }

// An item that was added to the list by hand. It's never merged with what the recipes need.
pub data Extra { text: Text, aisle: Aisle, cents: Cents? = none, is_ticked: Bool = false }

pub type Kitchen {
  pub readonly recipes: Map<Int, Recipe> = Map(),
  pub readonly dinners: List<Dinner> = [],
  pub household: People = 4,
  pub pantry: List<Stock> = [],
  // The names of things that never run out, such as salt.
  pub staples: List<Text> = [],
  // A tick records how much was picked up, so that it lapses if the week comes to need more.
  pub cart: List<Stock> = [],
  pub readonly extras: Map<Int, Extra> = Map(),
  pub products: List<Product> = [],
  pub aisle_order: List<Aisle> = [],
  pub is_sample: Bool = false,
  // False in what was saved before products had times, whose blanks nobody chose.
  pub has_times: Bool = false,
  // False in what was saved while "pepper" could mean the vegetable.
  pub has_peppers_apart: Bool = false,
  next_id: Int = 1,
}
  claim every dinner in @dinners { @recipes.has(dinner.recipe_id) and dinner.id < @next_id }
  // allow(slow-guard): A week has only a few dinners.
  claim every later in 0..@dinners.size {
    every earlier in 0..later { @dinners[earlier].id != @dinners[later].id }
  }
  claim every id, _ in @recipes { id < @next_id }
  claim every id, _ in @extras { id < @next_id }

pub Kitchen is Json

pub fn Kitchen.new() -> Kitchen { Kitchen { has_times: true, has_peppers_apart: true } }

pub spec fn Kitchen.differs_only_in_cart(self, other: Kitchen) -> Bool {
  identical(self, Kitchen { ..other, cart: @cart })
}

pub spec fn Kitchen.differs_only_in_products(self, other: Kitchen) -> Bool {
  identical(self, Kitchen { ..other, products: @products })
}

// The recipes, the store, the staples and the household are the same.
pub spec fn Kitchen.differs_only_in_week(self, other: Kitchen) -> Bool {
  identical(@recipes, other.recipes)
    and @products == other.products
    and @aisle_order == other.aisle_order
    and @staples == other.staples
    and @household == other.household
}

pub fn Kitchen.recipe_for(self, dinner: Dinner) -> read Recipe {
  @recipes.get(dinner.recipe_id) else panic("every dinner has a recipe")
}

pub fn Kitchen.dinners_on(self, day: Day) -> List<Dinner> {
  @dinners.filter(dinner => dinner.day == day)
}

pub fn Kitchen.dinners_in_order(self) -> List<Dinner> {
  claim is_permutation(result, @dinners)
  claim every at in 1..result.size { Int(result[at - 1].day) <= Int(result[at].day) }

  @dinners.sorted_by(dinner => Int(dinner.day))
}

pub fn Kitchen.days_with(self, recipe_id: Int) -> List<Day> {
  Day.all.filter(day => @dinners_on(day).any(dinner => dinner.recipe_id == recipe_id))
}

// A change that names something does nothing if that has gone, as it may have in another tab.
pub fn Kitchen.add_dinner(edit self, recipe_id: Int, day: Day) {
  claim identical(self, Kitchen { ..old self, dinners: @dinners, next_id: @next_id })
  claim (old @dinners).is_prefix_of(@dinners)
  claim @dinners.size == (old @dinners).size + Int(@recipes.has(recipe_id))
  claim if @recipes.has(recipe_id) {
    @dinners.last() == Dinner { id: old @next_id, day, recipe_id, eaters: @household }
  }

  if not @recipes.has(recipe_id) { return }
  @dinners.push(Dinner { id: @next_id, day, recipe_id, eaters: @household })
  @next_id += 1
}

pub fn Kitchen.set_eaters(edit self, id: Int, eaters: People) {
  claim identical(self, Kitchen { ..old self, dinners: @dinners })
  claim @dinners == (old @dinners).map(it => if it.id == id { Dinner { ..it, eaters } } else { it })

  at = @dinners.find_where(dinner => dinner.id == id) else return
  @dinners[at].eaters = eaters
}

// Puts a dinner on a day, ahead of the dinner `before`, or else last.
pub fn Kitchen.move_dinner(edit self, id: Int, day: Day, before: Int?) {
  claim identical(self, Kitchen { ..old self, dinners: @dinners })
  claim every catalog: Catalog {
    every key: LineKey {
      needed(self, catalog, key) == needed(old self, catalog, key)
        and wanted_to_taste(self, catalog, key) == wanted_to_taste(old self, catalog, key)
    }
  }

  claim if any dinner in old @dinners { dinner.id == id } {
    any dinner in @dinners { dinner.id == id and dinner.day == day }
  }

  from = @dinners.find_where(dinner => dinner.id == id) else return
  moved = @dinners.remove(from)
  to = @dinners.find_where(dinner => dinner.id == before) else @dinners.size
  @dinners.insert(to, Dinner { ..moved, day })
}

pub fn Kitchen.remove_dinner(edit self, id: Int) {
  // Only the dinners change, so the hand-added items, the ticks and the pantry are left alone.
  claim identical(self, Kitchen { ..old self, dinners: @dinners })
  claim @dinners == (old @dinners).filter(dinner => dinner.id != id)

  // Each need falls by just what this dinner added to it.
  claim every dinner in old @dinners {
    dinner.id != id or every catalog: Catalog {
      every key: LineKey {
        needed(self, catalog, key)
          == needed(old self, catalog, key) - contribution(@recipes, catalog, dinner, key)
      }
    }
  }

  claim if every dinner in old @dinners { dinner.id != id } { identical(self, old self) }

  at = @dinners.find_where(dinner => dinner.id == id) else return
  _ = @dinners.remove(at)
}

pub fn Kitchen.clear_dinners(edit self) {
  claim identical(self, Kitchen { ..old self, dinners: [] })

  @dinners = []
}

pub fn Kitchen.remove_cooked_dinners(edit self, postponed: Set<Int>) {
  claim identical(self, Kitchen { ..old self, dinners: @dinners })
  claim @dinners == (old @dinners).filter(dinner => postponed.has(dinner.id))
  claim every catalog: Catalog {
    every key: LineKey {
      needed(self, catalog, key) == needed_by_postponed(old self, catalog, postponed, key)
    }
  }

  @dinners.retain(dinner => postponed.has(dinner.id))
}

pub fn Kitchen.add_recipe(edit self, take recipe: Recipe) {
  @recipes[@next_id] = recipe
  @next_id += 1
}

// If the recipe was deleted while it was being edited, it's saved as a new one.
pub fn Kitchen.save_recipe(edit self, id: Int?, take recipe: Recipe) {
  claim identical(self, Kitchen { ..old self, recipes: @recipes, next_id: @next_id })
  claim every other, saved in old @recipes { other == id or @recipes.get(other) == saved }
  claim match id {
    some(known) if (old @recipes).has(known) => @recipes.get(known) == old recipe
    else => @recipes.get(old @next_id) == old recipe
  }

  if id is some(known) and @recipes.has(known) {
    @recipes[known] = recipe
  } else {
    @add_recipe(recipe)
  }
}

pub fn Kitchen.delete_recipe(edit self, id: Int) {
  claim identical(self, Kitchen { ..old self, dinners: @dinners, recipes: @recipes })
  claim @dinners == (old @dinners).filter(dinner => dinner.recipe_id != id)
  claim every other, recipe in old @recipes { other == id or @recipes.get(other) == recipe }
  claim not @recipes.has(id)

  @dinners.retain(dinner => dinner.recipe_id != id)
  _ = @recipes.swap_remove(id)
}

pub fn Kitchen.add_extra(edit self, take extra: Extra) {
  claim identical(self, Kitchen { ..old self, extras: @extras, next_id: @next_id })
  claim @extras.values() == (old @extras).values() + [old extra]

  @extras[@next_id] = extra
  @next_id += 1
}

pub fn Kitchen.tick_extra(edit self, id: Int, is_ticked: Bool) {
  claim identical(self, Kitchen { ..old self, extras: @extras })
  claim every other: Int {
    other == id or @extras.get(other) == (old @extras).get(other)
  }

  claim @extras.get(id) == (old @extras).get(id).map(extra => Extra { ..extra, is_ticked })

  if edit @extras.get(id) is some(extra) { extra.is_ticked = is_ticked }
}

pub fn Kitchen.remove_extra(edit self, id: Int) {
  claim identical(self, Kitchen { ..old self, extras: @extras })
  claim every other: Int {
    other == id or @extras.get(other) == (old @extras).get(other)
  }

  claim not @extras.has(id)

  @extras.retain((other, _) => other != id)
}

pub fn Kitchen.remove_bought_extras(edit self, bought_unticked: Bool) {
  claim identical(self, Kitchen { ..old self, extras: @extras })
  claim every id: Int {
    match (old @extras).get(id) {
      some(extra) if not extra.is_ticked and not bought_unticked => @extras.get(id) == extra
      else => not @extras.has(id)
    }
  }

  @extras.retain((_, extra) => not (extra.is_ticked or bought_unticked))
}

// Every aisle, in the order in which the store is walked.
pub fn Kitchen.aisles(self) -> List<Aisle> {
  claim every aisle: Aisle { result.has(aisle) }
  claim every at in 0..result.size { not result[..at].has(result[at]) }

  Aisle.all.sorted_by(aisle => @aisle_order.find(aisle) else @aisle_order.size)
}
