// How well each saved recipe fits what the week will leave over.
import ./catalog { Catalog, LineKey }
import ./kitchen { Dinner, Kitchen }
import ./lines { Line, add_up, all_bought, all_lines, remainder, staple_items }
import ./needs { contribution, dinner_entries, total }

// A recipe's ingredients, by whether enough of each is left over to feed the household.
// Staples are in neither list, since salt and water would make any recipe look thrifty.
pub data Fit { on_hand: List<Text> = [], missing: List<Text> = [] }

pub fn Fit.size(self) -> Int { @on_hand.size + @missing.size }

pub fn Fit.is_mostly_leftovers(self) -> Bool { @on_hand.size > @missing.size }

pub data Idea {
  key recipe_id: Int,
  title: Text,
  emoji: Text,
  fit: Fit,
  // How much the list's total would rise if it were planned.
  added_cents: Int,
  is_planned: Bool,
}

pub fn Idea.is_suggested(self) -> Bool { @fit.is_mostly_leftovers() and not @is_planned }

// Returns every recipe, starting with those that make the most of the leftovers.
pub fn all_ideas(kitchen: Kitchen, catalog: Catalog, lines: [Line]) -> List<Idea> {
  ranked(kitchen.recipes.keys().map(id => idea_for(kitchen, catalog, lines, id)))
}

// Pricing an idea takes a whole new list, so this only prices those that fit.
pub fn suggestions(kitchen: Kitchen, catalog: Catalog, lines: [Line]) -> List<Idea> {
  fitting =
    kitchen.recipes.keys().filter(id => fit_of(kitchen, catalog, lines, id).is_mostly_leftovers())
  ranked(
    fitting.map(id => idea_for(kitchen, catalog, lines, id)).filter(idea => idea.is_suggested())
  )
}

fn ranked(ideas: [Idea]) -> List<Idea> {
  ideas.sorted_by(idea => {
    percent_on_hand = 100 * idea.fit.on_hand.size / max(idea.fit.size(), 1)
    (idea.is_planned, -percent_on_hand, idea.added_cents)
  })
}

fn idea_for(kitchen: Kitchen, catalog: Catalog, lines: [Line], recipe_id: Int) -> Idea {
  recipe = kitchen.recipes.get(recipe_id) else panic("the id came from the recipes")
  var with_it = copy kitchen
  with_it.add_dinner(recipe_id, :saturday)

  Idea {
    recipe_id,
    title: recipe.title,
    emoji: recipe.emoji,
    fit: fit_of(kitchen, catalog, lines, recipe_id),
    added_cents: all_lines(with_it, catalog).sum(line => line.cents())
      - lines.sum(line => line.cents()),
    is_planned: kitchen.dinners.any(dinner => dinner.recipe_id == recipe_id),
  }
}

spec fn is_left(lines: [Line], key: LineKey, wanted: Int) -> Bool {
  any line in lines {
    line.key == key and remainder(line, all_bought(line)) >= wanted
  }
}

fn fit_of(kitchen: Kitchen, catalog: Catalog, lines: [Line], recipe_id: Int) -> Fit {
  // When the page says "Nothing more to buy", the leftovers and the staples feed the household.
  spec meal = Dinner { id: 0, day: :saturday, recipe_id, eaters: kitchen.household }
  claim if result.missing.is_empty() {
    every key: LineKey {
      wanted = contribution(kitchen.recipes, catalog, meal, key)
      wanted == 0 or staple_items(kitchen, catalog).has(key.item) or is_left(lines, key, wanted)
    }
  }

  dinner = Dinner { id: 0, day: :saturday, recipe_id, eaters: kitchen.household }
  entries = dinner_entries(kitchen, catalog, dinner)
  staples = staple_items(kitchen, catalog)

  var fit = Fit {}, seen = Set<LineKey>()
  for at, entry in entries {
    invariant every key: LineKey {
      total(entries[..at], key) == 0 or staples.has(key.item) or seen.has(key)
    }

    invariant if fit.missing.is_empty() {
      every key in seen { is_left(lines, key, total(entries, key)) }
    }

    if staples.has(entry.key.item) or seen.has(entry.key) { continue }
    seen.add(entry.key)
    left = lines.first_where(line => line.key == entry.key)?.left_over() else 0
    if left >= add_up(entries, entry.key) {
      fit.on_hand.push(entry.name)
    } else {
      fit.missing.push(entry.name)
    }
  }

  fit
}
