// How well each saved recipe fits what the week will leave over.
import ./catalog { Catalog, LineKey }
import ./keeping { Spoiling, what_wont_keep }
import ./kitchen { Dinner, Kitchen }
import ./lines { Line, add_up, all_bought, all_lines, remainder, staple_items }
import ./needs { Entry, any_to_taste, contribution, dinner_entries, has_to_taste }
import ./traces { is_enough_to_taste, least_to_taste }

// A recipe's ingredients, by whether enough of each is left over to feed the household.
// Staples are in neither list, since salt and water would make any recipe look thrifty.
pub data Fit { on_hand: List<Text> = [], missing: List<Text> = [] }

pub fn Fit.size(self) -> Int { @on_hand.size + @missing.size }

pub fn Fit.is_mostly_leftovers(self) -> Bool { @on_hand.size > @missing.size }

pub data Idea {
  key recipe_id: Int,
  title: Text,
  emoji: Text,
  fit: Fit,
  // How much the list's total would rise if it were planned.
  added_cents: Int,
  is_planned: Bool,
  // What won't keep that it has a measured amount of. Only a suggestion has this.
  rescues: List<Text> = [],
}

pub fn Idea.is_suggested(self) -> Bool { @fit.is_mostly_leftovers() and not @is_planned }

// Returns every recipe, starting with those that make the most of the leftovers.
pub fn all_ideas(kitchen: Kitchen, catalog: Catalog, lines: [Line]) -> List<Idea> {
  ranked(kitchen.recipes.keys().map(id => idea_for(kitchen, catalog, lines, id)))
}

// Pricing an idea takes a whole new list, so this only prices those that fit. Those that use the
// most of what won't keep come first.
pub fn suggestions(kitchen: Kitchen, catalog: Catalog, lines: [Line]) -> List<Idea> {
  fitting =
    kitchen.recipes.keys().filter(id => fit_of(kitchen, catalog, lines, id).is_mostly_leftovers())
  ideas =
    fitting.map(id => idea_for(kitchen, catalog, lines, id)).filter(idea => idea.is_suggested())
  spoiling = what_wont_keep(lines, true)

  ranked(ideas)
    .map(idea => Idea { ..idea, rescues: rescued_by(kitchen, catalog, idea.recipe_id, spoiling) })
    .sorted_by(idea => -idea.rescues.size)
}

// An ingredient counts once, even if it's left over in two units.
fn rescued_by(
  kitchen: Kitchen,
  catalog: Catalog,
  recipe_id: Int,
  spoiling: [Spoiling],
) -> List<Text> {
  dinner = Dinner { id: 0, day: :saturday, recipe_id, eaters: kitchen.household }
  var names = List<Text>()
  for entry in dinner_entries(kitchen, catalog, dinner) {
    is_rescued = not entry.is_to_taste and spoiling.any(it => it.key == entry.key)
    if is_rescued and not names.has(entry.name) { names.push(entry.name) }
  }

  names
}

fn ranked(ideas: [Idea]) -> List<Idea> {
  ideas.sorted_by(idea => {
    percent_on_hand = 100 * idea.fit.on_hand.size / max(idea.fit.size(), 1)
    (idea.is_planned, -percent_on_hand, idea.added_cents)
  })
}

fn idea_for(kitchen: Kitchen, catalog: Catalog, lines: [Line], recipe_id: Int) -> Idea {
  recipe = kitchen.recipes.get(recipe_id) else panic("the id came from the recipes")
  var with_it = copy kitchen
  with_it.add_dinner(recipe_id, :saturday)

  Idea {
    recipe_id,
    title: recipe.title,
    emoji: recipe.emoji,
    fit: fit_of(kitchen, catalog, lines, recipe_id),
    added_cents: all_lines(with_it, catalog).sum(line => line.cents())
      - lines.sum(line => line.cents()),
    is_planned: kitchen.dinners.any(dinner => dinner.recipe_id == recipe_id),
  }
}

spec fn is_left(lines: [Line], key: LineKey, wanted: Int) -> Bool {
  wanted == 0 or any line in lines {
    line.key == key and remainder(line, all_bought(line)) >= wanted
  }
}

fn fit_of(kitchen: Kitchen, catalog: Catalog, lines: [Line], recipe_id: Int) -> Fit {
  // When the page says "Nothing more to buy", the leftovers and the staples feed the household.
  spec meal = Dinner { id: 0, day: :saturday, recipe_id, eaters: kitchen.household }
  claim if result.missing.is_empty() {
    every key: LineKey {
      wanted = contribution(kitchen.recipes, catalog, meal, key)
      staple_items(kitchen, catalog).has(key.item) or is_left(lines, key, wanted)
    }
  }

  // After its measured amounts, some is still left for whatever it has "to taste".
  claim if result.missing.is_empty() {
    every key: LineKey {
      not has_to_taste(kitchen.recipes, catalog, meal, key)
        or staple_items(kitchen, catalog).has(key.item)
        or any line in lines {
          wanted = contribution(kitchen.recipes, catalog, meal, line.key)
          line.key.item == key.item
            and is_enough_to_taste(remainder(line, all_bought(line)) - wanted, line.unit)
        }
    }
  }

  dinner = Dinner { id: 0, day: :saturday, recipe_id, eaters: kitchen.household }
  entries = dinner_entries(kitchen, catalog, dinner)
  staples = staple_items(kitchen, catalog)

  var fit = Fit {}, seen = Set<LineKey>()
  for at, entry in entries {
    invariant every done in entries[..at] { staples.has(done.key.item) or seen.has(done.key) }

    invariant if fit.missing.is_empty() {
      every key in seen { is_on_hand(lines, entries, key) }
    }

    if staples.has(entry.key.item) or seen.has(entry.key) { continue }
    seen.add(entry.key)
    if is_on_hand(lines, entries, entry.key) {
      fit.on_hand.push(entry.name)
    } else {
      fit.missing.push(entry.name)
    }
  }

  fit
}

// Whether the leftovers cover what a recipe's entries ask for on one line.
fn is_on_hand(lines: [Line], entries: [Entry], key: LineKey) -> Bool {
  left = lines.first_where(line => line.key == key)?.left_over() else 0
  if left < add_up(entries, key) { return false }

  // A recipe can't use up what the week's own dinners have "to taste" either.
  is_to_taste =
    any_to_taste(entries, key) or lines.any(line => line.key.item == key.item and line.is_to_taste)
  not is_to_taste or lines.any(line => {
    line.key.item == key.item
      and line.left_over() - add_up(entries, line.key) >= least_to_taste(line.unit)
  })
}
