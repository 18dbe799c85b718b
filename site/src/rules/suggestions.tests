import ./helpers { lines_of, plan, save, small_kitchen, stock }

// The week leaves 6 oz of cheddar and half an onion.
fn suggested(recipe: [Str], serves: u8 = 4) -> List<Idea> {
  var kitchen = small_kitchen()
  kitchen.staples = ["salt", "water"]
  _ = plan(edit kitchen, ["2 oz cheddar", "1/2 onion"])
  _ = save(edit kitchen, recipe, serves)
  suggestions(kitchen, Catalog(kitchen.products), lines_of(kitchen))
}

test "a recipe is suggested if the leftovers cover more than half of its ingredients" {
  [idea] =
    suggested(["1 1/2 cups cheddar", "3 oz onion", "1 leek", "salt"]) else panic("expected one")
  expect idea.fit == Fit { on_hand: ["cheddar", "onions"], missing: ["leek"] }
}

test "half isn't mostly, and staples don't count" {
  expect suggested(["1 oz cheddar", "1 leek", "salt", "1 cup water"]).is_empty()
}

test "an ingredient counts only if there's enough for all its lines, and for the household" {
  expect suggested(["4 oz cheddar", "3 oz cheddar", "1/2 onion"]).is_empty()
  expect suggested(["4 oz cheddar", "1/4 onion"], serves: 2).is_empty()
}

type Ounces = Int where 1 <= it <= 8

// Half an onion weighs 3 oz, and the household is four.
test "a recipe is suggested just when enough is left of most of it" (
  cheese: (Ounces, Ounces),
  onion: Ounces,
  has_leek: Bool,
) {
  serves = each(2, 4, 8)
  var recipe: List<Text> = [
    "{cheese.0} oz cheddar",
    "{onion} oz onions",
    "{cheese.1} oz cheddar",
    "salt",
  ]
  if has_leek { recipe.push("1 leek") }
  on_hand = Int((cheese.0 + cheese.1) * 4 <= 6 * serves) + Int(onion * 4 <= 3 * serves)
  ideas = suggested(recipe.map(line => line[..]), u8(serves))
  expect ideas.size == Int(on_hand == 2)
  expect ideas.all(idea => idea.fit.on_hand.size == 2 and idea.fit.missing.size == Int(has_leek))
}

test "paprika at home counts toward a suggestion that has it to taste" {
  var kitchen = small_kitchen()
  kitchen.pantry = [stock("2 oz paprika")]
  id = save(edit kitchen, ["paprika, to taste"])
  expect fit_of(kitchen, Catalog(kitchen.products), lines_of(kitchen), id)
    == Fit { on_hand: ["paprika"] }
}

// All is at home, since a suggestion doesn't count on what its own packages would leave.
test "a recipe is short of nothing just when planning it adds nothing to the list" {
  name = each("cheddar", "paprika")
  var kitchen = small_kitchen()
  kitchen.pantry = [stock("8 oz {name}"), stock("{each("1/1000", "1")} slice {name}")]
  _ = plan(edit kitchen, ["4 oz {name}", each(name, "1 oz {name}")])
  measured = each("1", "3", "3 14/16", "3 15/16", "4", "5")
  recipe = each(name, "{measured} oz {name}", "{measured} oz {name}\n{name}")

  id = save(edit kitchen, recipe.lines())
  fit = fit_of(kitchen, Catalog(kitchen.products), lines_of(kitchen), id)
  kitchen.add_dinner(id, :friday)
  expect fit.missing.is_empty() == lines_of(kitchen).all(line => line.to_buy() == 0)
}

test "suggestions that measure the most of what won't keep come first, and ties keep their order" {
  var kitchen = small_kitchen()
  kitchen.pantry =
    ["8 oz cheddar", "4 slices cheddar", "2 onions", "9 leeks", "9 figs"].map(it => stock(it))
  extras = [
    "1 leek",
    "onion, to taste",
    "1 slice onion",
    "1 oz cheddar\n1 slice cheddar",
    "3 onions",
    "1 cup cheddar\n1 oz onion",
  ]
  for extra in extras { _ = save(edit kitchen, "1 leek\n1 fig\n{extra}".lines()) }
  catalog = Catalog(kitchen.products)
  expect suggestions(kitchen, catalog, lines_of(kitchen)).map(idea => idea.recipe_id)
    == [1, 2, 4, 6, 3, 5]

  for edit product in kitchen.products { product.keeps_for = 1 }
  timed = Catalog(kitchen.products)
  ideas = suggestions(kitchen, timed, lines_of(kitchen))
  expect ideas.map(idea => idea.recipe_id) == [6, 4, 5, 1, 2, 3]
  expect ideas.map(idea => idea.rescues.join(", "))
    == ["cheddar, onions", "cheddar", "onions", "", "", ""]
  expect all_ideas(kitchen, timed, lines_of(kitchen)).map(idea => idea.recipe_id)
    == [1, 2, 4, 6, 3, 5]
}
