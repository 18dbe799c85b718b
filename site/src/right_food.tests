// Types recipes into the page, and reads back that the list buys the food that they mean.
import json
import test_tabs
import ./page_helpers {
  add_to_pantry, edit_product, groceries, open, pantry, plan_recipe, restore_from, sample_store,
  storage_key,
}
import ./rules/amount_reading { read_amount }
import ./rules/helpers { stock }
import ./rules/ingredient { Ingredient }
import ./rules/kitchen { Recipe, Stock }

with test_tabs

test "an older save or backup opens with all its pepper, and the counted ones as peppers" {
  var kitchen = sample_store()
  amounts = [read_amount("1"), read_amount("4"), read_amount("2 tsp")]
  kitchen.pantry = [amounts[0], amounts[2]].map(amount => Stock { name: "pepper", amount })
  kitchen.cart = [Stock { name: "pepper", amount: read_amount("3") }]
  kitchen.staples = ["pepper"]
  ingredients = amounts[1..].map(amount => Ingredient { name: "pepper", amount })
  kitchen.add_recipe(Recipe { title: "Pie", emoji: "", serves: 4, ingredients })
  kitchen.add_dinner(kitchen.recipes.keys().max() else 0, :monday)
  older = json.encode(kitchen).replace(`"has_peppers_apart":true,`, "")
  expect not older.contains("has_peppers_apart")

  tab = open("store", sample_store())
  if each(true, false) {
    tab.store(:local, storage_key, older)
  } else {
    restore_from(tab, `{"groceries_from_recipes":` + older + "}")
  }

  expect groceries(tab) == ["peppers | 3 | no price"] and tab.is_checked("peppers, 3")
  expect pantry(tab) == ["pepper: 2 tsp", "peppers: 1"]
}

test "a new price leaves the tick on the one pack" {
  tab = open("store", sample_store())
  edit_product(tab, "bacon", [("Size 1", "1 lb"), ("Conversion", "1 slice = 1/16 lb")])
  _ = plan_recipe(tab, ["16 slices bacon"])
  tab.click("bacon, 1 × 1 lb pack")
  edit_product(tab, "bacon", [("Price 1", "5.99")])
  expect groceries(tab) == ["bacon | 1 × 1 lb pack | $5.99"]
    and tab.is_checked("bacon, 1 × 1 lb pack")

  tab.click("Store")
  tab.click("Edit bacon")
  expect tab.value("Conversion") == "1 slice = 1/16 lb"
}

test "after a new price, twelve slices at home are still a pound" {
  tab = open("store", sample_store([stock("12 slices bacon")]))
  edit_product(tab, "bacon", [("Size 1", "1 lb"), ("Conversion", "1 slice = 1/12 lb")])
  _ = plan_recipe(tab, ["1 lb bacon"])
  expect groceries(tab) == []
  edit_product(tab, "bacon", [("Price 1", "5.99")])
  expect groceries(tab) == []
}

test "a new price keeps an old name that has a comma" {
  tab = open("store", sample_store())
  edit_product(tab, "bacon", [("Name", "bacon, smoked")])
  add_to_pantry(tab, "bacon, smoked", "12 oz")
  edit_product(tab, "bacon, smoked", [("Name", "bacon")])
  _ = plan_recipe(tab, ["12 oz bacon"])
  edit_product(tab, "bacon", [("Price 1", "5.99")])
  expect groceries(tab) == [] and pantry(tab)[0] == "bacon: 12 slices"
}
