// Saves and backups that older versions of the page wrote.
import json
import test_tabs { css, open_tab }
import ./page_helpers {
  add_to_pantry, groceries, open, pantry, restore_from, sample_store, storage_key, wont_keep,
}
import ./rules/amount_reading { read_amount }
import ./rules/ingredient { Ingredient }
import ./rules/kitchen { Recipe, Stock }

with test_tabs

// This is as the page wrote it before there were times, with 1 lb of beef and 2 cups of milk.
const older_kitchen = `{"recipes":[],"dinners":[],"household":4,"pantry":[`
  + `{"name":"ground beef","amount":{"grains":544310400,"unit":"lb"}},`
  + `{"name":"milk","amount":{"grains":567820800,"unit":"cup"}}],`
  + `"staples":[],"cart":[],"extras":[],"products":[`
  + `{"name":"ground beef","emoji":"","aisle":"meat","other_names":[],"equivalents":[],"packages":[]},`
  + `{"name":"Milk","emoji":"","aisle":"dairy","other_names":[],"equivalents":[],"packages":[]},`
  + `{"name":"tripe","emoji":"","aisle":"meat","other_names":[],"equivalents":[],"packages":[]}],`
  + `"aisle_order":[],"is_sample":false,"next_id":1}`

test "an older backup or save gets the sample's times, once" {
  tab = open_tab("/?screen=leftovers")
  if each("backup", "save") == "backup" {
    restore_from(tab, concat([`{"groceries_from_recipes":`, older_kitchen, "}"]))
  } else {
    tab.store(:local, storage_key, older_kitchen)
    tab.reload()
  }

  expect wont_keep(tab) == ["ground beef", "1 lb left"]
  tab.click("Store")
  for (name, weeks) in [("tripe", ""), ("Milk", "2"), ("ground beef", "1")] {
    tab.click("Edit {name}")
    expect tab.value("Keeps for") == weeks
    tab.click("Cancel")
  }

  tab.click("Edit ground beef")
  tab.type("Keeps for", "")
  tab.click("Save")
  tab.reload()
  tab.click("Download a backup")
  phone = open_tab("/?screen=store", browser: "phone")
  restore_from(phone, tab.downloads()[0].body)
  for it in [tab, phone] {
    it.click("Edit ground beef")
    expect it.value("Keeps for") == ""
    it.click("Cancel")
    it.click("Leftovers")
    expect wont_keep(it).is_empty() and it.count(css(".leftover")) == 2
  }
}

test "an older save or backup opens with all its pepper, and the counted ones as peppers" {
  var kitchen = sample_store()
  amounts = [read_amount("1"), read_amount("4"), read_amount("2 tsp")]
  kitchen.pantry = [amounts[0], amounts[2]].map(amount => Stock { name: "pepper", amount })
  kitchen.cart = [Stock { name: "pepper", amount: read_amount("3") }]
  kitchen.staples = ["pepper"]
  ingredients = amounts[1..].map(amount => Ingredient { name: "pepper", amount })
  kitchen.add_recipe(Recipe { title: "Pie", emoji: "", serves: 4, ingredients })
  kitchen.add_dinner(kitchen.recipes.keys().max() else 0, :monday)
  older = json.encode(kitchen).replace(`"has_peppers_apart":true,`, "")
  expect not older.contains("has_peppers_apart")

  tab = open("store", sample_store())
  if each(true, false) {
    tab.store(:local, storage_key, older)
  } else {
    restore_from(tab, `{"groceries_from_recipes":` + older + "}")
  }

  expect groceries(tab) == ["peppers | 3 | no price"] and tab.is_checked("peppers, 3")
  expect pantry(tab) == ["pepper: 2 tsp", "peppers: 1"]
}

// This has 1 lb of beef, 3 "pepper" and 2 tsp of "pepper".
const kitchen_before_both = `{"recipes":[],"dinners":[],"household":4,"pantry":[`
  + `{"name":"ground beef","amount":{"grains":544310400,"unit":"lb"}},`
  + `{"name":"pepper","amount":{"grains":3600000,"unit":"whole"}},`
  + `{"name":"pepper","amount":{"grains":11829600,"unit":"tsp"}}],`
  + `"staples":[],"cart":[],"extras":[],"products":[`
  + `{"name":"ground beef","emoji":"","aisle":"meat","other_names":[],"equivalents":[],"packages":[]}],`
  + `"aisle_order":[],"is_sample":false,"next_id":1}`

test "a save from before both times and peppers gets both, and stays so once it's saved again" {
  tab = open_tab("/")
  tab.store(:local, storage_key, kitchen_before_both)
  tab.reload()
  food: List<Text> = ["ground beef: 1 lb", "pepper: 2 tsp", "peppers: 3"]
  expect pantry(tab) == food + ["1 lb to be used this week"]
  add_to_pantry(tab, "rice", "1 cup")
  tab.reload()
  expect pantry(tab) == food + ["rice: 1 cup", "1 lb to be used this week"]
}
