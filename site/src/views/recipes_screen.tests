import test_tabs { css, open_tab }
import ../page_helpers { open, total, two_dinners }
import ../rules/amount_reading { read_amount }
import ../rules/helpers { small_kitchen }
import ../rules/ingredient { Ingredient }
import ../rules/kitchen { Recipe }

with test_tabs

test "a pasted recipe is previewed, saved, planned and shopped for" {
  tab = open("recipes", two_dinners())
  tab.click("New recipe")
  tab.type("Name", "Rarebit")
  tab.type("Serves", "2")
  tab.type(
    "Ingredients, one to a line",
    "Topping:\n• ½ lb Cheddar, grated\n\n1 slice onion\n100ml ale",
  )
  expect tab.texts(css(".reading span")) == ["½ lb · cheddar", "1 slice · onions", "100 ml · ale"]
  expect tab.texts(css(".reading small")) == ["No package in this unit", "Not in your store yet"]
  tab.click("Save")
  tab.click("Plan Rarebit")
  tab.click("Friday (free)")
  expect tab.texts(css(".recipe .badge")) == ["Fri", "Tue", "Mon"]
  tab.click("List")
  expect tab.texts(css(".purchase")) == ["3 loose", "2 slices", "2 × 1 lb block", "200 ml"]
}

test "a recipe isn't saved until every line can be read" {
  tab = open("recipes", two_dinners())
  tab.click("New recipe")
  tab.click("Save")
  expect tab.is_visible("Give the recipe a name.")
  tab.type("Name", "Toast")
  tab.click("Save")
  expect tab.is_visible("List at least one ingredient.")
  tab.type("Ingredients, one to a line", "1 egg\n2 cups")
  tab.click("Save")
  expect tab.is_visible("“2 cups”: Say what it is, as in “2 cups rice”.")
}

test "Escape asks before it throws away a half-filled form" {
  tab = open("recipes", two_dinners())
  tab.click("Edit Soup")
  tab.type("Name", "Stew")
  tab.press("escape")
  tab.click("Keep editing")
  expect tab.value("Name") == "Stew"
  tab.click("Cancel")
  tab.click("Discard")
  expect tab.texts(css(".recipe .name")) == ["Fondue", "Melt", "Soup", "Tart"]
}

test "editing or deleting a planned recipe changes the list" {
  tab = open("recipes", two_dinners())
  week = open_tab("/")
  tab.click("Edit Soup")
  tab.type("Serves", "8")
  tab.click("Save")
  expect total(week) == "$5.00"
  tab.click("Edit Soup")
  tab.click("Delete")
  expect total(week) == "$4.00" and week.texts(css(".dinner .name")) == ["Tart"]
}

test "saving an unchanged recipe doesn't offer to undo an earlier change" {
  tab = open("recipes", two_dinners())
  tab.click("Edit Soup")
  tab.type("Serves", "8")
  tab.click("Save")
  expect tab.is_visible("Saved Soup.")
  tab.click("Edit Tart")
  tab.click("Save")
  expect not tab.is_visible("Saved Tart.")
}

test "recipes are found by an ingredient" {
  tab = open("recipes", two_dinners())
  tab.type("Search recipes", "bread")
  expect tab.texts(css(".recipe .name")) == ["Melt"]
}

test "a line with an unused number is flagged, and can still be saved" {
  tab = open_tab("/?screen=recipes")
  tab.click("New recipe")
  tab.type("Name", "Custard")
  tab.type("Ingredients, one to a line", "2 large eggs, plus 1 yolk\n1 cup 2% milk")
  expect tab.texts(css(".reading span")) == ["2 · eggs", "1 cup · 2% milk"]
  expect tab.texts(css(".reading small")) == ["Check the amount", "Not in your store yet"]
  tab.click("Save")
  expect tab.is_visible("Saved Custard.")
}

test "a recipe that was saved with an older reading takes the new one when it's saved again" {
  var kitchen = small_kitchen()
  misread = Ingredient {
    name: "Topping",
    amount: read_amount("3 cups"),
    written: "Topping: 3 cups cheddar",
  }

  kitchen.add_recipe(Recipe { title: "Bake", emoji: "🍲", serves: 4, ingredients: [misread] })
  kitchen.add_dinner(1, :monday)
  tab = open("recipes", kitchen)
  list = open_tab("/?screen=list")
  expect list.texts(css(".item .name")) == ["Topping"]
  tab.click("Edit Bake")
  tab.click("Save")
  expect list.texts(css(".item .name")) == ["cheddar"] and total(list) == "$5.00"
}

test "a pasted recipe's odd lines are priced in the sample store, for twice as many eaters" {
  tab = open_tab("/")
  tab.click("Empty them")
  tab.click("Recipes")
  tab.click("New recipe")
  tab.type("Name", "Chili")
  tab.type(
    "Ingredients, one to a line",
    "Two 15-ounce cans black beans\nhalf an onion\nAbout 2 lb ground beef\nJuice of 2 lemons",
  )
  expect tab.texts(css(".reading"))
    == ["30 oz · black beans", "½ · onions", "2 lb · ground beef", "2 · lemons"]
  tab.click("Save")
  tab.click("Plan Chili")
  tab.click("Friday (free)")
  tab.click("Week")
  for _ in 0..4 { tab.click("One more for Chili on Friday") }
  expect total(tab) == "$28.99"
}

test "Back doesn't throw away a half-typed recipe" {
  tab = open("week", two_dinners())
  tab.click("Recipes")
  tab.click("New recipe")
  tab.type("Name", "Stew")
  tab.back()
  expect tab.is_visible("Name") and tab.value("Name") == "Stew"
}

test "saving a recipe doesn't quietly erase what another tab added to it" {
  (first, second) = (open("recipes", two_dinners()), open_tab("/?screen=recipes"))
  first.click("Edit Soup")
  second.click("Edit Soup")
  second.type("Method", "Simmer for an hour.")
  second.click("Save")
  first.type("Serves", "6")
  first.click("Save")
  second.click("Edit Soup")
  expect second.value("Method") == "Simmer for an hour."
}
