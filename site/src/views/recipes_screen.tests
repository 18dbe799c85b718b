import test_tabs { css, open_tab }
import ../page_helpers { open, total, two_dinners }

with test_tabs

test "a pasted recipe is previewed, saved, planned and shopped for" {
  tab = open("recipes", two_dinners())
  tab.click("New recipe")
  tab.type("Name", "Rarebit")
  tab.type("Serves", "2")
  tab.type(
    "Ingredients, one to a line",
    "Topping:\n• ½ lb Cheddar, grated\n\n1 slice onion\n100ml ale",
  )
  expect tab.texts(css(".reading span")) == ["½ lb · cheddar", "1 slice · onions", "100 ml · ale"]
  expect tab.texts(css(".reading small")) == ["No package in this unit", "Not in your store yet"]
  tab.click("Save")
  tab.click("Plan Rarebit")
  tab.click("Friday (free)")
  expect tab.texts(css(".recipe .badge")) == ["Fri", "Tue", "Mon"]
  tab.click("List")
  expect tab.texts(css(".purchase")) == ["3 loose", "2 slices", "2 × 1 lb block", "200 ml"]
}

test "a recipe isn't saved until every line can be read" {
  tab = open("recipes", two_dinners())
  tab.click("New recipe")
  tab.click("Save")
  expect tab.is_visible("Give the recipe a name.")
  tab.type("Name", "Toast")
  tab.click("Save")
  expect tab.is_visible("List at least one ingredient.")
  tab.type("Ingredients, one to a line", "1 egg\n2 cups")
  tab.click("Save")
  expect tab.is_visible("“2 cups”: Say what it is, as in “2 cups rice”.")
}

test "Escape asks before it throws away a half-filled form" {
  tab = open("recipes", two_dinners())
  tab.click("Edit Soup")
  tab.type("Name", "Stew")
  tab.press("escape")
  tab.click("Keep editing")
  expect tab.value("Name") == "Stew"
  tab.click("Cancel")
  tab.click("Discard")
  expect tab.texts(css(".recipe .name")) == ["Fondue", "Melt", "Soup", "Tart"]
}

test "editing or deleting a planned recipe changes the list" {
  tab = open("recipes", two_dinners())
  week = open_tab("/")
  tab.click("Edit Soup")
  tab.type("Serves", "8")
  tab.click("Save")
  expect total(week) == "$5.00"
  tab.click("Edit Soup")
  tab.click("Delete")
  expect total(week) == "$4.00" and week.texts(css(".dinner .name")) == ["Tart"]
}

test "saving an unchanged recipe doesn't offer to undo an earlier change" {
  tab = open("recipes", two_dinners())
  tab.click("Edit Soup")
  tab.type("Serves", "8")
  tab.click("Save")
  expect tab.is_visible("Saved Soup.")
  tab.click("Edit Tart")
  tab.click("Save")
  expect not tab.is_visible("Saved Tart.")
}

test "recipes are found by an ingredient" {
  tab = open("recipes", two_dinners())
  tab.type("Search recipes", "bread")
  expect tab.texts(css(".recipe .name")) == ["Melt"]
}

test "a line with an unused number is flagged, and can still be saved" {
  tab = open_tab("/?screen=recipes")
  tab.click("New recipe")
  tab.type("Name", "Custard")
  tab.type("Ingredients, one to a line", "2 large eggs, plus 1 yolk\n1 cup 2% milk")
  expect tab.texts(css(".reading span")) == ["2 · eggs", "1 cup · 2% milk"]
  expect tab.texts(css(".reading small")) == ["Check the amount", "Not in your store yet"]
  tab.click("Save")
  expect tab.is_visible("Saved Custard.")
}
