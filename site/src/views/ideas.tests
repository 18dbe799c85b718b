import test_tabs { css, open_tab }
import ../page_helpers { open, sample_store, total, two_dinners, type_recipe, wont_keep }
import ../rules/helpers { stock }

with test_tabs

test "the picker says what each recipe would add, and the total then rises by that" {
  tab = open("week", two_dinners())
  tab.click("Add dinner on Friday")
  expect tab.texts(css(".idea .name")) == ["Melt", "Fondue", "Tart", "Soup"]
  expect tab.texts(css(".idea .cost")) == ["+$0.00", "+$5.00", "+$0.50", "+$0.50"]
  tab.type("Search recipes", "fon")
  tab.click(css(".idea"))
  expect tab.texts(css("#friday .name")) == ["Fondue"] and total(tab) == "$13.00"
  expect tab.is_visible("The total leaves out 1 with no price.")
}

test "a suggestion says what it uses and lacks, and goes once it's planned" {
  tab = open("week", two_dinners())
  expect tab.texts(css(".suggestion .name")) == ["Melt"] and tab.is_visible("2 of 3 on hand")
  expect tab.texts(css(".suggestion p")) == ["Uses onions, cheddar.", "Short of bread."]
  tab.click("Plan Melt")
  tab.click("Saturday (free)")
  expect tab.texts(css("#saturday .name")) == ["Melt"] and tab.count(css(".suggestion")) == 0
}

test "the household's size sets new dinners and suggestions, but not those already planned" {
  tab = open("week", two_dinners())
  tab.click("One more for new dinners")
  expect tab.count(css(".suggestion")) == 0 and total(tab) == "$8.00"
  tab.click("Add dinner on Monday")
  tab.click(css(".idea .name", text: "Melt"))
  expect tab.value("People for Melt on Monday") == "5"
    and tab.value("People for Tart on Monday") == "4"
}

test "on a first visit the frittata leads, until spinach is said to keep for two weeks" {
  tab = open_tab("/")
  expect total(tab) == "$72.33"
  tab.click("Leftovers")
  expect wont_keep(tab) == ["spinach", "3 oz left", "ground beef", "12 oz left"]
  expect tab.texts(css(".suggestion .name"))
    == ["Spinach frittata", "Egg fried rice", "Black bean quesadillas", "Minestrone"]
  expect tab.texts(css(".rescues")) == ["Uses what won't keep: spinach."]
  expect tab.count(css(".suggestion:first-child .rescues")) == 1

  tab.click("Store")
  tab.type("Search products", "spinach")
  tab.click("Edit spinach")
  tab.type("Keeps for", "2")
  tab.click("Save")
  tab.click("Leftovers")
  expect wont_keep(tab) == ["ground beef", "12 oz left"] and tab.count(css(".rescues")) == 0
  expect tab.texts(css(".suggestion .name"))[0] == "Egg fried rice"
  tab.click("Week")
  expect total(tab) == "$72.33"
}

test "a recipe that's all at home is free once, and costs its packages the second time" {
  tab = open("recipes", sample_store([stock("1 cup rice"), stock("2 eggs")]))
  type_recipe(tab, ["1 cup rice", "2 eggs"], title: "Bowl")
  tab.click("Save")
  tab.click("Week")
  expect tab.texts(css(".suggestion :is(.name, small, .cost, p.grow)"))
    == ["Bowl", "2 of 2 on hand", "Free", "Nothing more to buy."]
  tab.click("Plan Bowl")
  tab.click("Friday (free)")
  expect tab.texts(css("#friday .name")) == ["Bowl"] and total(tab) == "$0.00"
  tab.click("Add dinner on Monday")
  tab.type("Search recipes", "Bowl")
  expect tab.texts(css(".idea :is(.name, small, .cost)")) == ["Bowl", "Already this week", "+$4.68"]
}
