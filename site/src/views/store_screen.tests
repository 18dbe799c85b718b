import test_tabs { css, open_tab }
import ../page_helpers { groceries, open, plan_recipe, sample_store, save_with, total, two_dinners }

with test_tabs

test "a new price changes which packages are chosen" {
  tab = open("store", two_dinners())
  tab.click("Edit cheddar")
  tab.type("Price 1", "2.25")
  tab.click("Save")
  expect tab.texts(css(".offers"))
    == ["8 oz block for $2.25, 1 lb block for $5.00", "1 for $1.00, 3 lb bag for $3.50"]
  tab.click("List")
  expect tab.texts(css(".purchase")) == ["3 loose", "2 × 8 oz block"] and total(tab) == "$7.50"
}

test "teaching it a conversion joins two lines" {
  var kitchen = two_dinners()
  kitchen.add_dinner(4, :friday)
  tab = open("list", kitchen)
  tab.click("Why onions, 2 slices?")
  tab.click("Edit packages and units")
  tab.type("Conversion", "1 = 1 cup = 6 oz = 2 slices")
  tab.click("Remove size 2")
  tab.click("Save")
  expect tab.texts(css(".purchase")) == ["4 loose", "2 × 1 lb block"]
}

test "a product that's refused keeps its form open, and changes nothing" {
  tab = open("store", two_dinners())
  tab.click("New product")
  tab.type("Name", "Onion")
  tab.type("Size 1", "1 lb")
  tab.click("Save")
  expect tab.is_visible("Give a price such as 2.49.")
  tab.type("Price 1", "1")
  tab.click("Save")
  expect tab.is_visible("“Onion” already means onions.") and tab.count(css(".offers")) == 2
}

test "a deleted product is still shopped for, without a price" {
  tab = open("store", two_dinners())
  tab.click("Edit cheddar")
  tab.click("Delete")
  tab.click("List")
  expect tab.texts(css(".purchase")) == ["3 loose", "1 cup", "6 oz"] and total(tab) == "$3.00"
}

test "the list follows the route through the aisles" {
  tab = open("store", two_dinners())
  tab.press_in("Move Dairy & eggs", "space")
  for _ in 0..6 { tab.press("up") }
  tab.press("space")
  tab.click("List")
  expect tab.texts(css(".aisle h2")) == ["Dairy & eggs", "Produce"]
}

test "one head of garlic in the cart isn't two, once a head is said to have fewer cloves" {
  tab = open_tab("/?screen=list")
  tab.click("garlic, 1 head")
  tab.click("Why garlic, 1 head?")
  tab.click("Edit packages and units")
  tab.type("Conversion", "5 cloves = 1 head = 5 tsp")
  tab.click("Save")
  expect not tab.is_checked("garlic, 2 heads") and tab.is_visible("5 cloves in the cart")
}

test "a product's time is refused unless it's whole weeks, and outlasts a new name and a reload" {
  tab = open_tab("/?screen=store")
  tab.click("Edit bacon")
  expect tab.value("Keeps for") == "1"
  tab.type("Keeps for", each("0", "53", "1.5"))
  tab.click("Save")
  expect tab.is_visible("Give 1 to 52 whole weeks, or leave it blank for always.")
  tab.type("Keeps for", "3")
  tab.click("Save")

  tab.click("Edit bacon")
  tab.type("Name", "back bacon")
  tab.click("Save")
  tab.reload()
  tab.click("Edit back bacon")
  expect tab.value("Keeps for") == "3"
}

test "a product can have a fourth size and no fifth, and the list buys it" {
  tab = open("store", sample_store())
  tab.type("Search products", "milk")
  tab.click("Edit milk")
  expect tab.is_visible("Size 3") and not tab.is_visible("Size 4")
  tab.click("Add a size")
  expect not tab.is_visible("Add a size")
  save_with(tab, [("Size 4", "1 cup"), ("Container 4", "carton"), ("Price 4", "0.59")])
  _ = plan_recipe(tab, ["5 cups milk"])
  expect groceries(tab) == ["milk | 1 × 1 quart carton + 1 × 1 cup carton | $2.38"]
}
