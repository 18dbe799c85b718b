import test_tabs { css }
import ../page_helpers { open, sample_store, total, two_dinners }
import ../rules/helpers { plan, small_kitchen, stock }

with test_tabs

test "the list is merged, priced and sorted by aisle, and a line explains itself" {
  tab = open("list", two_dinners())
  expect tab.texts(css(".aisle h2")) == ["Produce", "Dairy & eggs"]
  expect tab.texts(css(".purchase")) == ["3 loose", "1 × 1 lb block"]
  expect tab.texts(css(".price")) == ["$3.00", "$5.00"] and total(tab) == "$8.00"
  expect tab.texts(css(".at-home li")) == ["salt"]
  tab.click("Why onions, 3 loose?")
  expect tab.texts(css(".why p"))
    == ["1½ cups for Tart (Mon)", "12 oz for Soup (Tue)", "Need 3½, have 1, ½ left over"]
}

test "an amount that can't be converted has its own line" {
  var kitchen = two_dinners()
  kitchen.add_dinner(4, :friday)
  tab = open("list", kitchen)
  expect tab.texts(css(".item .name")) == ["onions", "onions", "cheddar"]
  expect tab.texts(css(".purchase")) == ["3 loose", "2 slices", "2 × 1 lb block"]
  expect tab.texts(css(".price")) == ["$3.00", "no price", "$10.00"]
  expect tab.texts(css(".item .badge")) == ["Can't convert this unit"]
}

test "ticks are counted and kept, and the copy leaves them out" {
  tab = open("list", two_dinners())
  tab.click("onions, 3 loose")
  tab.reload()
  expect tab.is_visible("1 of 2 in the cart") and tab.texts(css(".spent")) == ["$3.00"]
  tab.click("Copy")
  expect tab.copied() == "Dairy & eggs\n- cheddar: 1 × 1 lb block"
  tab.click("cheddar, 1 × 1 lb block")
  expect tab.is_visible("That's everything!")
  tab.click("onions, 3 loose")
  expect tab.texts(css(".spent")) == ["$5.00"]
}

test "a guest who comes after the ticks unticks only what's now short" {
  tab = open("list", two_dinners())
  tab.click("onions, 3 loose")
  tab.click("cheddar, 1 × 1 lb block")
  tab.click("Week")
  tab.type("People for Soup on Tuesday", "6")
  tab.click("List")
  expect tab.is_checked("cheddar, 1 × 1 lb block")
  expect not tab.is_checked("onions, 1 × 3 lb bag") and tab.is_visible("3 in the cart")
}

test "removing dinners leaves hand-added items alone, even of the same ingredient" {
  tab = open("list", two_dinners())
  tab.type("Item", "2 onions")
  tab.press("enter")
  tab.click("2 onions")
  tab.click("cheddar, 1 × 1 lb block")
  expect total(tab) == "$10.00"

  tab.click("Week")
  tab.click("Remove Soup on Tuesday")
  tab.click("List")
  expect tab.texts(css(".purchase")) == ["1 loose", "added by hand", "1 × 8 oz block"]

  tab.click("Week")
  tab.click("Remove Tart on Monday")
  tab.click("List")
  tab.click("cheddar, no longer needed")
  expect tab.texts(css(".item .name")) == ["2 onions"] and tab.is_checked("2 onions")
  expect tab.texts(css(".aisle h2")) == ["Produce"] and total(tab) == "$2.00"
}

test "a hand-added item takes the price and aisle that it's given, once the price makes sense" {
  tab = open("list", two_dinners())
  tab.type("Item", "candles")
  tab.type("Aisle", "Household")
  tab.type("Price", "cheap")
  tab.click("Add to the list")
  expect tab.is_visible("Give a price such as 2.49.") and total(tab) == "$8.00"
  tab.type("Price", "1.25")
  tab.click("Add to the list")
  expect tab.texts(css(".aisle h2")) == ["Produce", "Dairy & eggs", "Household"]
  expect total(tab) == "$9.25" and tab.value("Price") == ""
  tab.click("Copy")
  expect tab.copied()
    == "Produce\n- onions: 3 loose\n\nDairy & eggs\n- cheddar: 1 × 1 lb block\n\nHousehold\n- candles"
  tab.click("Remove candles")
  expect total(tab) == "$8.00"
}

test "the copy says what's already in the cart" {
  tab = open("list", two_dinners())
  tab.click("cheddar, 1 × 1 lb block")
  tab.click("Week")
  tab.type("People for Soup on Tuesday", "16")
  tab.click("List")
  tab.click("onions, 1 × 3 lb bag + 1 loose")
  tab.click("Copy")
  expect tab.copied() == "Dairy & eggs\n- cheddar: 2 × 1 lb block (already got 1 lb)"
}

test "every screen counts on a jar at home for what's to taste" {
  var kitchen = small_kitchen()
  _ = plan(edit kitchen, ["paprika, to taste"])
  kitchen.pantry = [stock("2 oz paprika")]
  tab = open("list", kitchen)
  expect tab.count(css(".item")) == 0 and tab.texts(css(".at-home li")) == ["paprika"]
  tab.click("Pantry")
  expect tab.texts(css(".stock small")) == ["This week needs a little"]
  tab.click("Leftovers")
  expect tab.texts(css(".leftover .grow > *")) == ["paprika", "2 oz left", "of 2 oz"]
}

test "a little is listed once the jar is used up, and isn't left over" {
  var kitchen = small_kitchen()
  _ = plan(edit kitchen, ["2 tsp paprika", "paprika, to taste"])
  kitchen.pantry = [stock("2 tsp paprika")]
  tab = open("list", kitchen)
  expect tab.texts(css(".item label .grow > *, .price")) == ["paprika", "a little", "no price"]
  tab.click("Why paprika, a little?")
  expect tab.texts(css(".why p"))
    == ["a little for Pie (Mon)", "Need a little, have none, none left over"]
  tab.click("paprika, a little")
  expect tab.is_visible("That's everything!")
  tab.click("Leftovers")
  expect tab.is_visible("Nothing will be left over.")
}

test "what the list leaves for to taste isn't said to be at home" {
  var kitchen = small_kitchen()
  _ = plan(edit kitchen, ["1 1/2 leeks", "leeks, for garnish"])
  tab = open("list", kitchen)
  expect tab.texts(css(".item label .grow > *")) == ["leeks", "2"]
  expect tab.count(css(".at-home li")) == 0
}

test "a hand-added item gets the store's aisle and price, if the store lists it" {
  tab = open("list", sample_store())
  for item in ["4 lb ground beef", "2 cups cheddar", "birthday candles"] {
    tab.type("Item", item)
    tab.press("enter")
  }

  expect tab.texts(css(".aisle :is(h2, .name, .price)")) == [
    "Meat & fish", "4 lb ground beef", "$20.98",
    "Dairy & eggs", "2 cups cheddar", "$2.79",
    "Everything else", "birthday candles", "no price",
  ]
  expect total(tab) == "$23.77" and tab.is_visible("The total leaves out 1 with no price.")
}
